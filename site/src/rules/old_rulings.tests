// The members that she set on an older site must belong to the same records today.
import json
import ./backup
import ./helpers { ruling, visit_to }
import ./survey { Survey }

// Each key is the one that the page saved for that record before it read doubts as it does today.
table Saved         | written: Str                 | key: Str                   | was_vague: Bool {
  plain             | "Wren"                       | "wren"                     | false
  group             | "Gull sp. (juvenile?)"       | "gull"                     | true
  queried           | "Pine marten (scat?)"        | "pine marten scat"         | true
  with_remark       | "Badger (sett?) (old)"       | "badger sett"              | true
  hedged_note       | "Polecat (possible scat)"    | "polecat possible scat"    | false
  hedged            | "Possible otter"             | "possible otter"           | false
  hedged_with_note  | "Probable mink (swimming)"   | "probable mink swimming"   | false
  hedged_group      | "Possible newt sp. eggs"     | "possible newt"            | true
  hedged_family     | "Possible Syrphidae (larva)" | "possible syrphidae larva" | false
  slashed           | "Stoat/Weasel (scat)"        | "stoat/weasel scat"        | false
  slashed_group     | "Myotis / Plecotus sp."      | "myotis / plecotus"        | true
  slash_in_brackets | "Pipistrelle (45/55 kHz)"    | "pipistrelle 45/55 khz"    | false
  inner_remark      | "Sedge (Carex sp. wet)"      | "sedge carex sp wet"       | false
  inner_query       | "Rush (Juncus sp. wet?)"     | "rush juncus sp wet"       | true
}

fn saved_ruling(member: Saved, group: Str, is_member: Bool) -> Ruling {
  Ruling { member: Name { key: member.key, is_vague: member.was_vague }, group, is_member }
}

// The JSON of a site that had these records and rulings then.
fn saved_then(records: [Text], rulings: List<Ruling>) -> Text {
  """
    \{"plan": \{"title": "Test site"}, "habitats": ["Wood"], "has_current_rulings": true,
    "visits": [{json.encode(visit_to("Wood", "2026-05-01", records.join(",")))}],
    "rulings": {json.encode(rulings)}}
    """
}

fn opened(saved: Str) -> Survey { json.decode<Survey>(saved).up_to_date() }

data Said { member: Saved, group: Saved, is_member: Bool }
type Sayings = List<Said> where it.size <= 4

test "an older site has each choice of members that it had, for the same records" (drawn: Sayings) {
  set_time_limit(120s)
  said = drawn.filter(it => it.group.was_vague)
  saved = saved_then(
    Saved.all.map(it => Text(it.written)),
    said.map(it => saved_ruling(it.member, it.group.key, it.is_member)),
  )
  site = opened(saved)
  for site_now in [site, backup.restore(saved) else panic("it's a backup")] {
    expect latest_words(site_now.rulings) == latest_words(
      said.map(it => ruling(it.member.written, it.group.written, is_member: it.is_member))
    )
  }

  expect opened(json.encode(site)) == site
}

fn latest_words(rulings: [Ruling]) -> Map<(Name, Text), Bool> {
  Map.of(rulings, it => ((it.member, it.group), it.is_member))
}

const wren = Name { key: "wren", is_vague: false }

test "a choice goes to both names that its group has become" {
  saved = saved_then(
    ["Wren", "Bird (small?)", "Bird small?"],
    [Ruling { member: wren, group: "bird small", is_member: true }],
  )
  expect latest_words(opened(saved).rulings)
    == latest_words([ruling("Wren", "Bird?"), ruling("Wren", "Bird small?")])
}

test "a choice for the group itself outranks a later one that's moved to it" {
  saved = saved_then(
    ["Wren", "Bird (heard?)", "Bird?"],
    [
      Ruling { member: wren, group: "bird", is_member: true },
      Ruling { member: wren, group: "bird heard", is_member: false },
    ],
  )
  expect opened(saved).rulings.last() == ruling("Wren", "Bird?")
}

test "a site from before remarks keeps its choices too" {
  saved = saved_then(
    ["Wren", "Bird (heard?)", "Tit sp. juv"],
    [
      Ruling { member: wren, group: "bird heard", is_member: false },
      Ruling {
        member: Name { key: "tit sp juv", is_vague: false },
        group: "bird heard",
        is_member: true,
      },
    ],
  ).replace(`"has_current_rulings": true,`, "")
  expect latest_words(opened(saved).rulings)
    == latest_words([ruling("Wren", "Bird?", is_member: false), ruling("Tit sp.", "Bird?")])
}

test "a choice that's made today isn't moved while its visit is deleted" {
  var site = opened(saved_then(["Wren", "Bird (small?)"], []))
  site.rule(ruling("Wren", "Bird small?"))
  expect opened(json.encode(site)).rulings == [ruling("Wren", "Bird small?")]
}
