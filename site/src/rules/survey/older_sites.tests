// The members that she set on an older site must belong to the same records today.
import ../backup
import ../helpers { Piece, reading, record_of, ruling, survey_of, visit_to }
import ../saved_sites { saved_ruling, site_before_doubts }

// Each key is the one that the page saved for that record before it read doubts as it does today.
table Saved         | written: Str                 | key: Str                   | was_vague: Bool {
  plain             | "Wren"                       | "wren"                     | false
  group             | "Gull sp. (juvenile?)"       | "gull"                     | true
  queried           | "Pine marten (scat?)"        | "pine marten scat"         | true
  with_remark       | "Badger (sett?) (old)"       | "badger sett"              | true
  hedged_note       | "Polecat (possible scat)"    | "polecat possible scat"    | false
  hedged            | "Possible otter"             | "possible otter"           | false
  hedged_with_note  | "Probable mink (swimming)"   | "probable mink swimming"   | false
  hedged_group      | "Possible newt sp. eggs"     | "possible newt"            | true
  hedged_family     | "Possible Syrphidae (larva)" | "possible syrphidae larva" | false
  slashed           | "Stoat/Weasel (scat)"        | "stoat/weasel scat"        | false
  slashed_group     | "Myotis / Plecotus sp."      | "myotis / plecotus"        | true
  slash_in_brackets | "Pipistrelle (45/55 kHz)"    | "pipistrelle 45/55 khz"    | false
  inner_remark      | "Sedge (Carex sp. wet)"      | "sedge carex sp wet"       | false
  inner_query       | "Rush (Juncus sp. wet?)"     | "rush juncus sp wet"       | true
}

fn opened(saved: Str) -> Survey { json.decode<Survey>(saved).up_to_date() }

data Said { member: Saved, group: Saved, is_member: Bool }
type Sayings = List<Said> where it.size <= 4

test "an older site has each choice of members that it had, for the same records" (drawn: Sayings) {
  set_time_limit(120s)
  said = drawn.filter(it => it.group.was_vague)
  saved = site_before_doubts(
    Saved.all.map(it => Text(it.written)).join(","),
    rulings: said.map(it => {
      saved_ruling(it.member.key, it.group.key, it.is_member, is_vague: it.member.was_vague)
    }),
  )
  site = opened(saved)
  for site_now in [site, backup.restore(saved) else panic("it's a backup")] {
    expect latest_words(site_now.rulings) == latest_words(
      said.map(it => ruling(it.member.written, it.group.written, is_member: it.is_member))
    )
  }

  expect opened(json.encode(site)) == site
}

fn latest_words(rulings: [Ruling]) -> Map<(Name, names.NameKey), Bool> {
  Map.of(rulings, it => ((it.member, it.group), it.is_member))
}

test "a choice goes to both names that its group has become" {
  saved = site_before_doubts("Wren,Bird (small?),Bird small?", rulings: [
    saved_ruling("wren", "bird small", true),
  ])
  expect latest_words(opened(saved).rulings)
    == latest_words([ruling("Wren", "Bird?"), ruling("Wren", "Bird small?")])
}

test "a choice for the group itself outranks a later one that's moved to it" {
  saved = site_before_doubts("Wren,Bird (heard?),Bird?", rulings: [
    saved_ruling("wren", "bird", true),
    saved_ruling("wren", "bird heard", false),
  ])
  expect opened(saved).rulings.last() == ruling("Wren", "Bird?")
}

test "a site from before remarks keeps its choices too" {
  saved = site_before_doubts("Wren,Bird (heard?),Tit sp. juv", rulings: [
    saved_ruling("wren", "bird heard", false),
    saved_ruling("tit sp juv", "bird heard", true),
  ]).replace(`"has_current_rulings": true,`, "")
  expect latest_words(opened(saved).rulings)
    == latest_words([ruling("Wren", "Bird?", is_member: false), ruling("Tit sp.", "Bird?")])
}

test "a choice that's made today isn't moved while its visit is deleted" {
  var site = opened(site_before_doubts("Wren,Bird (small?)"))
  site.rule(ruling("Wren", "Bird small?"))
  expect opened(json.encode(site)).rulings == [ruling("Wren", "Bird small?")]
}

// A ruling as it was saved when a remark was read as part of the name.
fn whole_ruling(member: Str, group: Str, is_member: Bool = true) -> Ruling {
  whole =
    [member, group].map(written => name_before_remarks(written) else panic("that isn't a name"))
  Ruling { member: whole[0], group: whole[1].key, is_member }
}

// The site as it would be read if it had been saved then, and is now opened.
fn reopened(site: Survey) -> Survey {
  Survey { ..site, has_rulings_for_remarks: false }.with_rulings_for_remarks()
}

test "a ruling on a name with a remark moves to the name without it" {
  var site = survey_of([visit_to("Wood", "2026-05-01", "Wren, Jay, Tit sp. juv, Bird? (heard)")])
  site.rule(ruling("Jay", "Bird sp.", is_member: false))
  for member in ["Wren", "Jay", "Tit sp. juv"] { site.rule(whole_ruling(member, "Bird? (heard)")) }
  current = reopened(site)
  expect ["Wren", "Jay", "Tit sp."].map(
    member => groups.is_direct_member(reading(member), "bird", current.rulings)
  ) == [true, false, true]
  expect current.with_rulings_for_remarks() == current and reopened(current) == current
}

test "a member that was taken out of a name with a remark stays in the group itself" {
  var site = survey_of([visit_to("Pond", "2026-05-01", "Herring gull, Unidentified gull (juv)")])
  site.rule(whole_ruling("Herring gull", "Unidentified gull (juv)", is_member: false))
  expect reopened(site).rulings.is_empty()
}

test "a numbered species keeps its ruling, though a remark is spelled like its number" {
  var site = survey_of([visit_to("Fen", "2026-05-01", "Carex sp. 2, Carex sp. (2), Plant sp.")])
  site.rule(ruling("Carex sp. 2", "Plant sp."))
  expect reopened(site) == site
}

test "a numbered species keeps its ruling while its visit is deleted, until that's undone" {
  numbered = visit_to("Fen", "2026-05-01", "Carex sp. 2")
  var site = survey_of([numbered, visit_to("Wood", "2026-05-02", "Carex sp. (2), Plant sp.")])
  site.rule(ruling("Carex sp. 2", "Plant sp."))
  site.remove_visit(numbered.id)
  site = site.with_rulings_for_remarks()
  site.save_visit(numbered)
  expect site.with_rulings_for_remarks().rulings == [ruling("Carex sp. 2", "Plant sp.")]
}

test "a ruling that was saved with square brackets in its keys is still about the same names" {
  (bramble, gull) = ("Bramble [Rubus agg.]", "Herring gull [adult]")
  var site = survey_of([visit_to("Wood", "2026-05-01", "{bramble}, {gull}")])
  site.rule(saved_ruling("herring gull [adult]", "bramble [rubus ]", true))
  expect site.up_to_date().rulings == [ruling(gull, bramble)]
}

test "a name that's read today is the same once its key is joined" (
  drawn: List<Piece>,
  more: Text,
) {
  for written in [record_of(drawn), more, "Small Diptera"] {
    expect Name.read(written).map(with_joined_key) == Name.read(written)
  }
}
