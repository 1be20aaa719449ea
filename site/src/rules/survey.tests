import ./helpers { reading, ruling, survey_of, visit_to }
import ./saved_sites { saved_ruling }

test "a habitat is added by its first visit, and found again however it's typed" {
  site =
    survey_of([visit_to(" Mill  pond", "2026-05-01", ""), visit_to("mill POND", "2026-05-02", "")])
  expect site.habitats == ["Mill pond"]
  expect site.visits.map(one => one.habitat) == ["Mill pond", "Mill pond"]
}

test "a visit keeps each name once, and saving it again replaces it" {
  var site = survey_of([visit_to("Wood", "2026-05-01", "Wren, wren , sp.,, Jay")])
  expect site.visits[0].found == ["Wren", "Jay"]
  site.save_visit(visit_to("Wood", "2026-05-01", "Robin"))
  expect site.visits.map(one => one.found) == [["Robin"]]
}

test "a visit keeps a name's spellings with and without brackets, whichever came first" {
  (plain, bracketed) = ("Mallard female", "Mallard (female)")
  for found in [[plain, bracketed], [bracketed, plain]] {
    site = survey_of([visit_to("Pond", "2026-05-01", "{found.join(",")}, mallard(Female)")])
    expect site.visits[0].found.join(",") == found.join(",")
  }
}

test "a habitat is renamed on its visits, but not to a name that's blank or taken" {
  var site = survey_of([visit_to("Wood", "2026-05-01", ""), visit_to("Pond", "2026-05-02", "")])
  expect site.rename_habitat("Wood", " pond") fails Refusal.name_taken
  expect site.rename_habitat("Wood", " ") fails Refusal.blank
  site.rename_habitat("Wood", "WOOD")
  expect site.habitats == ["WOOD", "Pond"] and site.visits.map(one => one.habitat) == site.habitats
}

test "a habitat can be removed only once it has no visits" {
  var site = survey_of([visit_to("Wood", "2026-05-01", "")])
  expect site.remove_habitat("Wood") fails Refusal.has_visits
  site.remove_visit("Wood 2026-05-01")
  site.remove_habitat("Wood")
  expect site.habitats.is_empty()
}

// A ruling as it was saved when a remark was read as part of the name.
fn whole_ruling(member: Str, group: Str, is_member: Bool = true) -> Ruling {
  whole = [member, group].map(written => Name.read_whole(written) else panic("that isn't a name"))
  Ruling { member: whole[0], group: whole[1].key, is_member }
}

// The site as it would be read if it had been saved then, and is now opened.
fn reopened(site: Survey) -> Survey {
  Survey { ..site, has_current_rulings: false }.with_current_rulings()
}

test "a ruling on a name with a remark moves to the name without it" {
  var site = survey_of([visit_to("Wood", "2026-05-01", "Wren, Jay, Tit sp. juv, Bird? (heard)")])
  site.rule(ruling("Jay", "Bird sp.", is_member: false))
  for member in ["Wren", "Jay", "Tit sp. juv"] { site.rule(whole_ruling(member, "Bird? (heard)")) }
  current = reopened(site)
  expect ["Wren", "Jay", "Tit sp."].map(
    member => groups.is_direct_member(reading(member), "bird", current.rulings)
  ) == [true, false, true]
  expect current.with_current_rulings() == current and reopened(current) == current
}

test "a member that was taken out of a name with a remark stays in the group itself" {
  var site = survey_of([visit_to("Pond", "2026-05-01", "Herring gull, Unidentified gull (juv)")])
  site.rule(whole_ruling("Herring gull", "Unidentified gull (juv)", is_member: false))
  expect reopened(site).rulings.is_empty()
}

test "a numbered species keeps its ruling, though a remark is spelled like its number" {
  var site = survey_of([visit_to("Fen", "2026-05-01", "Carex sp. 2, Carex sp. (2), Plant sp.")])
  site.rule(ruling("Carex sp. 2", "Plant sp."))
  expect reopened(site) == site
}

test "a ruling that was saved with square brackets in its keys is still about the same names" {
  (bramble, gull) = ("Bramble [Rubus agg.]", "Herring gull [adult]")
  var site = survey_of([visit_to("Wood", "2026-05-01", "{bramble}, {gull}")])
  site.rule(saved_ruling("herring gull [adult]", "bramble [rubus ]", true))
  expect site.up_to_date().rulings == [ruling(gull, bramble)]
}

test "a survey reads back, unless a visit's habitat isn't listed" {
  site = survey_of([visit_to("Wood", "2026-05-01", "Wren")])
  saved = json.encode(site)
  expect json.try_decode<Survey>(saved) == site
  expect json.try_decode<Survey>(saved.replace(`["Wood"]`, "[]")) is none
}

test "a numbered species keeps its ruling while its visit is deleted, until that's undone" {
  numbered = visit_to("Fen", "2026-05-01", "Carex sp. 2")
  var site = survey_of([numbered, visit_to("Wood", "2026-05-02", "Carex sp. (2), Plant sp.")])
  site.rule(ruling("Carex sp. 2", "Plant sp."))
  site.remove_visit(numbered.id)
  site = site.with_current_rulings()
  site.save_visit(numbered)
  expect site.with_current_rulings().rulings == [ruling("Carex sp. 2", "Plant sp.")]
}
