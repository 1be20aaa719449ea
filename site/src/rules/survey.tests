import ./helpers { name, reading, ruling, survey_of, visit_to }
import ./saved_sites { saved_ruling }

test "a habitat is added by its first visit, and found again however it's typed" {
  site =
    survey_of([visit_to(" Mill  pond", "2026-05-01", ""), visit_to("mill POND", "2026-05-02", "")])
  expect site.habitats == ["Mill pond"]
  expect site.visits.map(one => one.habitat) == ["Mill pond", "Mill pond"]
}

test "a visit keeps each name once, and saving it again replaces it" {
  var site = survey_of([visit_to("Wood", "2026-05-01", "Wren, wren , sp.,, Jay")])
  expect site.visits[0].found == ["Wren", "Jay"]
  site.save_visit(visit_to("Wood", "2026-05-01", "Robin"))
  expect site.visits.map(one => one.found) == [["Robin"]]
}

test "a visit keeps a name's spellings with and without brackets, whichever came first" {
  (plain, bracketed) = ("Mallard female", "Mallard (female)")
  for found in [[plain, bracketed], [bracketed, plain]] {
    site = survey_of([visit_to("Pond", "2026-05-01", "{found.join(",")}, mallard(Female)")])
    expect site.visits[0].found.join(",") == found.join(",")
  }
}

test "a habitat is renamed on its visits, but not to a name that's blank or taken" {
  var site = survey_of([visit_to("Wood", "2026-05-01", ""), visit_to("Pond", "2026-05-02", "")])
  expect site.rename_habitat("Wood", " pond") fails Refusal.name_taken
  expect site.rename_habitat("Wood", " ") fails Refusal.blank
  site.rename_habitat("Wood", "WOOD")
  expect site.habitats == ["WOOD", "Pond"] and site.visits.map(one => one.habitat) == site.habitats
}

test "a habitat can be removed only once it has no visits" {
  var site = survey_of([visit_to("Wood", "2026-05-01", "")])
  expect site.remove_habitat("Wood") fails Refusal.has_visits
  site.remove_visit("Wood 2026-05-01")
  site.remove_habitat("Wood")
  expect site.habitats.is_empty()
}

test "correcting a misspelling merges it with the right name" {
  var site = survey_of([
    visit_to("Wood", "2026-05-01", "Wern, Jay"),
    visit_to("Wood", "2026-05-02", "wren, Wern"),
  ])
  site.rename_species(name("Wern"), "Wren")
  expect site.visits.map(one => one.found) == [["Wren", "Jay"], ["Wren"]]
  expect site.rename_species(name("Jay"), "sp.") fails Refusal.blank
}

test "respelling a vague name keeps each remark, in brackets if it needs them" {
  var site =
    survey_of([visit_to("Pond", "2026-05-01", "Gul sp. (adult), Gul sp. juv, gull spp. 2")])
  site.rename_species(name("Gul sp."), "Gull sp.")
  expect site.visits[0].found == ["Gull sp. (adult)", "Gull sp. juv", "Gull sp. (2)"]
  site.rename_species(name("Gull sp."), "Laridae")
  expect site.visits[0].found == ["Laridae (adult)", "Laridae (juv)", "Laridae (2)"]
  expect site.visits[0].notes.is_empty()
}

test "respelling a name keeps a remark that was inside its brackets" {
  var site = survey_of([visit_to("Fen", "2026-05-01", "Sege (Carex sp. vegetative)")])
  site.rename_species(name("Sege (Carex sp.)"), "Sedge (Carex sp.)")
  expect site.visits[0].found == ["Sedge (Carex sp.) vegetative"]
}

test "respelling a doubted name keeps its brackets, until it's named exactly" {
  var site = survey_of([visit_to("Wood", "2026-05-01", "Pine martin (scat?), Pine martin? (den)")])
  site.rename_species(name("Pine martin?"), "Pine marten?")
  expect site.visits[0].found == ["Pine marten (scat?)", "Pine marten? (den)"]
  site.rename_species(name("Pine marten?"), "Pine marten")
  expect site.visits[0].found == ["Pine marten"]
  expect site.visits[0].notes.starts_with("Pine marten was logged as “Pine marten (scat?)”.")
}

test "naming a vague record exactly moves its remark to the notes" {
  var logged = visit_to("Pond", "2026-05-01", "Gull sp. (adult), Gull sp., Herring gull")
  logged.notes = "Gate locked."
  var site = survey_of([logged])
  site.rename_species(name("Gull sp."), "Herring gull")
  expect site.visits[0].found == ["Herring gull"]
  expect site.visits[0].notes == "Gate locked. Herring gull was logged as “Gull sp. (adult)”."
}

test "a remark stays on a record that's given a number, until the species is named" {
  var site = survey_of([visit_to("Fen", "2026-05-01", "Carex sp. wet")])
  site.rename_species(name("Carex sp."), "Carex sp. 2")
  expect site.visits[0].found == ["Carex sp. 2 (wet)"] and site.visits[0].notes.is_empty()
  site.rename_species(name("Carex sp. 2"), "Carex nigra")
  expect site.visits[0].found == ["Carex nigra"]
  expect site.visits[0].notes == "Carex nigra was logged as “Carex sp. 2 (wet)”."
}

test "a name keeps its brackets when another is merged into it, until it's respelled itself" {
  var site = survey_of([
    visit_to("Pond", "2026-05-01", "Malard"),
    visit_to("Pond", "2026-05-02", "mallard female, Mallard (female)"),
  ])
  site.rename_species(name("Malard"), "Mallard female")
  expect site.visits.map(one => one.found)
    == [["Mallard female"], ["Mallard female", "Mallard (female)"]]
  site.rename_species(name("Mallard female"), "Mallard female")
  expect site.visits.map(one => one.found) == [["Mallard female"], ["Mallard female"]]
}

test "a remark in the new spelling isn't put on the group's other records" {
  var site = survey_of([visit_to("Pond", "2026-05-01", "Young gull, Gull sp., Gull sp. (adult)")])
  site.rename_species(name("Young gull"), "Gull sp. (young)")
  expect site.visits[0].found == ["Gull sp. (young)", "Gull sp.", "Gull sp. (adult)"]
}

test "rulings follow a renamed member or group, and a later one replaces an earlier" {
  var site = survey_of([visit_to("Wood", "2026-05-01", "Noctle, Bta sp.")])
  site.rule(ruling("Noctle", "Bta sp.", is_member: false))
  site.rule(ruling("Noctle", "Bta sp."))
  site.rename_species(name("Noctle"), "Noctule")
  site.rename_species(name("Bta sp."), "Bat sp.")
  expect site.rulings == [ruling("Noctule", "Bat sp.")]
}

// A ruling as it was saved when a remark was read as part of the name.
fn whole_ruling(member: Str, group: Str, is_member: Bool = true) -> Ruling {
  whole = [member, group].map(written => Name.read_whole(written) else panic("that isn't a name"))
  Ruling { member: whole[0], group: whole[1].key, is_member }
}

// The site as it would be read if it had been saved then, and is now opened.
fn reopened(site: Survey) -> Survey {
  Survey { ..site, has_current_rulings: false }.with_current_rulings()
}

test "a ruling on a name with a remark moves to the name without it" {
  var site = survey_of([visit_to("Wood", "2026-05-01", "Wren, Jay, Tit sp. juv, Bird? (heard)")])
  site.rule(ruling("Jay", "Bird sp.", is_member: false))
  for member in ["Wren", "Jay", "Tit sp. juv"] { site.rule(whole_ruling(member, "Bird? (heard)")) }
  current = reopened(site)
  expect ["Wren", "Jay", "Tit sp."].map(
    member => groups.is_direct_member(reading(member), "bird", current.rulings)
  ) == [true, false, true]
  expect current.with_current_rulings() == current and reopened(current) == current
}

test "a member that was taken out of a name with a remark stays in the group itself" {
  var site = survey_of([visit_to("Pond", "2026-05-01", "Herring gull, Unidentified gull (juv)")])
  site.rule(whole_ruling("Herring gull", "Unidentified gull (juv)", is_member: false))
  expect reopened(site).rulings.is_empty()
}

test "a numbered species keeps its ruling, though a remark is spelled like its number" {
  var site = survey_of([visit_to("Fen", "2026-05-01", "Carex sp. 2, Carex sp. (2), Plant sp.")])
  site.rule(ruling("Carex sp. 2", "Plant sp."))
  expect reopened(site) == site
}

test "a ruling that was saved with square brackets in its keys is still about the same names" {
  (bramble, gull) = ("Bramble [Rubus agg.]", "Herring gull [adult]")
  var site = survey_of([visit_to("Wood", "2026-05-01", "{bramble}, {gull}")])
  site.rule(saved_ruling("herring gull [adult]", "bramble [rubus ]", true))
  expect site.up_to_date().rulings == [ruling(gull, bramble)]
}

test "a survey reads back, unless a visit's habitat isn't listed" {
  site = survey_of([visit_to("Wood", "2026-05-01", "Wren")])
  saved = json.encode(site)
  expect json.try_decode<Survey>(saved) == site
  expect json.try_decode<Survey>(saved.replace(`["Wood"]`, "[]")) is none
}

test "a numbered species keeps its ruling while its visit is deleted, until that's undone" {
  numbered = visit_to("Fen", "2026-05-01", "Carex sp. 2")
  var site = survey_of([numbered, visit_to("Wood", "2026-05-02", "Carex sp. (2), Plant sp.")])
  site.rule(ruling("Carex sp. 2", "Plant sp."))
  site.remove_visit(numbered.id)
  site = site.with_current_rulings()
  site.save_visit(numbered)
  expect site.with_current_rulings().rulings == [ruling("Carex sp. 2", "Plant sp.")]
}

test "a name keeps its spacing when another is merged into it, until it's respelled itself" {
  var site = survey_of([visit_to("Wood", "2026-05-01", "Hovefly, Hover fly")])
  site.rename_species(name("Hovefly"), "Hoverfly")
  expect site.visits[0].found == ["Hoverfly", "Hover fly"]
  site.rename_species(name("Hoverfly"), "Hover-fly")
  expect site.visits[0].found == ["Hover-fly"]
}
