import ../helpers { name, reading, ruling, survey_of, visit_to }

test "correcting a misspelling merges it with the right name" {
  var site = survey_of([
    visit_to("Wood", "2026-05-01", "Wern, Jay"),
    visit_to("Wood", "2026-05-02", "wren, Wern"),
  ])
  site.rename_species(name("Wern"), "Wren")
  expect site.visits.map(one => one.found) == [["Wren", "Jay"], ["Wren"]]
  expect site.rename_species(name("Jay"), "sp.") fails Refusal.blank
}

test "respelling a vague name keeps each remark, in brackets if it needs them" {
  var site =
    survey_of([visit_to("Pond", "2026-05-01", "Gul sp. (adult), Gul sp. juv, gull spp. 2")])
  site.rename_species(name("Gul sp."), "Gull sp.")
  expect site.visits[0].found == ["Gull sp. (adult)", "Gull sp. juv", "Gull sp. (2)"]
  site.rename_species(name("Gull sp."), "Laridae")
  expect site.visits[0].found == ["Laridae (adult)", "Laridae (juv)", "Laridae (2)"]
  expect site.visits[0].notes.is_empty()
}

test "respelling a name keeps a remark that was inside its brackets" {
  var site = survey_of([visit_to("Fen", "2026-05-01", "Sege (Carex sp. vegetative)")])
  site.rename_species(name("Sege (Carex sp.)"), "Sedge (Carex sp.)")
  expect site.visits[0].found == ["Sedge (Carex sp.) vegetative"]
}

test "respelling a doubted name keeps its brackets, until it's named exactly" {
  var site = survey_of([visit_to("Wood", "2026-05-01", "Pine martin (scat?), Pine martin? (den)")])
  site.rename_species(name("Pine martin?"), "Pine marten?")
  expect site.visits[0].found == ["Pine marten (scat?)", "Pine marten? (den)"]
  site.rename_species(name("Pine marten?"), "Pine marten")
  expect site.visits[0].found == ["Pine marten"]
  expect site.visits[0].notes.starts_with("Pine marten was logged as “Pine marten (scat?)”.")
}

test "naming a vague record exactly moves its remark to the notes" {
  var logged = visit_to("Pond", "2026-05-01", "Gull sp. (adult), Gull sp., Herring gull")
  logged.notes = "Gate locked."
  var site = survey_of([logged])
  site.rename_species(name("Gull sp."), "Herring gull")
  expect site.visits[0].found == ["Herring gull"]
  expect site.visits[0].notes == "Gate locked. Herring gull was logged as “Gull sp. (adult)”."
}

test "a remark stays on a record that's given a number, until the species is named" {
  var site = survey_of([visit_to("Fen", "2026-05-01", "Carex sp. wet")])
  site.rename_species(name("Carex sp."), "Carex sp. 2")
  expect site.visits[0].found == ["Carex sp. 2 (wet)"] and site.visits[0].notes.is_empty()
  site.rename_species(name("Carex sp. 2"), "Carex nigra")
  expect site.visits[0].found == ["Carex nigra"]
  expect site.visits[0].notes == "Carex nigra was logged as “Carex sp. 2 (wet)”."
}

test "a name keeps its brackets when another is merged into it, until it's respelled itself" {
  var site = survey_of([
    visit_to("Pond", "2026-05-01", "Malard"),
    visit_to("Pond", "2026-05-02", "mallard female, Mallard (female)"),
  ])
  site.rename_species(name("Malard"), "Mallard female")
  expect site.visits.map(one => one.found)
    == [["Mallard female"], ["Mallard female", "Mallard (female)"]]
  site.rename_species(name("Mallard female"), "Mallard female")
  expect site.visits.map(one => one.found) == [["Mallard female"], ["Mallard female"]]
}

test "a name keeps its spacing when another is merged into it, until it's respelled itself" {
  var site = survey_of([visit_to("Wood", "2026-05-01", "Hovefly, Hover fly")])
  site.rename_species(name("Hovefly"), "Hoverfly")
  expect site.visits[0].found == ["Hoverfly", "Hover fly"]
  site.rename_species(name("Hoverfly"), "Hover-fly")
  expect site.visits[0].found == ["Hover-fly"]
}

test "a remark in the new spelling isn't put on the group's other records" {
  var site = survey_of([visit_to("Pond", "2026-05-01", "Young gull, Gull sp., Gull sp. (adult)")])
  site.rename_species(name("Young gull"), "Gull sp. (young)")
  expect site.visits[0].found == ["Gull sp. (young)", "Gull sp.", "Gull sp. (adult)"]
}

test "rulings follow a renamed member or group, and a later one replaces an earlier" {
  var site = survey_of([visit_to("Wood", "2026-05-01", "Noctle, Bta sp.")])
  site.rule(ruling("Noctle", "Bta sp.", is_member: false))
  site.rule(ruling("Noctle", "Bta sp."))
  site.rename_species(name("Noctle"), "Noctule")
  site.rename_species(name("Bta sp."), "Bat sp.")
  expect site.rulings == [ruling("Noctule", "Bat sp.")]
}

test "saving a name as it's listed rewrites its records only if that can't change its groups" {
  (first, second, after) = each(
    ("Wren", "wren", "Wren"),
    ("Hoverfly", "Hover fly", "Hover fly"),
    ("Mallard (female)", "mallard [female]", "mallard [female]"),
    ("Gull sp.", "Unidentified gull", "Unidentified gull"),
  )
  var site =
    survey_of([visit_to("Wood", "2026-05-01", first), visit_to("Wood", "2026-05-02", second)])
  site.save_name(name(first), first, first, Set.of([reading(first), reading(second)]).keys())
  expect site.visits.map(one => one.found.join(",")) == [first, after]
}
