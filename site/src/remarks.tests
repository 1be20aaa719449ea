// A remark after a vague name, as in "Gull sp. (juvenile)", followed through the whole page.
import test_tabs { css, open_tab, role }
import ./rules/helpers { visit_to }
import ./rules/saved_sites { pond_before_remarks }
import ./steps {
  column, effort_rows, enter_species, expect_four_species_in_pond, figures, log_visit, open_backup,
  open_saved, open_saved_or_backup, open_site, start_visit,
}

with test_tabs

const residents = "Herring gull,Smooth newt,Mallard,Carex nigra"

const pond_names: List<Text> = [
  "Carex sp.: Not counted: covered by Carex nigra",
  "Carex nigra: One species",
  "Gull sp.: Not counted: covered by Herring gull",
  "Herring gull: One species",
  "Mallard: One species",
  "Newt sp.: Not counted: covered by Smooth newt",
  "Smooth newt: One species",
]

test "vague records with remarks add nothing to a pond that has their members" {
  set_time_limit(120s)
  tab = open_site([])
  log_visit(tab, "Pond", "2026-01-10", residents)
  log_visit(tab, "Pond", "2026-04-10", "{residents},Gull sp. (juvenile)")
  log_visit(tab, "Pond", "2026-05-10", "{residents},Newt sp. (larva)")
  log_visit(tab, "Pond", "2026-07-10", "{residents},Carex sp. (vegetative)")
  log_visit(tab, "Pond", "2026-10-10", residents)
  expect_four_species_in_pond(tab, pond_names)
}

test "the form says that a vague name is covered, whatever its remark" {
  tab = open_saved(pond_before_remarks)
  start_visit(tab, "Pond")
  for (written, member) in [
    ("Gull sp. juv", "Herring gull"),
    ("Gull sp x3", "Herring gull"),
    ("Gull sp. (2)", "Herring gull"),
    ("Unidentified gull (juvenile)", "Herring gull"),
    ("Newt spp. eggs", "Smooth newt"),
    ("Duck sp. (female)", "Mallard"),
  ] {
    enter_species(tab, written)
    expect tab.has_text(css(".chip"), "{written} covered by {member}")
    expect tab.is_visible("1 record, adding no species to this habitat.")
    tab.click(css(".chip-remove"))
  }
}

test "a vague name is one species with or without a remark, until a member turns up" {
  set_time_limit(120s)
  tab = open_site([])
  start_visit(tab, "Wood", date: "2026-05-01")
  enter_species(tab, "Wren,Bat sp. (droppings)")
  expect tab.has_text(css("form"), "“Bat sp. (droppings)” counts as a species")
  tab.click("Save visit")
  log_visit(tab, "Wood", "2026-06-01", "Wren,Bat sp.")
  expect effort_rows(tab, from: "Visits")[0].starts_with("2 | 0 | 2.00 | 2 | 0 | 2 | ")
  log_visit(tab, "Wood", "2026-07-01", "Common pipistrelle")
  expect effort_rows(tab, from: "Visits")[0].starts_with("3 | 0 | 3.00 | 2 | 1 | 1 | ")
}

test "two remarks on one group are one sighting, and the log and a backup keep both" {
  set_time_limit(120s)
  tab = open_site([])
  start_visit(tab, "Pond")
  enter_species(tab, "Gull sp. (adult),Gull sp. (juvenile),gull sp. (adult)")
  expect tab.is_visible("2 records, adding 1 species to this habitat.")
  expect tab.screen().count("counts as a species") == 1
  tab.click("Save visit")
  for step in ["Sites", "Backups", "Download this site", "Close"] { tab.click(step) }

  phone = open_tab("/", browser: "phone")
  open_backup(phone, tab.downloads()[0].body)
  for each_tab in [tab, phone] {
    each_tab.click("Species")
    expect column(each_tab, 1) == ["Gull sp. vague"] and column(each_tab, 2) == ["1"]
    each_tab.click(role(:tab, "Visits"))
    expect column(each_tab, 5) == ["Gull sp. (adult), Gull sp. (juvenile)"]
  }
}

test "a bare number or letter after sp. is a particular species" {
  tab = open_site([])
  log_visit(tab, "Fen", "2026-05-01", "Carex nigra,Carex sp. 2,Carex sp. A,Carex sp. (vegetative)")
  expect figures(tab)[0] == "3"
  tab.click("Species")
  expect column(tab, 1).sorted() == ["Carex nigra", "Carex sp. 2", "Carex sp. A", "Carex sp. vague"]
}

test "a numbered species with a remark is that species, and only the log has the remark" {
  set_time_limit(120s)
  tab = open_site([])
  log_visit(tab, "Fen", "2026-05-01", "Carex nigra,Carex sp. 2 (vegetative)")
  expect figures(tab)[0] == "2"
  log_visit(tab, "Fen", "2026-06-01", "Carex sp. 2,Carex spp. 2")
  expect effort_rows(tab, from: "Visits")[0].starts_with("2 | 0 | 2.00 | 2 | 1 | 1 | ")
  expect tab.texts(css(".appendix tbody td")).chunks(4).map(row => row.join(" | ")) == [
    "Carex spp. | 1 | Fen | Not counted: covered by Carex nigra",
    "Carex nigra | 1 | Fen | One species",
    "Carex sp. 2 | 2 | Fen | One species",
  ]
  tab.click("Species")
  expect column(tab, 1).sorted() == ["Carex nigra", "Carex sp. 2", "Carex spp. vague"]
  tab.click(role(:tab, "Visits"))
  expect column(tab, 5) == ["Carex sp. 2, Carex spp. 2", "Carex nigra, Carex sp. 2 (vegetative)"]
}

test "a name that isn't vague keeps its brackets" {
  found: List<Text> = [
    "Dactylorhiza incarnata ssp. pulchella",
    "Pipistrelle (45 kHz)",
    "Pipistrelle (55 kHz)",
    "Sp. flycatcher",
  ]
  tab = open_site([])
  log_visit(tab, "Fen", "2026-05-01", found.join(","))
  expect figures(tab)[0] == "4"
  tab.click("Species")
  expect column(tab, 1) == found
}

test "a member that was set by hand covers its group's records that have remarks" {
  tab = open_site([visit_to("Wood", "2026-05-01", "Wren, Bird sp.")])
  tab.click("Species")
  tab.click("Edit Bird sp.")
  tab.type("Members of this group", "wren")
  tab.click(role(:option, "Wren"))
  tab.click("Save")
  log_visit(tab, "Wood", "2026-06-01", "Bird sp. (heard)")
  expect effort_rows(tab, from: "Visits")[0].starts_with("2 | 0 | 2.00 | 1 | 1 | 0 | ")
}

test "setting a group's members leaves its records alone, and respelling it keeps their remarks" {
  tab = open_site([visit_to("Wood", "2026-05-01", "Wren, Unidentified bird (heard), Bird sp. x3")])
  tab.click("Species")
  tab.click("Edit Unidentified bird")
  tab.type("Members of this group", "wren")
  tab.click(role(:option, "Wren"))
  tab.click("Save")
  tab.click(role(:tab, "Visits"))
  expect column(tab, 5) == ["Wren, Unidentified bird (heard), Bird sp. x3"]

  tab.click("Species")
  tab.click("Edit Unidentified bird")
  tab.type("Name", "Passerine sp.")
  tab.click("Save")
  expect column(tab, 5) == ["Not counted: covered by Wren", "One species"]
  tab.click(role(:tab, "Visits"))
  expect column(tab, 5) == ["Wren, Passerine sp. (heard), Passerine sp. x3"]
}

test "an older site or its backup is counted without its remarks" {
  expect_four_species_in_pond(open_saved_or_backup(pond_before_remarks), pond_names)
}

test "a numbered species covers its own group, in English as in Latin" {
  tab = open_site([visit_to("Bog", "2026-05-01", "Moss sp. 1, Moss sp.")])
  expect figures(tab)[0] == "1"
  tab.click("Species")
  expect column(tab, 5) == ["Not counted: covered by Moss sp. 1", "One species"]
}
