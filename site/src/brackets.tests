// A name that ends in brackets, as in "Herring gull (Larus argentatus)", followed through the page.
import test_tabs { BrowserTab, css }
import ./rules/helpers { visit_to }
import ./rules/saved_sites { pond_before_parts }
import ./steps {
  column, effort_rows, enter_species, expect_four_species_in_pond, figures, log_visit,
  open_one_visit, open_saved, open_saved_or_backup, open_site, start_visit,
}

with test_tabs

const gull = "Herring gull (Larus argentatus)"
const newt = "Smooth newt (Lissotriton vulgaris)"
const mallard = "Mallard (Anas platyrhynchos)"
const sedge = "Common sedge (Carex nigra)"

const pond_names: List<Text> = [
  "{sedge}: One species",
  "Duck sp.: Not counted: covered by {mallard}",
  "Gull sp.: Not counted: covered by {gull}",
  "{gull}: One species",
  "{mallard}: One species",
  "Newt sp.: Not counted: covered by {newt}",
  "{newt}: One species",
]

// The names that the species list says are not counted.
fn uncounted(tab: BrowserTab) -> List<Text> {
  tab.click("Species")
  counts_as = column(tab, 5)
  var names = List<Text>()
  for i, name in column(tab, 1) {
    if counts_as[i].starts_with("Not counted") { names.push(name.trim_suffix(" vague")) }
  }

  names
}

test "species that are written with their Latin names cover a pond's vague records" {
  set_time_limit(180s)
  residents = "{gull},{newt},{mallard},{sedge}"
  tab = open_site([])
  log_visit(tab, "Pond", "2026-01-10", residents)
  log_visit(tab, "Pond", "2026-04-10", "{residents},Gull sp.")
  log_visit(tab, "Pond", "2026-05-10", "{residents},Newt sp.")
  log_visit(tab, "Pond", "2026-07-10", "{residents},Duck sp.")
  log_visit(tab, "Pond", "2026-10-10", residents)
  expect_four_species_in_pond(tab, pond_names)
}

test "an older site or its backup is counted by the parts of its names" {
  expect_four_species_in_pond(open_saved_or_backup(pond_before_parts), pond_names)
}

test "the form says that either part of a name covers a vague one" {
  set_time_limit(120s)
  tab = open_saved(pond_before_parts)
  start_visit(tab, "Pond")
  for (written, member) in [
    ("Larus sp.", gull),
    ("Lissotriton sp. eggs", newt),
    ("Sedge sp.", sedge),
    ("Carex sp.", sedge),
    ("Sedge (Carex sp.)", sedge),
  ] {
    enter_species(tab, written)
    expect tab.has_text(css(".chip"), "{written} covered by {member}")
    expect tab.is_visible("1 record, adding no species to this habitat.")
    tab.click(css(".chip-remove"))
  }
}

test "a note in brackets, or an English name, leaves a species in its group" {
  species =
    "Pipistrelle (45 kHz),Pipistrelle (55 kHz),Mallard (female),Lissotriton vulgaris (Smooth newt)"
  tab = open_one_visit("{species},Bat sp.,Duck sp.,Newt sp.")
  expect figures(tab)[0] == "4"
  expect uncounted(tab) == ["Bat sp.", "Duck sp.", "Newt sp."]
}

test "a sedge warbler is a warbler and no sedge, until she takes it out" {
  tab = open_one_visit("Sedge warbler (Acrocephalus schoenobaenus),Warbler sp.,Sedge sp.")
  expect figures(tab)[0] == "2"
  expect uncounted(tab) == ["Warbler sp."]
  tab.click("Edit Warbler sp.")
  tab.click(css(".chip-remove"))
  tab.click("Save")
  expect tab.has_text(css(".summary"), "3 names count as 3 species.")
}

test "a name with a vague one in its brackets is covered by just that group's members" {
  set_time_limit(120s)
  tab = open_site([
    visit_to(
      "Wood",
      "2026-05-01",
      "Common pipistrelle (Pipistrellus pipistrellus),Bat (Myotis sp.)",
    ),
  ])
  expect figures(tab)[0] == "2"
  log_visit(tab, "Wood", "2026-06-01", "Natterer's bat (Myotis nattereri)")
  expect effort_rows(tab, from: "Visits")[0].starts_with("2 | 0 | 2.00 | 2 | 2 | 0 | ")
  expect uncounted(tab) == ["Bat (Myotis sp.)"]
}

test "the members of a group in brackets are shown as the name's own, and can be taken out" {
  tab = open_one_visit("Myotis nattereri,Myotis sp.,Noctule,Bat (Myotis sp.)")
  expect uncounted(tab) == ["Bat (Myotis sp.)", "Myotis sp."]
  tab.click("Edit Bat (Myotis sp.)")
  expect tab.count(css(".chip")) == 1 and tab.has_text(css(".chip"), "Myotis nattereri")
  tab.click(css(".chip-remove"))
  tab.click("Save")
  expect uncounted(tab) == ["Myotis sp."]
  tab.click("Edit Bat (Myotis sp.)")
  expect tab.count(css(".chip")) == 0
}

test "spellings with and without brackets are one name, in the groups that either gives" {
  set_time_limit(120s)
  (unbracketed, warning) =
    ("Herring gull Larus argentatus,Gull sp.", "“Gull sp.” counts as a species")
  is_swapped = each(false, true)
  tab = open_site([])
  start_visit(tab, "Pond", date: "2026-05-01")
  enter_species(tab, if is_swapped { gull } else { unbracketed })
  expect tab.screen().contains(warning) == not is_swapped
  tab.click("Save visit")
  expect figures(tab)[0] == if is_swapped { "1" } else { "2" }
  log_visit(tab, "Pond", "2026-06-01", if is_swapped { unbracketed } else { gull })
  expect effort_rows(tab, from: "Visits")[0].starts_with("2 | 0 | 2.00 | 1 | 0 | 1 | ")
}

test "names that share a note about a host don't cover each other, and nor does the host" {
  tab = open_one_visit("Mistletoe (on Malus sp.),Woolly aphid (on Malus sp.),Malus sylvestris")
  expect figures(tab)[0] == "3"
  expect uncounted(tab).is_empty()
}

test "a species isn't lost because another has the note that it has a doubt about" {
  tab = open_one_visit(
    each(
      "Mallard (female?),Teal (female)",
      "Woolly aphid (on Malus sp.),Mistletoe (on Malus sylvestris)",
    )
  )
  expect figures(tab)[0] == "2"
  expect uncounted(tab).is_empty()
}

test "a vague name is vague with any kind of bracket or space" {
  tab = open_one_visit("Carex nigra,Sedge [Carex sp.],Herring gull,Gull [unknown],Gull\u{2009}sp.")
  expect figures(tab)[0] == "2"
}
