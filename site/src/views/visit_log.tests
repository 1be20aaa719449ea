import json
import test_tabs { BrowserTab, css, open_tab, role }
import ../rules/helpers { for_bats, survey_of, visit_to }
import ../rules/survey { Survey }
import ../rules/visit { Conditions, Visit }
import ../steps {
  cells_under, column, effort_rows, enter_species, limit_in_form, log_visit, move_visits,
  open_birds_and_bats, open_limited_pond, open_saved, open_site, open_split_site, set_up,
  stored_site, take_steps,
}

with test_tabs

fn open_log() -> BrowserTab {
  tab = open_site([
    visit_to("Wood", "2026-04-01", "Wren, Jay", minutes: 90),
    visit_to("Pond", "2026-06-01", "Wren"),
    visit_to("Wood", "2026-05-01", "", minutes: 20),
  ])
  tab.click("Visits")
  tab
}

test "the log lists the newest visit first, with what each added to its habitat" {
  tab = open_log()
  expect column(tab, 1) == ["Jun 1, 2026", "May 1, 2026", "Apr 1, 2026"]
  expect column(tab, 2) == ["Pond", "Wood", "Wood"]
  expect column(tab, 3) == ["1 h", "20 min", "1 h 30 min"]
  expect column(tab, 5) == ["Wren", "Nothing found", "Wren, Jay"]
  expect column(tab, 6) == ["+1", "0", "+2"]
}

test "editing a visit keeps what wasn't touched, and makes no second visit" {
  tab = open_log()
  tab.click("Edit Wood, Apr 1, 2026")
  tab.type("Sky", "Rain")
  tab.type("Wind", "Windy")
  tab.type("Temperature, °C", "-2")
  tab.type("Notes", "Gate locked ")
  enter_species(tab, "Robin")
  tab.click("Save visit")
  expect column(tab, 3) == ["1 h", "20 min", "1 h 30 min"]
  expect column(tab, 4)[2] == "Rain, windy, -2 °C"
  expect tab.texts(css("tbody tr:nth-of-type(3) .found > *")) == ["Wren, Jay, Robin", "Gate locked"]
  tab.click("Edit Wood, Apr 1, 2026")
  expect tab.value("Temperature, °C") == "-2" and tab.value("Notes") == "Gate locked"
}

test "a deleted visit comes back with Undo" {
  tab = open_log()
  tab.click("Delete Wood, Apr 1, 2026")
  expect column(tab, 5) == ["Wren", "Nothing found"]
  tab.click("Undo")
  expect column(tab, 5) == ["Wren", "Nothing found", "Wren, Jay"]
}

test "an empty log says how to begin" {
  tab = open_site([])
  tab.click("Visits")
  expect tab.is_visible("No visits yet. Press “Log a visit” after your first.")
}

test "Undo puts a visit back on its own site, though another has been opened" {
  tab = open_log()
  tab.click("Delete Wood, Apr 1, 2026")
  for step in ["Sites", "Alder Mill Fen (example)", "Undo"] { tab.click(step) }
  expect tab.texts(css(".figure")).last() == "32"
  for step in ["Sites", "Test site"] { tab.click(step) }
  expect tab.texts(css(".figure")).last() == "3"
}

test "a visit that's opened and saved untouched is the same, and isn't compared with itself" {
  var logged = visit_to("Wood", "2026-04-01", "Wren, Gull sp. (adult)", minutes: 35)
  logged.conditions = Conditions { sky: :fog, wind: :breezy, celsius: 4 }
  logged.notes = "Gate locked"
  tab = open_site([logged])
  tab.click("Visits")
  tab.click("Edit Wood, Apr 1, 2026")
  expect tab.texts(css(".effect")) == ["2 records, adding 2 species to this habitat."]
  tab.click("Save visit")
  expect stored_site(tab) == survey_of([logged])
}

test "a visit that added nothing still lists what it found" {
  tab = open_site([visit_to("Wood", "2026-04-01", "Wren"), visit_to("Wood", "2026-04-02", "Wren")])
  tab.click("Visits")
  expect column(tab, 5) == ["Wren", "Wren"] and column(tab, 6) == ["0", "+1"]
}

test "Undo doesn't bring back a site that has been deleted" {
  set_time_limit(120s)
  tab = open_log()
  tab.click("Delete Wood, Apr 1, 2026")
  for step in ["Sites", "Delete this site"] { tab.click(step) }
  tab.click(role(:button, "Delete"))
  tab.click("Undo")
  expect tab.is_visible("Start your own") and tab.stored_file("sites/test") is none
}

test "Undo puts a visit in its habitat though that has been renamed, in this tab or another" {
  set_time_limit(120s)
  tab = open_site([visit_to("Wood", "2026-04-01", "Wren"), visit_to("Wood", "2026-05-01", "Jay")])
  renamer = if each(true, false) { tab } else { open_tab("/") }
  for step in ["Visits", "Delete Wood, Apr 1, 2026"] { tab.click(step) }
  for step in ["Sites", "Habitats and surveys"] { renamer.click(step) }
  renamer.type("Habitat 1", "Copse")
  renamer.click("Save site")
  tab.click("Undo")
  expect column(tab, 2) == ["Copse", "Copse"]
  tab.click("Overview")
  expect tab.texts(css(".habitat strong")) == ["Whole site", "Copse"]
}

// Saves the form once for each list of names. A "-" before one removes the first habitat.
fn change_habitats(tab: BrowserTab, saves: Str) {
  for save in saves.split('|') {
    for step in ["Sites", "Habitats and surveys"] { tab.click(step) }
    if save.starts_with("-") { tab.click("Remove habitat 1") }
    for line, name in save.trim_prefix("-").split_text(",") {
      if not tab.is_visible("Habitat {line + 1}") { tab.click("Add a habitat") }
      tab.type("Habitat {line + 1}", name)
    }

    tab.click("Save site")
  }
}

test "a deletion that's undone makes no difference, whatever is done to the habitats between" {
  set_time_limit(180s)
  saves = each(
    "Heath,Copse,Pond|Heath,Grove,Pond",
    "Heath,Copse,Wood",
    "Heath,Copse,Pond,Wood",
    "Heath,Copse,Wood|Heath,Pond,Wood",
    "-Copse,Pond",
  )

  // An earlier renaming, from a name that the visit's habitat has since taken, must be left out.
  var site = survey_of([visit_to("Fen", "2026-04-01", "Wren"), visit_to("Pond", "2026-05-01", "")])
  site = json.decode<Survey>(json.encode(site).replace(`["Fen",`, `["Wood","Fen",`))
  site.rename_habitat("Wood", "Heath")
  site.rename_habitat("Fen", "Wood")

  var outcomes = List<(List<Text>, List<Visit>)>()
  for is_deleted in [false, true] {
    tab = open_saved(json.encode(site))
    tab.click("Visits")
    if is_deleted { tab.click("Delete Wood, Apr 1, 2026") }
    change_habitats(tab, saves)
    if is_deleted { tab.click("Undo") }
    saved = stored_site(tab)
    outcomes.push((saved.habitats, saved.visits_by_date()))
    tab.close()
  }

  expect outcomes[1] == outcomes[0]
}

test "Undo still works once the example has been reset" {
  set_time_limit(120s)
  tab = open_tab("/")
  change_habitats(tab, "Carr")
  for step in [
    "Visits",
    "Delete Reedbed, Dec 12, 2026",
    "Sites",
    "Reset the example",
    "Reset",
    "Undo",
  ] {
    tab.click(step)
  }

  tab.click("Overview")
  expect tab.texts(css(".figure")).last() == "32" and tab.count(css(".habitat")) == 5
}

fn open_typed_log() -> BrowserTab {
  tab = open_birds_and_bats([
    visit_to("Wood", "2026-04-01", "Wren"),
    visit_to("Pond", "2026-05-01", "Noctule"),
    for_bats(visit_to("Wood", "2026-06-01", "Noctule")),
  ])
  tab.click("Visits")
  tab
}

test "ticked visits move to another type, which gets back a habitat that was taken out" {
  tab = open_typed_log()
  set_up(tab, "Pond for Bats")
  expect tab.is_disabled(css(".move"))
  move_visits(tab, ["May 1, 2026", "Jun 1, 2026"], "Bats")
  expect cells_under(tab, "Survey") == ["Bats", "Bats", "Birds"]
  expect tab.is_visible("Moved 2 visits to Bats.") and tab.is_disabled(css(".move"))
  expect stored_site(tab).types[1].left_out.is_empty()
}

test "a ticked visit can't be moved while she views another type" {
  tab = open_typed_log()
  tab.click(css("tbody tr:nth-of-type(3) input"))
  expect tab.texts(css(".move")) == ["Move 1 visit to"]
  tab.click("Bats")
  expect tab.is_disabled(css(".move"))
}

test "a visit's form changes its type, or else keeps the one that another tab moved it to" {
  set_time_limit(120s)
  (tab, other) = (open_typed_log(), open_tab("/"))
  take_steps(tab, "Edit Birds in Pond, May 1, 2026|Notes=Dusk")
  other.click("Visits")
  move_visits(other, ["May 1, 2026"], "Bats")
  tab.click("Save visit")
  expect cells_under(tab, "Survey") == ["Bats", "Bats", "Birds"]
  take_steps(tab, "Edit Bats in Wood, Jun 1, 2026|Survey type=Birds|Save visit")
  expect cells_under(tab, "Survey") == ["Birds", "Bats", "Birds"]
}

test "Undo brings back a type as it was when another tab removed it, or joins one of its name" {
  set_time_limit(180s)
  (last_steps, types, named) = each(
    ("Habitat 2=Lake", "Birds 90 0|Walks 75 1", "Walks"),
    ("Add a survey type|Survey type 2=WALKS", "Birds 90 0|WALKS 90 0", "WALKS"),
  )
  (tab, other) = (open_typed_log(), open_tab("/"))
  tab.click("Delete Bats in Wood, Jun 1, 2026")
  for steps in [
    "Target for Bats=75|Pond for Bats|Survey type 2=Walks",
    "Remove survey type 2",
    last_steps,
  ] {
    set_up(other, steps)
  }

  tab.click("Undo")
  expect cells_under(tab, "Survey") == [named, "Birds", "Birds"]
  expect stored_site(other).types.map(it => "{it.name} {it.target} {it.left_out.size}").join("|")
    == types
}

test "Undo brings back a type that went when the example was reset" {
  set_time_limit(120s)
  tab = open_tab("/")
  set_up(tab, "Add a survey type|Survey type 2=Bats")
  take_steps(
    tab,
    "Bats|Log a visit|Habitat=Reedbed|Save visit|Visits|Delete Bats in Reedbed, Mar 1, 2027",
  )
  take_steps(tab, "Sites|Reset the example|Reset|Undo|Bats")
  expect cells_under(tab, "Survey") == ["Bats"]
}

test "Undo follows a renamed type, and brings back a removed one" {
  set_time_limit(120s)
  tab = open_split_site()
  take_steps(tab, "Visits|Delete Bats in Wood, Aug 15, 2026")
  set_up(tab, "Survey type 2=Bat transects")
  tab.click("Undo")
  expect cells_under(tab, "Survey").filter(it => it != "Birds") == ["Bat transects"; 2]
  expect tab.texts(css(".type-picker button")) == ["All surveys", "Birds", "Bat transects"]
  move_visits(tab, ["Jun 15, 2026"], "Birds")
  tab.click("Delete Bat transects in Wood, Aug 15, 2026")
  set_up(tab, "Remove survey type 2")
  expect tab.count(css(".type-picker")) == 0
  tab.click("Undo")
  expect stored_site(tab).types[1].seasons == [:summer, :autumn]
  rows = effort_rows(tab, without: "Period")
  expect rows[0].starts_with("Birds | Wood | 6 | ")
    and rows[2].starts_with("Bat transects | Wood | 1 | ")
}

test "Undo brings back a type with its limit" {
  set_time_limit(120s)
  tab = open_limited_pond()
  set_up(tab, "Add a survey type|Survey type 2=Reptiles|Most species possible for Reptiles=6")
  log_visit(tab, "Pond", "2026-05-01", "Grass snake", survey: "Reptiles")
  expect effort_rows(tab, from: "Species seen")[2]
    == "1 | 1 | 0 | n/a | n/a | n/a | Too early to say"
  take_steps(tab, "Visits|Delete Reptiles in Pond, May 1, 2026")
  set_up(tab, "Remove survey type 2")
  expect stored_site(tab).types.size == 1
  tab.click("Undo")
  expect limit_in_form(tab, whose: " for Reptiles") == "6"
}
