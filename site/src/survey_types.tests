// Each survey type is counted and judged by itself, followed through the whole page.
import test_tabs { css }
import ./steps {
  cells_under, effort_rows, enter_species, figures, log_visit, move_visits, open_split_site,
  outings, set_up, start_visit, take_steps,
}

with test_tabs

const birds_in_wood = "Birds | Wood | 5 | 0 | 5.00 | 3 | 0 | 0 | 3 | n/a | 100% | Enough"

test "two bat visits don't borrow the birds' effort" {
  tab = open_split_site()
  expect tab.texts(css("h1, .because")) == ["Not yet.", "1 survey is unfinished: Bats."]
  expect outings(tab) == ["Bats in Wood in autumn"] and not tab.is_visible("This spring")
  expect effort_rows(tab, without: "Period") == [
    birds_in_wood,
    birds_in_wood.replace("Wood", "Whole site"),
    "Bats | Wood | 2 | 0 | 2.00 | 2 | 1 | 1 | 2 | n/a | 100% | Too early to say",
    "Bats | Whole site | 2 | 0 | 2.00 | 2 | 1 | 1 | 2 | n/a | 100% | Too early to say",
    "All surveys | Whole site | 7 | 0 | 7.00 | 5 | 1 | 1 | n/a | n/a | n/a | Surveys unfinished",
  ]
  notes = tab.texts(css(".survey[aria-label=Bats] li")).join(" ")
  expect notes.contains("not visited in autumn.")
  expect not notes.contains("winter") and not notes.contains("spring")
}

test "a lower target for one type finishes it and the site, and leaves the other alone" {
  set_time_limit(120s)
  tab = open_split_site()
  for (day, found) in [
    ("15", "Barbastelle,Common pipistrelle"),
    ("20", "Common pipistrelle"),
    ("25", ""),
  ] {
    log_visit(tab, "Wood", "2026-09-{day}", found, survey: "Bats")
  }

  bats = "Bats | Wood | 5 | 1 | 5.00 | 4 | 2 | 2 | 5 | 4 to 10 | 80%"
  expect effort_rows(tab, without: "Period")[2] == "{bats} | Still finding species"
  set_up(tab, "Target for Bats=80")
  rows = effort_rows(tab, without: "Period")
  expect rows[0] == birds_in_wood
    and rows[2] == "{bats} | Enough"
    and rows[4].ends_with("n/a | Enough")
  tab.click("Overview")
  expect tab.texts(css("h1")) == ["Yes, that's enough."]
  tab.click("Birds")
  expect tab.texts(css(".figures .note"))[0] == "target 90%"
}

test "a vague bat counts for Birds but not for the site, until its visit is moved" {
  set_time_limit(120s)
  tab = open_split_site()
  start_visit(tab, "Wood", date: "2026-12-10", survey: "Birds")
  enter_species(tab, "Wren,Bat sp.")
  expect tab.texts(css(".effect")) == ["2 records, adding 1 species to this habitat for Birds."]
  take_steps(tab, "Save visit|Report")
  expect cells_under(tab, "Species seen") == ["4", "4", "2", "2", "5"]
  expect tab.texts(css(".survey[aria-label=Birds] li")).last()
    == "Counted as one species, though not named exactly: Bat sp."
  tab.click("Visits")
  move_visits(tab, ["Dec 10, 2026"], "Bats")
  tab.click("Overview")
  expect figures(tab) == ["5", "8", "8 h"]
  tab.click("Report")
  expect cells_under(tab, "Species seen") == ["3", "3", "3", "3", "5"]
  tab.click("Bats")
  expect cells_under(tab, "Name") == ["Bat sp.", "Noctule", "Serotine", "Wren"]
  expect cells_under(tab, "Counts as")[0] == "Not counted: covered by Noctule"
}

test "a new habitat is in every type until it's taken out, and a visit puts it back" {
  set_time_limit(120s)
  tab = open_split_site()
  set_up(tab, "Add a habitat|Habitat 2=Pond")
  expect tab.texts(css(".verdict-grid td"))[3..6] == ["Pond", "Not visited", "Not visited"]
  expect outings(tab)[0] == "Birds in Pond in spring"
  set_up(tab, "Pond for Birds")
  expect cells_under(tab, "Birds") == ["Enough", "Not planned", "Enough"]
  expect outings(tab) == ["Bats in Pond in summer", "Bats in Wood in autumn"]
  expect effort_rows(tab, without: "Period").filter(row => row.starts_with("Birds"))
    == [birds_in_wood, birds_in_wood.replace("Wood", "Whole site")]
  start_visit(tab, "Pond", date: "2026-12-10", survey: "Birds")
  expect tab.is_visible("Pond was taken out of Birds. Saving this visit puts it back.")
  tab.click("Save visit")
  expect effort_rows(tab, without: "Period")[1]
    == "Birds | Pond | 1 | 1 | 1.00 | 0 | 0 | 0 | n/a | n/a | n/a | Too early to say"
}
