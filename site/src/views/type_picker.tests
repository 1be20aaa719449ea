// How the screens and the visit form follow the type that's viewed.
import test_tabs { BrowserTab, css, open_tab, role }
import ../rules/helpers { bats, for_bats, visit_to }
import ../steps {
  alerts, enter_species, figures, open_birds_and_bats, set_up, start_visit, stored_site, take_steps,
}

with test_tabs

fn open_wood() -> BrowserTab {
  open_birds_and_bats([
    visit_to("Wood", "2026-04-01", "Wren, Jay, Herring gull"),
    for_bats(visit_to("Wood", "2026-06-01", "Noctule, Wren", minutes: 30)),
  ])
}

fn viewed(tab: BrowserTab) -> List<Text> { tab.texts(css(".type-picker [aria-pressed=true]")) }

test "the overview and the log follow one choice, which starts on all surveys" {
  tab = open_wood()
  expect viewed(tab) == ["All surveys"]
  tab.click("Bats")
  expect viewed(tab) == ["Bats"] and figures(tab) == ["2", "–", "1"]
  expect tab.texts(css(".season-grid td"))[1..5]
    == ["Not planned", "30 min 1 visit", "No visit", "Not planned"]
  tab.click("Visits")
  expect tab.texts(css("td[data-label=Survey]")) == ["Bats"]
  tab.click("All surveys")
  expect tab.texts(css("td[data-label=Survey]")) == ["Bats", "Birds"]
  expect tab.texts(css("td[data-label='Added to habitat']")) == ["+2", "+3"]
}

test "the choice follows a renamed type, and goes back to all if that's removed" {
  set_time_limit(120s)
  tab = open_wood()
  set_up(tab, "Add a survey type|Survey type 3=Moths")
  tab.click("Moths")
  set_up(tab, "Survey type 3=Plants")
  expect viewed(tab) == ["Plants"]
  set_up(tab, "Remove survey type 3")
  expect viewed(tab) == ["All surveys"]
}

test "a new visit starts on the type that's viewed, and what it adds is for its type" {
  tab = open_wood()
  take_steps(tab, "Bats|Log a visit|Habitat=Wood")
  enter_species(tab, "Jay,Gull sp.")
  expect tab.value("Survey type") == bats().id
  expect tab.texts(css(".chip .tag")) == ["new to site"; 2]
  expect tab.texts(css(".effect")) == ["2 records, adding 2 species to this habitat for Bats."]
  tab.type("Survey type", "Birds")
  expect tab.texts(css(".chip .tag")) == ["covered by Herring gull"]
  expect tab.texts(css(".effect")) == ["2 records, adding no species to this habitat for Birds."]
  take_steps(tab, "Save visit|Birds")
  expect figures(tab).last() == "2"
}

test "she has to choose a type when none is viewed" {
  tab = open_wood()
  take_steps(tab, each("Log a visit", "Bats|Species|Log a visit"))
  tab.type("Habitat", "Wood")
  enter_species(tab, "Otter")
  tab.click("Save visit")
  expect alerts(tab) == ["Choose the survey type."]
  expect tab.is_visible("Choose the survey type to see what this visit adds.")
    and tab.count(css(".tag")) == 0
  take_steps(tab, "Survey type=Bats|Save visit")
  expect stored_site(tab).visits.map(one => one.type_id)[1..] == [bats().id; 2]
}

test "the names that are offered first are those of the visit's type" {
  tab = open_wood()
  take_steps(tab, "Bats|Log a visit|Habitat=Wood")
  tab.click("Species found")
  expect tab.texts(css("[role=option]")) == ["Noctule", "Wren", "Herring gull", "Jay"]
}

test "a visit isn't slipped into another type when a second tab removes its own" {
  set_time_limit(120s)
  (tab, other) = (open_birds_and_bats([]), open_tab("/"))
  take_steps(tab, "Bats|Log a visit|Habitat=Wood")
  set_up(other, "Remove survey type 2")
  tab.click("Save visit")
  expect alerts(tab) == ["That survey type has been removed. Choose another."]
  expect stored_site(tab).visits.is_empty()
  take_steps(tab, "Survey type=Birds|Save visit")
  expect stored_site(tab).visits.size == 1
}

test "with one type, no screen mentions types" {
  tab = open_tab("/")
  for step in ["Overview", "Visits", "Species", "Report"] {
    tab.click(role(:tab, step))
    expect not ["General", "All surveys", "Survey type"].any(word => tab.screen().contains(word))
    expect tab.count(css("td[data-label^=Survey], tbody input")) == 0
  }

  tab.click("Log a visit")
  expect tab.is_visible("Save visit") and not tab.is_visible("Survey type")
}

test "the advice names a type only in all surveys, but the question and the form always do" {
  set_time_limit(120s)
  tab = open_birds_and_bats([visit_to("Wood", "2026-04-01", "Wren")])
  set_up(tab, "Autumn for Bats")
  expect tab.texts(css(".next h2, .why"))
    == ["Bats in Wood in summer", "It hasn't been visited for Bats at all."]
  tab.click("Bats")
  expect tab.texts(css(".next h2, .why")) == ["Wood in summer", "It hasn't been visited at all."]
  expect tab.texts(css(".answer .eyebrow")) == ["Have we surveyed Test site enough for Bats?"]
  start_visit(tab, "Wood")
  enter_species(tab, "Bat sp.")
  expect tab.texts(css(".effect")) == ["1 record, adding 1 species to this habitat for Bats."]
}
