// The cases in the ticket that brought in the most species possible.
import json
import test_tabs { BrowserTab, css, open_tab }
import ./rules/analysis { Analysis }
import ./rules/helpers { survey_of, visit_to }
import ./rules/results { Results }
import ./rules/survey { Survey }
import ./rules/survey_types { SpeciesLimit, SurveyType }
import ./rules/visit { Visit }
import ./steps {
  alerts, cells_under, effort_rows, figures, log_visit, open_backup, open_saved,
  open_saved_or_backup, open_site, set_up, stored_site, take_steps,
}
import ./rules/saved_sites { pond_before_limits }

with test_tabs

fn open_limited_pond() -> BrowserTab {
  tab = open_saved(pond_before_limits)
  set_up(tab, "Most species possible=7")
  tab
}

fn limitations_on_limit(tab: BrowserTab) -> List<Text> {
  tab.texts(css(".halves li")).filter(note => note.contains("limit"))
}

fn limit_in_form(tab: BrowserTab, whose: Str = "") -> Text {
  take_steps(tab, "Sites|Habitats and surveys")
  tab.value("Most species possible{whose}")
}

const unlimited = "6 | 3 | 0 | 9 | 6 to 28 | 66% | Still finding species"
const limited = "6 | 3 | 0 | 7 | 6 to 7 | 85% | Still finding species"

test "an older site or its backup opens with no limit" {
  tab = open_saved_or_backup(pond_before_limits)
  expect effort_rows(tab, from: "Species seen") == [unlimited; 2] and limit_in_form(tab) == ""
}

test "a limit of 7 lowers the estimate in the report and its file" {
  tab = open_limited_pond()
  expect effort_rows(tab, from: "Species seen") == [limited; 2]
  expect tab.has_text(css(".summary"), "That is 85% of an estimated 7 (95% range 6 to 7), ")
  expect tab.has_text(css(".method"), "The most species possible was taken to be 7. ")
  expect limitations_on_limit(tab) == [
    "The limit of 7 species lowered the estimate and its 95% range for Pond and the whole site.",
  ]
  tab.click("Download Effort and findings as CSV")
  expect tab.downloads()[0].text().lines()[1..].map(line => Text(line))
    == ["Pond", "Whole site"].map(place => {
      "{place},2026-04-01 to 2026-04-29,5,0,5.00,{limited.replace(" | ", ",")}"
    })
}

test "the overview's figures, season and forecast follow it" {
  tab = open_limited_pond()
  expect figures(tab) == ["6", "7", "85%", "5"]
  expect tab.texts(css("[aria-label='Undiscovered species'] li"))[3] == "1 estimated undiscovered"
  expect tab.texts(css(".lowered"))
    == ["The limit of 7 species lowered the estimate and its 95% range for the whole site."]
  expect tab.texts(css(".season-grid tr:last-of-type small")) == ["85% complete"]

  // The chart is nine species high, and each visit finds three eighths of the one that's left.
  expect tab.texts(css(".ceiling-label")) == ["Estimated total 7, likely 6–7"]
  expect tab.attribute(css(".ceiling"), "y1") == "22.22%"
  expect tab.attribute(css(".chart .forecast"), "points")
    == "62.5,33.33 75,29.17 87.5,26.56 100,24.93"
}

test "a higher limit lowers just the range or nothing, and a blank one is no limit" {
  set_time_limit(120s)
  tab = open_saved(pond_before_limits)
  tab.click("Report")
  before = tab.texts(css(".report"))
  set_up(tab, "Most species possible=7")
  set_up(tab, "Most species possible=12")
  expect effort_rows(tab, from: "Species seen") == [unlimited.replace("28", "12"); 2]
  expect limitations_on_limit(tab)
    == ["The limit of 12 species lowered the top of the 95% range for Pond and the whole site."]
  set_up(tab, "Most species possible=40")
  expect effort_rows(tab, from: "Species seen") == [unlimited; 2]
    and limitations_on_limit(tab).is_empty()
  expect tab.has_text(css(".method"), "The most species possible was taken to be 40. ")
  set_up(tab, "Most species possible=")
  expect tab.texts(css(".report")) == before
}

test "the lowered estimate meets a target of 80%, but only with five visits" {
  set_time_limit(120s)
  tab = open_limited_pond()
  set_up(tab, "Target=80")
  expect tab.texts(css(".next h2")) == ["Back to the office"]
  expect effort_rows(tab, from: "Species seen") == ["6 | 3 | 0 | 7 | 6 to 7 | 85% | Enough"; 2]
  take_steps(tab, "Visits|Delete Pond, Apr 29, 2026")
  expect effort_rows(tab, from: "Species seen")[0]
    == "6 | 3 | 0 | 7 | 6 to 7 | 85% | Too early to say"
}

test "the limitation names a habitat where only the range was lowered too" {
  set_time_limit(120s)
  tab = open_limited_pond()
  log_visit(tab, "Ditch", "2026-05-06", "Common frog,Common toad")
  log_visit(tab, "Ditch", "2026-05-13", "Smooth newt,Palmate newt")
  expect effort_rows(tab, from: "Species seen")[1..] == [
    "4 | 4 | 0 | 7 | 4 to 7 | 57% | Too early to say",
    "6 | 2 | 1 | 7 | 6 to 7 | 85% | Still finding species",
  ]
  expect limitations_on_limit(tab) == [
    "The limit of 7 species lowered the estimate or its 95% range for Pond, Ditch and the whole site.",
  ]
  set_up(tab, "Most species possible=")
  expect cells_under(tab, "95% range")[1] == "4 to 26"
}

test "a type with no limit keeps its figures, and the next visit goes by the lowered ones" {
  set_time_limit(120s)
  tab = open_limited_pond()
  set_up(
    tab,
    "Add a survey type|Survey type 2=Bats|Spring for Bats|Autumn for Bats|Winter for Bats",
  )
  for (day, found) in [
    ("01", "Noctule,Serotine"),
    ("08", "Noctule"),
    ("15", "Barbastelle,Common pipistrelle"),
    ("22", "Common pipistrelle"),
    ("29", ""),
  ] {
    log_visit(tab, "Pond", "2026-07-{day}", found, survey: "Bats")
  }

  expect tab.texts(css(".next h2")) == ["Bats in Pond in summer"]
  bats = "4 | 2 | 2 | 5 | 4 to 10 | 80% | Still finding species"
  expect effort_rows(tab, from: "Species seen")
    == [limited, limited, bats, bats, "10 | 5 | 2 | n/a | n/a | n/a | Surveys unfinished"]
  set_up(tab, "Most species possible for Amphibians=")
  expect effort_rows(tab, from: "Species seen")[..4] == [unlimited, unlimited, bats, bats]
  tab.click("Overview")
  expect tab.texts(css(".next h2")) == ["Amphibians in Pond in spring"]
}

test "anything but a whole number from 1 to 9999 is refused with the reason" {
  set_time_limit(120s)
  tab = open_limited_pond()
  set_up(tab, "Most species possible={each("0", "-3", "7.5", "seven", "10000")}")
  expect alerts(tab)
    == ["Give the most species possible as a whole number from 1 to 9999, or leave it blank."]
  tab.click("Cancel")
  expect limit_in_form(tab) == "7"
}

test "a backup keeps the limit" {
  tab = open_limited_pond()
  take_steps(tab, "Sites|Backups|Download this site")
  other = open_tab("/", browser: "phone")
  open_backup(other, tab.downloads()[0].body)
  expect effort_rows(other, from: "Species seen") == [limited; 2] and limit_in_form(other) == "7"
}

test "Undo brings back a type with its limit" {
  set_time_limit(120s)
  tab = open_limited_pond()
  set_up(tab, "Add a survey type|Survey type 2=Reptiles|Most species possible for Reptiles=6")
  log_visit(tab, "Pond", "2026-05-01", "Grass snake", survey: "Reptiles")
  expect effort_rows(tab, from: "Species seen")[2]
    == "1 | 1 | 0 | n/a | n/a | n/a | Too early to say"
  take_steps(tab, "Visits|Delete Reptiles in Pond, May 1, 2026")
  set_up(tab, "Remove survey type 2")
  expect stored_site(tab).types.size == 1
  tab.click("Undo")
  expect limit_in_form(tab, whose: " for Reptiles") == "6"
}

// These cases are from the ticket that asked for a warning wherever a limit has been passed.
fn warnings(tab: BrowserTab) -> List<Text> { tab.texts(css(".answer .alert")) }

const advice = "The limit may be too low, or a record wrong."

test "a limit that has been passed is beside the answer for its type and for all surveys" {
  set_time_limit(120s)
  tab = open_saved(pond_before_limits)
  set_up(
    tab,
    "Most species possible=4|Add a survey type|Survey type 2=Bats|Summer for Bats|Autumn for Bats|Winter for Bats",
  )
  for day in ["01", "08", "15", "22", "29"] {
    log_visit(tab, "Pond", "2026-04-{day}", "Noctule", survey: "Bats")
  }

  warning = "Amphibians has seen more species than its limit of 4 allows"
  for (choice, expected) in [("All surveys", 1), ("Bats", 0), ("Amphibians", 1)] {
    tab.click(choice)
    expect tab.texts(css(".answer h1")) == ["Yes, that's enough."]
    expect warnings(tab) == List.filled(expected, "{warning}. {advice}")
  }

  expect effort_rows(tab, from: "Species seen") == ["6 | 3 | 0 | 6 | n/a | 100% | Enough"; 2]
  expect limitations_on_limit(tab)[0].contains(warning)
  set_up(tab, "Most species possible for Amphibians=6")
  expect not limitations_on_limit(tab)[0].contains("more species")
  tab.click("Overview")
  expect warnings(tab).is_empty()
  tab.click("All surveys")
  expect warnings(tab).is_empty()
}

test "a single visit that passes the limit is warned of, though there's no estimate" {
  tab = open_site([visit_to("Pond", "2026-04-01", "Coot, Teal, Moorhen, Mallard")])
  set_up(tab, "Most species possible=3")
  warning = "More species were seen than the limit of 3 allows. {advice}"
  expect figures(tab) == ["4", "–", "1"] and tab.texts(css(".answer h1")) == ["Too early to say."]
  expect warnings(tab) == [warning]
  tab.click("Report")
  expect limitations_on_limit(tab) == [warning]
}

// The mouse covers both vague names, so a habitat can have more species than the whole site.
const finds: List<Text> = [
  "Wren",
  "Jay",
  "Mouse sp.",
  "Apodemus sp.",
  "Wood mouse (Apodemus sylvaticus)",
]

type Limit = Int where 1 <= it <= 4
data Outing { is_pond: Bool, has_find: [Bool; 5] }
type Outings = List<Outing> where it.size <= 5
data Surveyed { limit: Limit?, outings: Outings }

fn site_with(surveys: [Surveyed]) -> Survey {
  var site = survey_of([])
  site.set_types(List.filled_by(surveys.size, i => SurveyType {
    id: "{i}",
    name: "Survey {i}",
    seasons: [:spring],
    species_limit: surveys[i].limit.map(most => SpeciesLimit(most)),
  })) catch _ {
    panic("those types suit any site")
  }

  for i, it in surveys {
    for day, outing in it.outings {
      found = List.filled_by(5, n => if outing.has_find[n] { finds[n] } else { "" }).join(",")
      one = visit_to(if outing.is_pond { "Pond" } else { "Wood" }, "2026-04-1{day}", found)
      site.save_visit(Visit { ..one, id: "{i} {one.id}", type_id: "{i}" })
    }
  }

  site
}

fn expect_warnings(notes: [Text], shown: [Analysis], names_types: Bool) {
  passed = shown.filter(it => (it.habitats + [it.site]).any(place => {
    it.species_limit is some(most) and place.progress.seen() > most
  }))

  warned = notes.filter(note => note.contains(advice))
  expect warned.size == passed.size
  for i, it in passed {
    expect warned[i].contains("limit of {it.species_limit else 0} allows")
    expect warned[i].contains(it.name) == names_types
  }
}

test "each overview and report warns of just those of its types that have passed a limit" (
  first: Surveyed,
  second: Surveyed?,
) {
  set_time_limit(120s)
  site = site_with(if second is some(other) { [first, other].list() } else { [first].list() })
  (results, tab) = (Results.of(site), open_saved(json.encode(site)))
  choices = if second is none {
    [results].list()
  } else {
    [results].list() + results.types.map(it => results.narrowed_to(it.type_id))
  }

  for shown in choices {
    if second is not none { tab.click(shown.only_type()?.name else "All surveys") }
    expect_warnings(warnings(tab), shown.types, second is not none)
    tab.click("Report")
    expect_warnings(limitations_on_limit(tab), shown.types, second is not none)
    tab.click("Overview")
  }
}
