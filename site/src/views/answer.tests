// The warning beside the answer that a limit has been passed, which the report has too.
import json
import test_tabs { BrowserTab, css }
import ../rules/analysis { Analysis }
import ../rules/helpers { survey_of, visit_to }
import ../rules/results { Results }
import ../rules/saved_sites { pond_before_limits }
import ../rules/survey { Survey }
import ../rules/survey_types { SpeciesLimit, SurveyType }
import ../rules/visit { Visit }
import ../steps {
  effort_rows, figures, limitations_on_limit, log_visit, open_saved, open_site, set_up,
}

with test_tabs

fn warnings(tab: BrowserTab) -> List<Text> { tab.texts(css(".answer .alert")) }

const advice = "The limit may be too low, or a record wrong."

test "a limit that has been passed is beside the answer for its type and for all surveys" {
  set_time_limit(120s)
  tab = open_saved(pond_before_limits)
  set_up(
    tab,
    "Most species possible=4|Add a survey type|Survey type 2=Bats|Summer for Bats|Autumn for Bats|Winter for Bats",
  )
  for day in ["01", "08", "15", "22", "29"] {
    log_visit(tab, "Pond", "2026-04-{day}", "Noctule", survey: "Bats")
  }

  warning = "Amphibians has seen more species than its limit of 4 allows"
  for (choice, expected) in [("All surveys", 1), ("Bats", 0), ("Amphibians", 1)] {
    tab.click(choice)
    expect tab.texts(css(".answer h1")) == ["Yes, that's enough."]
    expect warnings(tab) == List.filled(expected, "{warning}. {advice}")
  }

  expect effort_rows(tab, from: "Species seen") == ["6 | 3 | 0 | 6 | n/a | 100% | Enough"; 2]
  expect limitations_on_limit(tab)[0].contains(warning)
  set_up(tab, "Most species possible for Amphibians=6")
  expect not limitations_on_limit(tab)[0].contains("more species")
  tab.click("Overview")
  expect warnings(tab).is_empty()
  tab.click("All surveys")
  expect warnings(tab).is_empty()
}

test "a single visit that passes the limit is warned of, though there's no estimate" {
  tab = open_site([visit_to("Pond", "2026-04-01", "Coot, Teal, Moorhen, Mallard")])
  set_up(tab, "Most species possible=3")
  warning = "More species were seen than the limit of 3 allows. {advice}"
  expect figures(tab) == ["4", "–", "1"] and tab.texts(css(".answer h1")) == ["Too early to say."]
  expect warnings(tab) == [warning]
  tab.click("Report")
  expect limitations_on_limit(tab) == [warning]
}

test "all surveys warns of each type that has passed its limit, and of none that has just met it" {
  set_time_limit(120s)
  var site = survey_of([])
  site.set_types([
    SurveyType { id: "0", name: "Amphibians", species_limit: 2 },
    SurveyType { id: "1", name: "Bats", species_limit: 1 },
    SurveyType { id: "2", name: "Reptiles", species_limit: 1 },
  ])
  for i, found in ["Common frog, Common toad, Smooth newt", "Noctule, Serotine", "Adder"] {
    site.save_visit(Visit { ..visit_to("Pond", "2026-05-01", found), id: "{i}", type_id: "{i}" })
  }

  tab = open_saved(json.encode(site))
  bats = "Bats has seen more species than its limit of 1 allows. {advice}"
  expect warnings(tab)
    == ["Amphibians has seen more species than its limit of 2 allows. {advice}", bats]
  tab.click("Bats")
  expect warnings(tab) == [bats]
  tab.click("Report")
  expect limitations_on_limit(tab) == [bats]
}

// The mouse covers both vague names, so a habitat can have more species than the whole site.
const finds: List<Text> = [
  "Wren",
  "Jay",
  "Mouse sp.",
  "Apodemus sp.",
  "Wood mouse (Apodemus sylvaticus)",
]

type Limit = Int where 1 <= it <= 4
data Outing { is_pond: Bool, has_find: [Bool; 5] }
type Outings = List<Outing> where it.size <= 5
data Surveyed { limit: Limit?, outings: Outings }

fn site_with(surveys: [Surveyed]) -> Survey {
  var site = survey_of([])
  site.set_types(List.filled_by(surveys.size, i => SurveyType {
    id: "{i}",
    name: "Survey {i}",
    seasons: [:spring],
    species_limit: surveys[i].limit.map(most => SpeciesLimit(most)),
  })) catch _ {
    panic("those types suit any site")
  }

  for i, it in surveys {
    for day, outing in it.outings {
      found = List.filled_by(5, n => if outing.has_find[n] { finds[n] } else { "" }).join(",")
      one = visit_to(if outing.is_pond { "Pond" } else { "Wood" }, "2026-04-1{day}", found)
      site.save_visit(Visit { ..one, id: "{i} {one.id}", type_id: "{i}" })
    }
  }

  site
}

fn expect_warnings(notes: [Text], shown: [Analysis], names_types: Bool) {
  passed = shown.filter(it => (it.habitats + [it.site]).any(place => {
    it.species_limit is some(most) and place.progress.seen() > most
  }))

  warned = notes.filter(note => note.contains(advice))
  expect warned.size == passed.size
  for i, it in passed {
    expect warned[i].contains("limit of {it.species_limit else 0} allows")
    expect warned[i].contains(it.name) == names_types
  }
}

test "each overview and report warns of just those of its types that have passed a limit" (
  first: Surveyed,
  second: Surveyed?,
) {
  set_time_limit(120s)
  site = site_with(if second is some(other) { [first, other].list() } else { [first].list() })
  (results, tab) = (Results.of(site), open_saved(json.encode(site)))
  choices = if second is none {
    [results].list()
  } else {
    [results].list() + results.types.map(it => results.narrowed_to(it.type_id))
  }

  for shown in choices {
    if second is not none { tab.click(shown.only_type()?.name else "All surveys") }
    expect_warnings(warnings(tab), shown.types, second is not none)
    tab.click("Report")
    expect_warnings(limitations_on_limit(tab), shown.types, second is not none)
    tab.click("Overview")
  }
}
