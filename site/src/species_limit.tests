// A limit on a type's species, followed through the figures, the advice and the report.
import test_tabs { css }
import ./rules/saved_sites { pond_before_limits }
import ./steps {
  cells_under, effort_rows, figures, limitations_on_limit, log_visit, open_limited_pond, open_saved,
  set_up, take_steps,
}

with test_tabs

const unlimited = "6 | 3 | 0 | 9 | 6 to 28 | 66% | Still finding species"
const limited = "6 | 3 | 0 | 7 | 6 to 7 | 85% | Still finding species"

test "a limit of 7 lowers the estimate in the report and its file" {
  tab = open_limited_pond()
  expect effort_rows(tab, from: "Species seen") == [limited; 2]
  expect tab.has_text(css(".summary"), "That is 85% of an estimated 7 (95% range 6 to 7), ")
  expect tab.has_text(css(".method"), "The most species possible was taken to be 7. ")
  expect limitations_on_limit(tab) == [
    "The limit of 7 species lowered the estimate and its 95% range for Pond and the whole site.",
  ]
  tab.click("Download Effort and findings as CSV")
  expect tab.downloads()[0].text().lines()[1..].map(line => Text(line))
    == ["Pond", "Whole site"].map(place => {
      "{place},2026-04-01 to 2026-04-29,5,0,5.00,{limited.replace(" | ", ",")}"
    })
}

test "the overview's figures, season and forecast follow it" {
  tab = open_limited_pond()
  expect figures(tab) == ["6", "7", "85%", "5"]
  expect tab.texts(css("[aria-label='Undiscovered species'] li"))[3] == "1 estimated undiscovered"
  expect tab.texts(css(".lowered"))
    == ["The limit of 7 species lowered the estimate and its 95% range for the whole site."]
  expect tab.texts(css(".season-grid tr:last-of-type small")) == ["85% complete"]

  // The chart is nine species high, and each visit finds three eighths of the one that's left.
  expect tab.texts(css(".ceiling-label")) == ["Estimated total 7, likely 6–7"]
  expect tab.attribute(css(".ceiling"), "y1") == "22.22%"
  expect tab.attribute(css(".chart .forecast"), "points")
    == "62.5,33.33 75,29.17 87.5,26.56 100,24.93"
}

test "a higher limit lowers just the range or nothing, and a blank one is no limit" {
  set_time_limit(120s)
  tab = open_saved(pond_before_limits)
  tab.click("Report")
  before = tab.texts(css(".report"))
  set_up(tab, "Most species possible=7")
  set_up(tab, "Most species possible=12")
  expect effort_rows(tab, from: "Species seen") == [unlimited.replace("28", "12"); 2]
  expect limitations_on_limit(tab)
    == ["The limit of 12 species lowered the top of the 95% range for Pond and the whole site."]
  set_up(tab, "Most species possible=40")
  expect effort_rows(tab, from: "Species seen") == [unlimited; 2]
    and limitations_on_limit(tab).is_empty()
  expect tab.has_text(css(".method"), "The most species possible was taken to be 40. ")
  set_up(tab, "Most species possible=")
  expect tab.texts(css(".report")) == before
}

test "the lowered estimate meets a target of 80%, but only with five visits" {
  set_time_limit(120s)
  tab = open_limited_pond()
  set_up(tab, "Target=80")
  expect tab.texts(css(".next h2")) == ["Back to the office"]
  expect effort_rows(tab, from: "Species seen") == ["6 | 3 | 0 | 7 | 6 to 7 | 85% | Enough"; 2]
  take_steps(tab, "Visits|Delete Pond, Apr 29, 2026")
  expect effort_rows(tab, from: "Species seen")[0]
    == "6 | 3 | 0 | 7 | 6 to 7 | 85% | Too early to say"
}

test "the limitation names a habitat where only the range was lowered too" {
  set_time_limit(120s)
  tab = open_limited_pond()
  log_visit(tab, "Ditch", "2026-05-06", "Common frog,Common toad")
  log_visit(tab, "Ditch", "2026-05-13", "Smooth newt,Palmate newt")
  expect effort_rows(tab, from: "Species seen")[1..] == [
    "4 | 4 | 0 | 7 | 4 to 7 | 57% | Too early to say",
    "6 | 2 | 1 | 7 | 6 to 7 | 85% | Still finding species",
  ]
  expect limitations_on_limit(tab) == [
    "The limit of 7 species lowered the estimate or its 95% range for Pond, Ditch and the whole site.",
  ]
  set_up(tab, "Most species possible=")
  expect cells_under(tab, "95% range")[1] == "4 to 26"
}

test "a type with no limit keeps its figures, and the next visit goes by the lowered ones" {
  set_time_limit(120s)
  tab = open_limited_pond()
  set_up(
    tab,
    "Add a survey type|Survey type 2=Bats|Spring for Bats|Autumn for Bats|Winter for Bats",
  )
  for (day, found) in [
    ("01", "Noctule,Serotine"),
    ("08", "Noctule"),
    ("15", "Barbastelle,Common pipistrelle"),
    ("22", "Common pipistrelle"),
    ("29", ""),
  ] {
    log_visit(tab, "Pond", "2026-07-{day}", found, survey: "Bats")
  }

  expect tab.texts(css(".next h2")) == ["Bats in Pond in summer"]
  bats = "4 | 2 | 2 | 5 | 4 to 10 | 80% | Still finding species"
  expect effort_rows(tab, from: "Species seen")
    == [limited, limited, bats, bats, "10 | 5 | 2 | n/a | n/a | n/a | Surveys unfinished"]
  set_up(tab, "Most species possible for Amphibians=")
  expect effort_rows(tab, from: "Species seen")[..4] == [unlimited, unlimited, bats, bats]
  tab.click("Overview")
  expect tab.texts(css(".next h2")) == ["Amphibians in Pond in spring"]
}
