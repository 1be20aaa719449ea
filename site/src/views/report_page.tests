import csv
import test_tabs { BrowserTab, TestFile, css, open_tab }
import extra/data_table/clipboard_text
import ../rules/helpers { for_bats, visit_to, year_in }
import ../rules/survey { Plan }
import ../rules/visit { Conditions, Visit }
import ../steps { cells_under, effort_rows, open_birds_and_bats, open_site, set_up, take_steps }

with test_tabs

fn open_report() -> BrowserTab {
  var wet = visit_to("Wood", "2026-05-01", "", minutes: 15)
  wet.conditions.sky = :rain
  tab = open_site([
    visit_to("Wood", "2026-04-01", "Wren, Jay, Robin, Gull sp.", minutes: 90),
    wet,
    visit_to("=Pond, east", "2026-06-01", "Wren, Herring gull, Bat sp."),
  ])
  tab.click("Report")
  tab
}

fn cells(file: TestFile, line: Int) -> List<Text> {
  csv.rows(file.text().replace("\u{feff}", ""), ',')[line]
}

// These figures were worked out from example.json by a separate program.
test "the table has the example's effort and findings" {
  tab = open_tab("/")
  expect effort_rows(tab) == [
    "Wet woodland | 2026-01-17 to 2026-11-28 | 11 | 0 | 17.00 | 24 | 2 | 5 | 25 | 24 to 28 | 96% | Enough",
    "Hay meadow | 2026-03-28 to 2026-10-17 | 10 | 0 | 12.75 | 25 | 3 | 7 | 26 | 25 to 30 | 96% | Season missing",
    "Reedbed | 2026-02-07 to 2026-12-12 | 8 | 1 | 11.00 | 23 | 10 | 7 | 28 | 24 to 45 | 82% | Still finding species",
    "Mill pond | 2026-04-04 to 2026-08-08 | 3 | 0 | 4.50 | 14 | 7 | 2 | 19 | 14 to 40 | 73% | Too early to say",
    "Whole site | 2026-01-17 to 2026-12-12 | 32 | 1 | 45.25 | 83 | 22 | 19 | 95 | 86 to 115 | 87% | Still finding species",
  ]
  expect tab.texts(css(".summary")) == [
    "Alder Mill Fen had 32 visits totaling 45 h 15 min, which recorded 83 species. That is 87% of an estimated 95 (95% range 86 to 115), against a target of 90%.",
  ]
}

test "the limitations name each gap, the poor weather and the vague records that count" {
  expect open_report().texts(css(".halves li")) == [
    "Wood: It takes 5 visits to judge, and there have been 2. It was not visited in summer, autumn or winter.",
    "=Pond, east: It takes 5 visits to judge, and there has been 1. It was not visited in spring, autumn or winter.",
    "Rain, fog, snow or strong wind affected 1 of 3 visits.",
    "Counted as one species, though not named exactly: Bat sp.",
  ]
}

test "the table is copied as it's shown" {
  tab = open_report()
  tab.click("Copy Effort and findings")
  lines = (tab.copied() else "").lines()
  expect lines.size == 4 and lines[0].starts_with("Habitat\tPeriod\tVisits\tEmpty visits\tHours\t")
  expect lines[1].replace("\t", " | ") == effort_rows(tab)[0]
}

test "a CSV file has the same cells, and a name can't run as a formula" {
  tab = open_report()
  tab.click("Download Effort and findings as CSV")
  tab.click("Download Species recorded as CSV")
  files = tab.downloads()
  expect files[0].name == "Test site - Effort and findings.csv"
  expect cells(files[0], 1).join(" | ") == effort_rows(tab)[0]
    and cells(files[0], 2)[0] == "'=Pond, east"
  expect cells(files[1], 2) == ["Gull sp.", "1", "Wood", "Not counted: covered by Herring gull"]
}

test "a site with no visits has a report too" {
  tab = open_site([])
  expect effort_rows(tab)[0]
    == "Whole site | n/a | 0 | 0 | 0.00 | 0 | 0 | 0 | n/a | n/a | n/a | Not visited"
  expect tab.texts(css(".halves h2")) == ["Species accumulation"]
}

test "the method gives the site's own target and seasons" {
  tab = open_site([], plan: Plan { title: "Quarry", target: 80, seasons: [:spring, :summer] })
  tab.click("Report")
  tab.click("Copy the method")
  expect tab.has_text(
    css(".method"),
    "5 visits that took in spring and summer, 80% of its estimated total",
  )
  expect tab.copied() == tab.texts(css(".method"))[0]
}

test "the report has the site's name, its one day, its own target, and no needless limitation" {
  // Eight of an estimated nine are seen, and two of them just once, so there's a range.
  visits = List.filled_by(5, i => Visit {
    ..visit_to(
      "Wood",
      "2026-04-01",
      if i == 0 { "A, B, C, D, E, F, G, H" } else { "A, B, C, D, E, F" },
    ),
    id: "{i}",
  })

  tab = open_site(visits, plan: Plan { title: "Quarry", target: 80, seasons: [:spring] })
  tab.click("Report")
  expect tab.texts(css("h1")) == ["Quarry"]
    and effort_rows(tab)[0].starts_with("Wood | 2026-04-01 | 5 | ")
  expect tab.texts(css(".summary"))[0].ends_with("against a target of 80%.")
  expect tab.texts(css(".halves h2")) == ["Species accumulation"]
}

test "the report charts the whole site, and lists all of its names" {
  tab = open_tab("/")
  tab.click("Report")
  expect tab.count(css(".chart .visit")) == 32
  tab.click("Download Species recorded as CSV")
  file = tab.downloads()[0]
  expect tab.count(css(".appendix tbody tr")) + 1 == file.text().lines().size > 83

  // Without this mark a spreadsheet would garble any accents.
  expect file.body.starts_with("\u{feff}Name,")
}

test "she's told that a table was copied" {
  tab = open_report()
  tab.click("Copy Species recorded")
  expect tab.is_visible("Copied.")
}

// Each habitat has one species that was seen once, so only the whole site has two.
fn open_pond_and_wood() -> BrowserTab {
  usual = "Coot, Moorhen, Wren"
  open_site(
    year_in("Pond", ["{usual}, Otter", usual, usual, usual, usual])
      + year_in("Wood", [usual, usual, "{usual}, Jay", usual, usual])
  )
}

test "a habitat with one species seen once has no range, in the table or its exports" {
  tab = open_pond_and_wood()
  rows = effort_rows(tab)
  expect rows == [
    "Pond | 2026-01-10 to 2026-10-10 | 5 | 0 | 5.00 | 4 | 1 | 0 | 4 | n/a | 100% | Enough",
    "Wood | 2026-01-10 to 2026-10-10 | 5 | 0 | 5.00 | 4 | 1 | 0 | 4 | n/a | 100% | Enough",
    "Whole site | 2026-01-10 to 2026-10-10 | 10 | 0 | 10.00 | 5 | 2 | 0 | 6 | 5 to 19 | 83% | Still finding species",
  ]
  expect tab.texts(css(".halves li")).last()
    == "There is no 95% range for Pond or Wood, because fewer than two species were seen just once there. Species may still have been missed."
  for step in ["Copy Effort and findings", "Download Effort and findings as CSV"] {
    tab.click(step)
  }

  expect (tab.copied() else "").lines()[1].replace("\t", " | ") == rows[0]
  expect cells(tab.downloads()[0], 1).join(" | ") == rows[0]
}

test "the overview and its chart show a range just where there is one" {
  tab = open_pond_and_wood()
  expect tab.texts(css(".ceiling-label")) == ["Estimated total 6, likely 5–19"]
  expect tab.count(css(".range")) == 1 and tab.is_visible("Likely total")
  tab.click(css(".habitat strong", text: "Pond"))
  expect tab.texts(css(".ceiling-label")) == ["Estimated total 4"]
  expect tab.count(css(".range")) == 0 and not tab.is_visible("Likely total")
}

test "a site with no range has none in its figures or its summary, and a limitation says why" {
  tab = open_site(year_in("Wood", ["Wren"; 5]) + [visit_to("Pond", "2026-05-01", "")])
  expect tab.texts(css(".figures .note")) == ["target 90%", "6 h"]
  tab.click("Report")
  expect tab.texts(css(".summary"))[0]
    .ends_with("That is 100% of an estimated 1, against a target of 90%.")
  expect tab.count(css(".range")) == 0 and tab.texts(css(".ceiling-label")) == ["Estimated total 1"]

  // The pond has no estimate, so it isn't named.
  expect tab.texts(css(".halves li"))[1]
    .starts_with("There is no 95% range for Wood or the whole site, because ")
}

test "the limitations say so when only the whole site falls short" {
  tab = open_pond_and_wood()
  tab.click("Report")
  notes = tab.texts(css(".halves li"))

  // The target is 0.4 more species, and each visit finds a sixth of the one that's left.
  expect notes.size == 2
  expect notes[0]
    == "Whole site: Every habitat is finished, but the site as a whole falls short. 10 visits recorded 5 species. The estimate is that about 1 more could be found. About 3 more visits should reach the 90% target."
}

test "the table of visits has the oldest first, on the screen, the clipboard and in its file" {
  var wet = visit_to("Pond", "2026-04-01", "", minutes: 95)
  wet.conditions = Conditions { sky: :rain, wind: :windy, celsius: -2 }
  wet.notes = "Gate locked,\nso \"east\"\tbank only"
  tab = open_site([visit_to("Wood", "2026-05-01", "Wren"), wet])
  for step in ["Report", "Copy Table of visits", "Download Table of visits as CSV"] {
    tab.click(step)
  }

  lines: List<List<Text>> = [
    ["Date", "Habitat", "Minutes", "Weather", "Notes"],
    ["2026-04-01", "Pond", "95", "Rain, windy, -2 °C", wet.notes],
    ["2026-05-01", "Wood", "60", "Sunny, calm", ""],
  ]
  expect tab.texts(css(".diary td:not(:last-child)")) == lines[1][..4] + lines[2][..4]
  expect tab.has_text(css(".diary tbody"), "Gate locked,")
  expect tab.copied() == clipboard_text.write(lines)
  file = tab.downloads()[0]
  expect file.name == "Test site - Table of visits.csv"
  expect List.filled_by(3, line => cells(file, line)) == lines
}

// Birds is finished in the wood. Bats has had two visits to the pond, one of them in the rain.
fn open_both_reports() -> BrowserTab {
  var wet = for_bats(visit_to("Pond", "2026-06-01", "Noctule, Wren", minutes: 30))
  wet.conditions.sky = :rain
  tab = open_birds_and_bats(
    year_in("Wood", ["Wren, Bat sp."; 5]) + [wet, for_bats(visit_to("Pond", "2026-06-02", ""))]
  )
  set_up(tab, "Pond for Birds|Wood for Bats|Target for Bats=75")
  tab.click("Report")
  tab
}

test "all surveys have one table, with each type's rows and then totals that have no estimate" {
  tab = open_both_reports()
  expect tab.texts(css(".effort th"))[..2] == ["Survey", "Habitat"]
  expect effort_rows(tab) == [
    "Birds | Wood | 2026-01-10 to 2026-10-10 | 5 | 0 | 5.00 | 2 | 0 | 0 | 2 | n/a | 100% | Enough",
    "Birds | Whole site | 2026-01-10 to 2026-10-10 | 5 | 0 | 5.00 | 2 | 0 | 0 | 2 | n/a | 100% | Enough",
    "Bats | Pond | 2026-06-01 to 2026-06-02 | 2 | 1 | 1.50 | 2 | 2 | 0 | 3 | 2 to 11 | 66% | Too early to say",
    "Bats | Whole site | 2026-06-01 to 2026-06-02 | 2 | 1 | 1.50 | 2 | 2 | 0 | 3 | 2 to 11 | 66% | Too early to say",
    "All surveys | Whole site | 2026-01-10 to 2026-10-10 | 7 | 1 | 6.50 | 2 | 1 | 0 | n/a | n/a | n/a | Surveys unfinished",
  ]
  expect tab.texts(css(".summary")) == [
    "Test site had 7 visits totaling 6 h 30 min, which recorded 2 species. 1 survey is unfinished: Bats.",
  ]
  tab.click("Download Effort and findings as CSV")
  expect cells(tab.downloads()[0], 5).join(" | ") == effort_rows(tab)[4]
}

test "each type's row for its whole site stands out, but not a habitat that has that name" {
  tab = open_both_reports()
  set_up(tab, "Habitat 1=Whole site")
  expect tab.texts(css(".effort td[data-label=Habitat]"))
    == ["Whole site", "Whole site", "Pond", "Whole site", "Whole site"]
  expect [1, 2, 3, 4, 5].map(number => tab.count(css(".effort tr:nth-of-type({number}) .subtotal")))
    == [0, 13, 0, 13, 0]
  tab.click("Birds")
  expect tab.count(css(".subtotal")) == 0
}

test "each type has its own curve, limitations and line in the method" {
  tab = open_both_reports()
  expect ["Birds", "Bats"].map(it => tab.count(css(".survey[aria-label={it}] .visit"))) == [5, 2]
  expect tab.texts(css(".survey[aria-label=Birds] li")).last()
    == "Counted as one species, though not named exactly: Bat sp."
  expect tab.texts(css(".survey[aria-label=Bats] li")) == [
    "Pond: It takes 5 visits to judge, and there have been 2. It was not visited in autumn.",
    "Rain, fog, snow or strong wind affected 1 of 2 visits.",
  ]
  expect tab.has_text(
    css(".method"),
    "The survey for Birds had a target of 90%, and was planned for spring, summer, autumn and winter. It left out Pond. The survey for Bats had a target of 75%, and was planned for summer and autumn. It left out Wood.",
  )
}

test "both lists of species say which types recorded each name, and the visits say whose they are" {
  tab = open_both_reports()
  expect cells_under(tab, "Habitats") == ["Wood", "Pond", "Wood, Pond"]
  expect tab.texts(css(".diary td:nth-child(2)"))
    == ["Birds", "Birds", "Birds", "Bats", "Bats", "Birds", "Birds"]
  for step in ["Report", "Species"] {
    tab.click(step)
    expect cells_under(tab, "Surveys") == ["Birds", "Bats", "Birds, Bats"]
    expect cells_under(tab, "Counts as")[0] == "Not counted: covered by Noctule"
  }
}

test "one type's report has just its own findings, and names it" {
  tab = open_both_reports()
  take_steps(tab, "Birds|Download Species recorded as CSV")
  expect tab.texts(css("h1")) == ["Test site - Birds"] and tab.count(css(".effort tbody tr")) == 2
  expect effort_rows(tab)[0].starts_with("Wood | 2026-01-10 to 2026-10-10 | 5 | ")
  expect tab.texts(css(".summary"))[0]
    .starts_with("The survey of Test site for Birds had 5 visits ")
  expect not tab.has_text(css(".report"), "Bats")
  file = tab.downloads()[0]
  expect file.name == "Test site - Birds - Species recorded.csv"
  expect cells(file, 1) == ["Bat sp.", "5", "Wood", "One species, not named exactly"]
}

// With no limit the pond has 10 of an estimated 22, in a range of 12 to 64. The wood has 2 of 3, in
// a range of 2 to 11, and the heath has one species and no range.
fn open_limited(limit: Int) -> BrowserTab {
  usual = "A, B, C, D"
  tab = open_site([
    visit_to("Pond", "2026-04-01", "{usual}, E, F, G, H, I, J"),
    visit_to("Pond", "2026-04-02", usual),
    visit_to("Pond", "2026-04-03", usual),
    visit_to("Pond", "2026-04-04", usual),
    visit_to("Wood", "2026-05-01", "A, B"),
    visit_to("Wood", "2026-05-02", ""),
    visit_to("Heath", "2026-06-01", "A"),
    visit_to("Heath", "2026-06-02", "A"),
  ])
  set_up(tab, "Most species possible={limit}")
  tab
}

fn notes_on_ranges(tab: BrowserTab) -> List<Text> {
  tab.texts(css(".halves li")).filter(note => note.contains("range") or note.contains("limit"))
}

const no_range_on_the_heath = "There is no 95% range for Heath, because fewer than two species were seen just once there. Species may still have been missed."

test "a range whose ends a limit brings together is left out, for that reason" {
  tab = open_limited(12)
  expect tab.has_text(css(".because"), "The estimate is that about 2 more could be found.")
  expect tab.texts(css(".ceiling-label")) == ["Estimated total 12"]
  tab.click("Report")
  expect cells_under(tab, "Estimated total") == ["12", "3", "1", "12"]
  expect cells_under(tab, "95% range") == ["n/a", "2 to 11", "n/a", "n/a"]
  expect notes_on_ranges(tab) == [
    "The limit of 12 species lowered the estimate and its 95% range for Pond and the whole site. That leaves no range for Pond or the whole site, since both ends would be the same.",
    no_range_on_the_heath,
  ]
}

test "an estimate stops at the number seen if that's over the limit, and the report says so" {
  tab = open_limited(9)
  expect tab.has_text(css(".because"), "10 species. The limit on species brings the estimate down")
  tab.click("Report")
  expect cells_under(tab, "Estimated total") == ["10", "3", "1", "10"]
  expect cells_under(tab, "95% range") == ["n/a", "2 to 9", "n/a", "n/a"]
  expect notes_on_ranges(tab) == [
    "The limit of 9 species lowered the estimate or its 95% range for Pond, Wood and the whole site. That leaves no range for Pond or the whole site, since both ends would be the same. More species were seen than the limit of 9 allows, so the estimate for Pond and the whole site is the number seen. The limit may be too low, or a record wrong.",
    no_range_on_the_heath,
  ]
}

test "the overview says what the limit did for just the place that's charted" {
  tab = open_limited(10)
  notes = ["Pond", "Wood", "Heath"].map(habitat => {
    tab.click(css(".habitat strong", text: habitat))
    tab.texts(css(".lowered")).join("")
  })

  expect notes == [
    "The limit of 10 species lowered the estimate and its 95% range for Pond. That leaves no range for Pond, since both ends would be the same.",
    "The limit of 10 species lowered the top of the 95% range for Wood.",
    "",
  ]
}

test "the method and the limitations give a limit for just the type that has it" {
  tab = open_both_reports()
  set_up(tab, "Most species possible for Bats=4")
  expect tab.has_text(css(".method"), "The most species possible for Bats was taken to be 4. Any ")
  expect not tab.has_text(css(".method"), "possible for Birds")
  expect tab.texts(css(".survey[aria-label=Bats] li"))[1]
    == "The limit of 4 species lowered the top of the 95% range for Pond and the whole site."
  tab.click("Birds")
  expect not tab.has_text(css(".report"), "limit ")

  // Nothing is lowered here, but the estimate is still above the limit that the method gives.
  set_up(tab, "Most species possible for Birds=1")
  expect notes_on_ranges(tab)[0]
    .starts_with("Birds has seen more species than its limit of 1 allows, ")
}
