// Steps that the page tests share.
import json
import test_tabs { BrowserTab, css, in_row, open_tab, role }
import ./rules/helpers { birds_and_bats, survey_of, visit_to }
import ./rules/saved_sites { pond_before_limits, wood_before_types }
import ./rules/survey { Plan, Survey }
import ./rules/visit { Visit }

// Opens the page on a site called "Test site" that has these visits. The day is 1 March 2027.
pub fn open_site(visits: [Visit], plan: Plan = Plan { title: "Test site" }) -> BrowserTab {
  open_saved(json.encode(survey_of(visits, plan: plan)))
}

pub fn open_one_visit(found: Str) -> BrowserTab {
  open_site([visit_to("Wood", "2026-05-01", found)])
}

pub fn open_birds_and_bats(visits: [Visit]) -> BrowserTab {
  open_saved(json.encode(birds_and_bats(visits)))
}

pub fn stored_site(tab: BrowserTab) -> Survey {
  json.try_decode<Survey>(tab.stored_file("sites/test")?.text() else "") else panic("it was stored")
}

// Takes steps that have a "|" between them. "Label=text" types in a field, and any other is a
// click.
pub fn take_steps(tab: BrowserTab, steps: Str) {
  for step in steps.split('|') {
    (target, text) = step.cut('=')
    if text is some(typed) { tab.type(target, typed) } else { tab.click(target) }
  }
}

// Takes these steps in the site's form, and presses Save.
pub fn set_up(tab: BrowserTab, steps: Str) {
  take_steps(tab, "Sites|Habitats and surveys|{steps}|Save site")
}

// Opens the page on a site that's stored as this JSON.
pub fn open_saved(contents: [u8]) -> BrowserTab {
  tab = open_tab("/")
  tab.store_file("sites/test", contents)
  tab.store(:local, "last-open-site", "test")
  tab.reload()
  tab
}

// Six amphibians have been seen, of a possible seven.
pub fn open_limited_pond() -> BrowserTab {
  tab = open_saved(pond_before_limits)
  set_up(tab, "Most species possible=7")
  tab
}

// The wood has five visits for Birds and two for Bats. This ends on the overview of all surveys.
pub fn open_split_site() -> BrowserTab {
  tab = open_saved(wood_before_types)
  set_up(
    tab,
    "Survey type 1=Birds|Add a survey type|Survey type 2=Bats|Spring for Bats|Winter for Bats",
  )
  tab.click("Visits")
  move_visits(tab, ["Jun 15, 2026", "Aug 15, 2026"], "Bats")
  tab.click("Overview")
  tab
}

pub fn open_backup(tab: BrowserTab, contents: [u8]) {
  tab.click("Sites")
  tab.click("Backups")
  tab.add_file("site.json", "application/json", contents)
  tab.drop_files(css(".drop-zone"), ["site.json"])
}

// The test runs twice, with this JSON in the browser's storage and then as a backup.
pub fn open_saved_or_backup(contents: [u8]) -> BrowserTab {
  if each(true, false) { return open_saved(contents) }
  tab = open_tab("/")
  open_backup(tab, contents)
  expect tab.is_visible("Test site is restored.")
  tab
}

// Opens the form for a new visit. Its date and its survey type are left alone unless they're given.
pub fn start_visit(tab: BrowserTab, habitat: Str, date: Str? = none, survey: Str? = none) {
  tab.click("Log a visit")
  if survey is some(name) { tab.type("Survey type", name) }
  tab.type("Habitat", habitat)
  if date is some(day) { tab.type("Date", day) }
}

// Enters names in the visit form, which have a comma between them.
pub fn enter_species(tab: BrowserTab, found: Str) {
  for name in found.split(',') {
    tab.type("Species found", name)
    tab.press_in("Species found", "enter")
  }
}

pub fn log_visit(tab: BrowserTab, habitat: Str, date: Str, found: Str, survey: Str? = none) {
  start_visit(tab, habitat, date: date, survey: survey)
  if not found.is_empty() { enter_species(tab, found) }
  tab.click("Save visit")
}

// Saves the visit form, and gives the records that are stored for the visit on its date.
pub fn saved_records(tab: BrowserTab) -> List<Text> {
  date = tab.value("Date")
  tab.click("Save visit")
  stored_site(tab).visits.first_where(one => "{one.date}" == date)?.found else panic("it was saved")
}

// In the log, ticks the visits whose rows have these texts, and moves them to a survey type.
pub fn move_visits(tab: BrowserTab, rows: [Str], to: Str) {
  for row in rows { tab.click(in_row(row, css("input"))) }
  tab.click(css(".move"))
  tab.click(role(:menuitem, to))
}

// The cells in the column that has this heading.
pub fn cells_under(tab: BrowserTab, heading: Str) -> List<Text> {
  tab.texts(css("td[data-label='{heading}']"))
}

// The cells in one column of a table, counting from 1.
pub fn column(tab: BrowserTab, number: Int) -> List<Text> {
  tab.texts(css("tbody td:nth-child({number})"))
}

pub fn figures(tab: BrowserTab) -> List<Text> { tab.texts(css(".figure")) }

// The places that the overview says to visit, in order.
pub fn outings(tab: BrowserTab) -> List<Text> { tab.texts(css(".next :is(h2, dd)")) }

pub fn limitations_on_limit(tab: BrowserTab) -> List<Text> {
  tab.texts(css(".halves li")).filter(note => note.contains("limit"))
}

pub fn limit_in_form(tab: BrowserTab, whose: Str = "") -> Text {
  take_steps(tab, "Sites|Habitats and surveys")
  tab.value("Most species possible{whose}")
}

// Why the form that's open was refused.
pub fn alerts(tab: BrowserTab) -> List<Text> { tab.texts(css("form [role=alert]")) }

// Goes to the report, and gives each row of its effort table with a "|" between the cells. They
// start at the column that's headed `from`, and leave out the one that's headed `without`.
pub fn effort_rows(tab: BrowserTab, from: Str? = none, without: Str? = none) -> List<Text> {
  tab.click("Report")
  headings = tab.texts(css(".effort th"))
  first = headings.find(from else headings[0]) else panic("it has that column")
  wanted = List.filled_by(headings.size, i => i)[first..].filter(i => headings[i] != without)
  tab.texts(css(".effort tbody td"))
    .chunks(headings.size)
    .map(cells => wanted.map(i => cells[i]).join(" | "))
}

// Goes to the report, and gives each name in its list of species, and how that counts.
pub fn reported_names(tab: BrowserTab) -> List<Text> {
  tab.click("Report")
  tab.texts(css(".appendix tbody td")).chunks(4).map(row => "{row[0]}: {row[3]}")
}

// The pond has had five visits, which all found the same four species.
pub fn expect_four_species_in_pond(tab: BrowserTab, names: [Text]) {
  expect tab.texts(css(".answer h1")) == ["Yes, that's enough."]
  expect figures(tab) == ["4", "4", "100%", "5"]
  expect effort_rows(tab, from: "Visits")[0] == "5 | 0 | 5.00 | 4 | 0 | 0 | 4 | n/a | 100% | Enough"
  expect reported_names(tab) == names
}
