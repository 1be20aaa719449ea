// Steps that the page tests share.
import json
import test_tabs { BrowserTab, css, in_row, open_tab, role }
import ./rules/helpers { birds_and_bats, survey_of }
import ./rules/survey { Plan, Survey }
import ./rules/visit { Visit }

// Opens the page on a site called "Test site" that has these visits. The day is 1 March 2027.
pub fn open_site(visits: [Visit], plan: Plan = Plan { title: "Test site" }) -> BrowserTab {
  open_saved(json.encode(survey_of(visits, plan: plan)))
}

pub fn open_birds_and_bats(visits: [Visit]) -> BrowserTab {
  open_saved(json.encode(birds_and_bats(visits)))
}

pub fn stored_site(tab: BrowserTab) -> Survey {
  json.try_decode<Survey>(tab.stored_file("sites/test")?.text() else "") else panic("it was stored")
}

// Takes steps that have a "|" between them. "Label=text" types in a field, and any other is a
// click.
pub fn take_steps(tab: BrowserTab, steps: Str) {
  for step in steps.split('|') {
    (target, text) = step.cut('=')
    if text is some(typed) { tab.type(target, typed) } else { tab.click(target) }
  }
}

// Takes these steps in the site's form, and presses Save.
pub fn set_up(tab: BrowserTab, steps: Str) {
  take_steps(tab, "Sites|Habitats and surveys|{steps}|Save site")
}

// Opens the page on a site that's stored as this JSON.
pub fn open_saved(contents: [u8]) -> BrowserTab {
  tab = open_tab("/")
  tab.store_file("sites/test", contents)
  tab.store(:local, "last-open-site", "test")
  tab.reload()
  tab
}

pub fn open_backup(tab: BrowserTab, contents: [u8]) {
  tab.click("Sites")
  tab.click("Backups")
  tab.add_file("site.json", "application/json", contents)
  tab.drop_files(css(".drop-zone"), ["site.json"])
}

// Enters names in the visit form, which have a comma between them.
pub fn enter_species(tab: BrowserTab, found: Str) {
  for name in found.split(',') {
    tab.type("Species found", name)
    tab.press_in("Species found", "enter")
  }
}

pub fn log_visit(tab: BrowserTab, habitat: Str, date: Str, found: Str) {
  tab.click("Log a visit")
  tab.type("Habitat", habitat)
  tab.type("Date", date)
  if not found.is_empty() { enter_species(tab, found) }
  tab.click("Save visit")
}

// In the log, ticks the visits whose rows have these texts, and moves them to a survey type.
pub fn move_visits(tab: BrowserTab, rows: [Str], to: Str) {
  for row in rows { tab.click(in_row(row, css("input"))) }
  tab.click(css(".move"))
  tab.click(role(:menuitem, to))
}

// The cells in the column that has this heading.
pub fn cells_under(tab: BrowserTab, heading: Str) -> List<Text> {
  tab.texts(css("td[data-label='{heading}']"))
}

// The cells in one column of a table, counting from 1.
pub fn column(tab: BrowserTab, number: Int) -> List<Text> {
  tab.texts(css("tbody td:nth-child({number})"))
}

pub fn figures(tab: BrowserTab) -> List<Text> { tab.texts(css(".figure")) }

// The report's cells for the first habitat, from its visits onward.
pub fn first_row(tab: BrowserTab) -> Text {
  tab.click("Report")
  tab.texts(css(".effort tbody tr:nth-of-type(1) td"))[2..].join(" | ")
}
