// Steps that the page tests share.
import json
import test_tabs { BrowserTab, css, open_tab }
import ./rules/helpers { survey_of }
import ./rules/survey { Plan }
import ./rules/visit { Visit }

// Opens the page on a site called "Test site" that has these visits. The day is 1 March 2027.
pub fn open_site(visits: [Visit], plan: Plan = Plan { title: "Test site" }) -> BrowserTab {
  open_saved(json.encode(survey_of(visits, plan: plan)))
}

// Opens the page on a site that's stored as this JSON.
pub fn open_saved(contents: [u8]) -> BrowserTab {
  tab = open_tab("/")
  tab.store_file("sites/test", contents)
  tab.store(:local, "last-open-site", "test")
  tab.reload()
  tab
}

pub fn open_backup(tab: BrowserTab, contents: [u8]) {
  tab.click("Sites")
  tab.click("Backups")
  tab.add_file("site.json", "application/json", contents)
  tab.drop_files(css(".drop-zone"), ["site.json"])
}

// Enters names in the visit form, which have a comma between them.
pub fn enter_species(tab: BrowserTab, found: Str) {
  for name in found.split(',') {
    tab.type("Species found", name)
    tab.press_in("Species found", "enter")
  }
}

pub fn log_visit(tab: BrowserTab, habitat: Str, date: Str, found: Str) {
  tab.click("Log a visit")
  tab.type("Habitat", habitat)
  tab.type("Date", date)
  if not found.is_empty() { enter_species(tab, found) }
  tab.click("Save visit")
}

// The cells in one column of a table, counting from 1.
pub fn column(tab: BrowserTab, number: Int) -> List<Text> {
  tab.texts(css("tbody td:nth-child({number})"))
}

pub fn figures(tab: BrowserTab) -> List<Text> { tab.texts(css(".figure")) }

// The report's cells for the first habitat, from its visits onward.
pub fn first_row(tab: BrowserTab) -> Text {
  tab.click("Report")
  tab.texts(css(".effort tbody tr:nth-of-type(1) td"))[2..].join(" | ")
}
