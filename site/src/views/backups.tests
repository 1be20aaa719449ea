import test_tabs { BrowserTab, css, open_tab }
import ../rules/helpers { visit_to }
import ../rules/survey { Plan, Survey }
import ../steps {
  cells_under, effort_rows, limit_in_form, log_visit, open_backup, open_limited_pond, open_site,
  open_split_site, outings, set_up, take_steps,
}

with test_tabs

test "a downloaded site opens in another browser" {
  tab = open_site([visit_to("Wood", "2026-04-01", "Wren, Jay"), visit_to("Wood", "2026-04-02", "")])
  tab.click("Sites")
  tab.click("Backups")
  tab.click("Download this site")
  file = tab.downloads()[0]
  expect file.name == "Test site 2027-03-01.json"

  phone = open_tab("/", browser: "phone")
  open_backup(phone, file.body)
  expect phone.is_visible("Test site is restored.")
  expect phone.texts(css(".figure")) == ["2", "3", "66%", "2"]
}

test "a file that isn't a backup changes nothing" {
  tab = open_tab("/")
  open_backup(tab, "Wren, Jay")
  expect tab.is_visible("site.json isn't a backup that can be read.")
  expect tab.texts(css(".figure"))[0] == "83"
}

test "a saved site that can't be read is reported, and left as it is" {
  tab = open_site([])
  tab.store_file("sites/test", "damaged".bytes)
  tab.reload()
  expect tab.is_visible("1 saved site couldn't be read. Nothing has been erased.")
  log_visit(tab, "Reedbed", "2027-01-05", "")
  expect tab.stored_file("sites/test")?.text() == "damaged"
}

test "she's told when a visit couldn't be stored" {
  tab = open_site([])
  tab.set_storage_full(true)
  log_visit(tab, "Wood", "2027-01-05", "")
  expect tab.screen().contains("couldn't be saved")
}

test "each of several backups is restored" {
  tab = open_tab("/")
  for step in ["Sites", "Backups"] { tab.click(step) }
  for title in ["Quarry", "Weir"] {
    tab.add_file("{title}.json", "application/json", backup.write(Survey(Plan { title })).bytes)
  }

  tab.drop_files(css(".drop-zone"), ["Quarry.json", "Weir.json"])
  tab.click("Sites")
  expect tab.texts(css("[role=menuitemradio]")) == ["Quarry", "Weir", "Alder Mill Fen (example)"]
}

fn open_damaged_example(damaged: [u8]) -> BrowserTab {
  tab = open_tab("/")
  tab.store_file("sites/example", damaged)
  tab.reload()
  tab
}

test "a visit to the example is saved, and a copy of it that can't be read is kept" {
  tab = open_damaged_example("damaged")
  log_visit(tab, "Reedbed", "2027-01-05", "")
  tab.reload()
  expect tab.stored_file("sites/example")?.text() == "damaged"
  expect tab.is_visible("1 saved site couldn't be read. Nothing has been erased.")
  expect tab.texts(css(".figure")).last() == "33" and tab.is_visible("Start your own")
  tab.click("Sites")
  expect tab.texts(css("[role=menuitemradio]")) == ["Alder Mill Fen (example)"]
}

test "nothing that she does to the example erases a copy of it that can't be read" {
  set_time_limit(240s)
  steps = each(
    "Sites|Reset the example|Reset",
    "Sites|Habitats and surveys|Winter|Save site|Sites|Reset the example|Reset",
    "Visits|Delete Reedbed, Dec 12, 2026|Undo",
    "Visits|Edit Reedbed, Dec 12, 2026|Save visit",
    "Species|Edit Azure damselfly|Save",
  )
  damaged = each(List.filled(2, u8(0xff)), List<u8>())
  tab = open_damaged_example(damaged)
  for step in steps.split('|') { tab.click(step) }
  tab.reload()
  expect tab.stored_file("sites/example")?.body == damaged
}

test "a second copy of the example that can't be read is kept too" {
  tab = open_damaged_example("damaged")
  log_visit(tab, "Reedbed", "2027-01-05", "")
  expect tab.stored_file("sites/example-2") is not none
  tab.store_file("sites/example-2", "also damaged".bytes)
  tab.reload()
  log_visit(tab, "Reedbed", "2027-01-06", "")
  expect tab.texts(css(".figure")).last() == "33"
  expect tab.stored_file("sites/example-2")?.text() == "also damaged"
}

test "a backup keeps the types in order, with their plans and their visits" {
  set_time_limit(120s)
  tab = open_split_site()
  set_up(
    tab,
    "Add a survey type|Survey type 3=Plants|Spring for Plants|Autumn for Plants|Winter for Plants|Target for Plants=80",
  )
  take_steps(tab, "Sites|Backups|Download this site")
  other = open_tab("/", browser: "phone")
  open_backup(other, tab.downloads()[0].body)
  expect outings(other)[0] == "Plants in Wood in summer"
  other.click("Report")
  expect other.texts(css(".effort td[data-label=Visits]")) == ["5", "5", "2", "2", "0", "0", "7"]
  expect other.has_text(
    css(".method"),
    "Birds had a target of 90%, and was planned for spring, summer, autumn and winter. The survey for Bats had a target of 90%, and was planned for summer and autumn. The survey for Plants had a target of 80%, and was planned for summer.",
  )
  take_steps(other, "Bats|Download Table of visits as CSV")
  expect cells_under(other, "Name") == ["Noctule", "Serotine"]
  expect cells_under(other, "Date") == ["2026-06-15", "2026-08-15"]
  expect other.downloads()[0].text().lines()[1..].map(line => Text(line))
    == ["06", "08"].map(month => "2026-{month}-15,Bats,Wood,60,\"Sunny, calm\",")
}

test "a backup keeps the limit" {
  tab = open_limited_pond()
  take_steps(tab, "Sites|Backups|Download this site")
  other = open_tab("/", browser: "phone")
  open_backup(other, tab.downloads()[0].body)
  expect effort_rows(other, from: "Species seen")
      == ["6 | 3 | 0 | 7 | 6 to 7 | 85% | Still finding species"; 2]
    and limit_in_form(other) == "7"
}
