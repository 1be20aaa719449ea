// Sites and backups that earlier builds saved, opened in today's page.
import json
import test_tabs { BrowserTab, css, open_tab, role }
import ./rules/helpers { name }
import ./rules/saved_sites {
  pond_before_limits, pond_before_remarks, saved_ruling, site_before_doubts,
  site_before_joined_spellings, wood_before_types,
}
import ./rules/survey { Survey }
import ./steps {
  cells_under, column, effort_rows, figures, limit_in_form, log_visit, open_backup, open_saved,
  open_saved_or_backup, reported_names,
}

with test_tabs

test "a visit that was saved as nil is empty" {
  tab = open_saved_or_backup(site_before_doubts("Nil"))
  expect effort_rows(tab, from: "Visits")[0].starts_with("1 | 1 | 1.00 | 0 | ")
  tab.click(role(:tab, "Visits"))
  expect tab.texts(css(".found .badge")) == ["Nothing found"]
}

// Today some of these name nothing, and others are repeats.
const records = "Wren,3,Otter,possible,Possible otter,Otter?,Stoat/Weasel,Stoat / Weasel"

fn expect_records_as_written(tab: BrowserTab) {
  tab.click(role(:tab, "Visits"))
  expect column(tab, 5) == [records.replace(",", ", ")]
}

test "a visit opens with each record as she wrote it" {
  expect_records_as_written(open_saved_or_backup(site_before_doubts(records)))
}

test "a visit comes back from Undo with each record as she wrote it" {
  tab = open_saved(site_before_doubts(records))
  for step in ["Visits", "Delete Wood, May 1, 2026", "Undo"] { tab.click(step) }
  expect_records_as_written(tab)
}

test "respelling a name leaves a visit that doesn't have it as she wrote it" {
  var site = json.decode<Survey>(site_before_doubts(records))
  site.rename_species(name("Jey"), "Jay")
  expect site.visits[0].found.join(",") == records
}

test "a visit with repeats and blanks, as a backup may have, can still be edited" {
  tab = open_saved_or_backup(site_before_doubts("Wren,,Wren, Jay ,3"))
  tab.click(role(:tab, "Visits"))
  tab.click("Edit Wood, May 1, 2026")
  expect tab.texts(css(".chip")).count(chip => chip.starts_with("Wren")) == 1
  tab.click("Save visit")
  expect column(tab, 5) == ["Wren, Jay"]
}

test "the members that she set or took out follow names that are now read another way" {
  set_time_limit(120s)
  tab = open_saved_or_backup(
    site_before_doubts(
      "Martes martes,Pine marten (scat?),Stoat/Weasel,Mustelid sp.,Mallard,Duck (female?)",
      rulings: [
        saved_ruling("martes martes", "pine marten scat", true),
        saved_ruling("stoat/weasel", "mustelid", true),
        saved_ruling("mallard", "duck female", false),
      ],
    )
  )
  expect figures(tab)[0] == "4"

  // They outlast the next save.
  log_visit(tab, "Wood", "2026-06-01", "")
  tab.reload()
  tab.click("Species")
  expect column(tab, 5).filter(text => text.starts_with("Not counted"))
    == ["Not counted: covered by Stoat/Weasel", "Not counted: covered by Martes martes"]
}

test "a member that was set earlier for a name with a remark is still a member" {
  ruling =
    `{"member": {"key": "mallard", "is_vague": false}, "group": "bird heard", "is_member": true}`
  saved = pond_before_remarks.utf8_lossy()
    .replace("Gull sp. (juvenile)", "Unidentified bird (heard)")
    .replace(`"rulings": []`, `"rulings": [` + ruling + "]")
  phone = open_tab("/", browser: "phone")
  open_backup(phone, saved)
  tab = open_saved(saved)
  expect figures(tab) == ["4", "4", "100%", "5"] and figures(phone) == figures(tab)

  // It outlasts the record that it was made for.
  log_visit(tab, "Pond", "2026-11-10", "Bird sp.")
  tab.click(role(:tab, "Visits"))
  tab.click("Delete Pond, Apr 10, 2026")
  tab.click("Species")
  expect column(tab, 5)[0] == "Not counted: covered by Mallard"
}

test "an older site or its backup keeps a member that was set for either spelling" {
  set_time_limit(120s)
  tab = open_saved_or_backup(site_before_joined_spellings(each("woodpigeon", "wood pigeon")))
  tab.click("Report")
  expect cells_under(tab, "Species seen") == ["1", "1", "1"]
  expect cells_under(tab, "Counts as") == ["Not counted: covered by Woodpigeon", "One species"]
}

test "a site from before survey types opens with the same figures, and no word of types" {
  tab = open_saved_or_backup(wood_before_types)
  expect figures(tab) == ["5", "5", "100%", "7"]
  expect tab.texts(css(".habitat .badge")) == ["Enough"; 2]
  expect tab.has_text(css(".because"), "species may still have been missed")
  tab.click("Report")
  expect tab.texts(css(".diary th")) == ["Date", "Habitat", "Minutes", "Weather", "Notes"]
  expect cells_under(tab, "Date")
    == ["01-10", "04-10", "06-15", "07-10", "08-15", "10-10", "11-10"].map(day => "2026-{day}")
  tab.click("Log a visit")
  expect tab.is_visible("Save visit") and not tab.is_visible("Survey type")
}

test "a site from before remarks, doubts and types keeps its members through a save" {
  set_time_limit(120s)
  saved = site_before_doubts("Wood pigeon,Bird? (heard),Possible otter,Mammal sp.", rulings: [
    saved_ruling("wood pigeon", "bird heard", true),
    saved_ruling("possible otter", "mammal", true),
  ]).replace(`"has_current_rulings": true,`, "")
  tab = open_saved_or_backup(saved)
  expect figures(tab)[0] == "2"
  expect reported_names(tab) == [
    "Bird?: Not counted: covered by Wood pigeon",
    "Mammal sp.: Not counted: covered by Possible otter",
    "Possible otter: One species, not named exactly",
    "Wood pigeon: One species",
  ]

  log_visit(tab, "Wood", "2026-06-01", "Woodpigeon,Otter")
  tab.reload()
  expect figures(tab)[0] == "2"
  expect reported_names(tab) == [
    "Bird?: Not counted: covered by Wood pigeon",
    "Mammal sp.: Not counted: covered by Possible otter",
    "Possible otter: Not counted: covered by Otter",
    "Otter: One species",
    "Wood pigeon: One species",
  ]
  expect tab.texts(css(".appendix td[data-label=Visits]")) == ["1", "1", "1", "1", "2"]
}

test "a site from before limits opens with no limit" {
  tab = open_saved_or_backup(pond_before_limits)
  expect effort_rows(tab, from: "Species seen")
      == ["6 | 3 | 0 | 9 | 6 to 28 | 66% | Still finding species"; 2]
    and limit_in_form(tab) == ""
}
