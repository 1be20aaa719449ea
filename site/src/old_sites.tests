// Sites and backups that were saved before doubts, slashes and "nil" were read as they are today.
import json
import test_tabs { BrowserTab, css, role }
import ./rules/groups { Ruling }
import ./rules/helpers { name, visit_to }
import ./rules/names { Name }
import ./rules/survey { Survey }
import ./steps { column, effort_rows, figures, log_visit, open_saved, open_saved_or_backup }

with test_tabs

// The JSON is written out here, so that today's rules have no say in what was saved.
fn saved_site(found: Str, rulings: List<Ruling> = []) -> Text {
  """
    \{"plan": \{"title": "Test site"}, "habitats": ["Wood"], "has_current_rulings": true,
    "visits": [{json.encode(visit_to("Wood", "2026-05-01", found))}],
    "rulings": {json.encode(rulings)}}
    """
}

test "a visit that was saved as nil is empty" {
  tab = open_saved_or_backup(saved_site("Nil"))
  expect effort_rows(tab, from: "Visits")[0].starts_with("1 | 1 | 1.00 | 0 | ")
  tab.click(role(:tab, "Visits"))
  expect tab.texts(css(".found .badge")) == ["Nothing found"]
}

// Today some of these name nothing, and others are repeats.
const records = "Wren,3,Otter,possible,Possible otter,Otter?,Stoat/Weasel,Stoat / Weasel"

fn expect_records_as_written(tab: BrowserTab) {
  tab.click(role(:tab, "Visits"))
  expect column(tab, 5) == [records.replace(",", ", ")]
}

test "a visit opens with each record as she wrote it" {
  expect_records_as_written(open_saved_or_backup(saved_site(records)))
}

test "a visit comes back from Undo with each record as she wrote it" {
  tab = open_saved(saved_site(records))
  for step in ["Visits", "Delete Wood, May 1, 2026", "Undo"] { tab.click(step) }
  expect_records_as_written(tab)
}

test "respelling a name leaves a visit that doesn't have it as she wrote it" {
  var site = json.decode<Survey>(saved_site(records))
  site.rename_species(name("Jey"), "Jay")
  expect site.visits[0].found.join(",") == records
}

test "a visit with repeats and blanks, as a backup may have, can still be edited" {
  tab = open_saved_or_backup(saved_site("Wren,,Wren, Jay ,3"))
  tab.click(role(:tab, "Visits"))
  tab.click("Edit Wood, May 1, 2026")
  expect tab.texts(css(".chip")).count(chip => chip.starts_with("Wren")) == 1
  tab.click("Save visit")
  expect column(tab, 5) == ["Wren, Jay"]
}

fn saved_ruling(member: Str, group: Str, is_member: Bool) -> Ruling {
  Ruling { member: Name { key: member, is_vague: false }, group, is_member }
}

test "the members that she set or took out follow names that are now read another way" {
  set_time_limit(120s)
  tab = open_saved_or_backup(
    saved_site(
      "Martes martes,Pine marten (scat?),Stoat/Weasel,Mustelid sp.,Mallard,Duck (female?)",
      rulings: [
        saved_ruling("martes martes", "pine marten scat", true),
        saved_ruling("stoat/weasel", "mustelid", true),
        saved_ruling("mallard", "duck female", false),
      ],
    )
  )
  expect figures(tab)[0] == "4"

  // They outlast the next save.
  log_visit(tab, "Wood", "2026-06-01", "")
  tab.reload()
  tab.click("Species")
  expect column(tab, 5).filter(text => text.starts_with("Not counted"))
    == ["Not counted: covered by Stoat/Weasel", "Not counted: covered by Martes martes"]
}
