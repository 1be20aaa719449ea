// Spellings that differ only in a space or a hyphen are one species, even if it's left out.
import json
import test_tabs { css, open_tab, role }
import ./rules/helpers { visit_to }
import ./steps {
  cells_under, column, figures, log_visit, open_backup, open_saved, open_site, take_steps,
}

with test_tabs

test "Woodpigeon and Wood pigeon are one species, and the log keeps each spelling" {
  set_time_limit(120s)
  tab = open_site([visit_to("Wood", "2026-05-01", "Woodpigeon, Oxeye daisy")])
  log_visit(tab, "Wood", "2026-06-01", "Wood pigeon,Ox-eye daisy")
  expect figures(tab) == ["2", "2", "100%", "2"]
  tab.click("Species")
  expect column(tab, 1) == ["Oxeye daisy", "Woodpigeon"] and column(tab, 2) == ["2", "2"]
  tab.click(role(:tab, "Visits"))
  expect column(tab, 5) == ["Wood pigeon, Ox-eye daisy", "Woodpigeon, Oxeye daisy"]
  log_visit(tab, "Wood", "2026-07-01", "Wood pigeon?,Pigeon sp.")
  tab.click("Overview")
  expect figures(tab)[0] == "2"
}

test "two spellings on one visit are both kept, and other numbers are still other species" {
  set_time_limit(120s)
  found = "Cock's-foot, Cocksfoot, Pipistrelle (45 kHz), Pipistrelle (45kHz), Pipistrelle (55 kHz), Carex sp. 1, Carex sp. 2"
  tab = open_site([])
  log_visit(tab, "Wood", "2026-05-01", found)
  expect figures(tab)[0] == "5"
  tab.click(role(:tab, "Visits"))
  expect column(tab, 5) == [found]
}

// The JSON is written out, as the page saved it when those were two names.
fn older_site(member: Str) -> Text {
  visits = [
    visit_to("Wood", "2026-05-01", "Woodpigeon"),
    visit_to("Pond", "2026-05-02", "Wood pigeon,Bird sp."),
  ]
  """
    \{"stet_version": 2, "title": "Test site", "hemisphere": "northern",
    "types": [\{"id": "general", "name": "General"}], "habitats": ["Wood", "Pond"],
    "visits": {json.encode(visits.list())}, "has_current_rulings": true,
    "has_rulings_for_doubts": true, "rulings":
    [\{"member": \{"key": "{member}", "is_vague": false}, "group": "bird", "is_member": true}]}
    """
}

test "an older site or its backup keeps a member that was set for either spelling" {
  set_time_limit(120s)
  (saved, is_backup) = (older_site(each("woodpigeon", "wood pigeon")), each(false, true))
  tab = if is_backup { open_tab("/") } else { open_saved(saved) }
  if is_backup { open_backup(tab, saved) }
  tab.click("Report")
  expect cells_under(tab, "Species seen") == ["1", "1", "1"]
  expect cells_under(tab, "Counts as") == ["Not counted: covered by Woodpigeon", "One species"]
}

test "saving a name as it stands keeps its other spellings, and the groups that they give" {
  tab = open_site([visit_to("Wood", "2026-05-01", "Hoverfly, Hover fly, Fly sp.")])
  take_steps(tab, "Species|Edit Hoverfly|Save")
  expect tab.has_text(css(".summary"), "2 names count as 1 species.")
}
