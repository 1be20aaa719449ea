// Spellings that differ only in a space or a hyphen are one species, even if it's left out.
import test_tabs { BrowserTab, css, role }
import ./rules/helpers { visit_to }
import ./steps { column, figures, log_visit, open_site, stored_site, take_steps }

with test_tabs

test "Woodpigeon and Wood pigeon are one species, and the log keeps each spelling" {
  set_time_limit(120s)
  tab = open_site([visit_to("Wood", "2026-05-01", "Woodpigeon, Oxeye daisy")])
  log_visit(tab, "Wood", "2026-06-01", "Wood pigeon,Ox-eye daisy")
  expect figures(tab) == ["2", "2", "100%", "2"]
  tab.click("Species")
  expect column(tab, 1) == ["Oxeye daisy", "Woodpigeon"] and column(tab, 2) == ["2", "2"]
  tab.click(role(:tab, "Visits"))
  expect column(tab, 5) == ["Wood pigeon, Ox-eye daisy", "Woodpigeon, Oxeye daisy"]
  log_visit(tab, "Wood", "2026-07-01", "Wood pigeon?,Pigeon sp.")
  tab.click("Overview")
  expect figures(tab)[0] == "2"
}

test "two spellings on one visit are both kept, and other numbers are still other species" {
  set_time_limit(120s)
  found = "Cock's-foot, Cocksfoot, Pipistrelle (45 kHz), Pipistrelle (45kHz), Pipistrelle (55 kHz), Carex sp. 1, Carex sp. 2"
  tab = open_site([])
  log_visit(tab, "Wood", "2026-05-01", found)
  expect figures(tab)[0] == "5"
  tab.click(role(:tab, "Visits"))
  expect column(tab, 5) == [found]
}

test "saving a name as it stands keeps its other spellings, and the groups that they give" {
  tab = open_site([visit_to("Wood", "2026-05-01", "Hoverfly, Hover fly, Fly sp.")])
  take_steps(tab, "Species|Edit Hoverfly|Save")
  expect tab.has_text(css(".summary"), "2 names count as 1 species.")
}

fn open_hoverflies() -> BrowserTab {
  open_site([
    visit_to("Wood", "2026-05-01", "Hoverfly, Fly sp."),
    visit_to("Wood", "2026-05-02", "Hover fly"),
  ])
}

test "the group that a spelling gives goes with its visit, and comes back with Undo" {
  tab = open_hoverflies()
  expect figures(tab)[0] == "1"
  take_steps(tab, "Visits|Delete Wood, May 2, 2026|Overview")
  expect figures(tab)[0] == "2"
  tab.click("Undo")
  expect figures(tab)[0] == "1"
}

test "respelling a name rewrites each of its spellings, and loses the groups that they gave" {
  tab = open_hoverflies()
  take_steps(tab, "Species|Edit Hoverfly|Name=Marmalade hoverfly|Save|Overview")
  expect stored_site(tab).visits.map(one => one.found)
    == [["Marmalade hoverfly", "Fly sp."], ["Marmalade hoverfly"]]
  expect figures(tab)[0] == "2"
}
