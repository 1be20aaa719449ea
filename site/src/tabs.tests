// A form that's open in one tab while another tab changes the same site.
import test_tabs { BrowserTab, css, open_tab, role }
import ./rules/helpers { visit_to }
import ./steps { column, enter_species, log_visit, open_site }

with test_tabs

fn open_pond() -> BrowserTab {
  open_site([visit_to("Pond", "2026-05-01", "Wren, Gull sp.")])
}

fn edit_visit(tab: BrowserTab) {
  tab.click(role(:tab, "Visits"))
  tab.click("Edit Pond, May 1, 2026")
}

test "saving a visit keeps a species that another tab added to it meanwhile" {
  set_time_limit(120s)
  (tab, other) = (open_pond(), open_tab("/"))
  for each_tab in [tab, other] { edit_visit(each_tab) }
  enter_species(other, "Otter")
  other.click("Save visit")
  enter_species(tab, "Coot")
  tab.click("Save visit")
  expect column(other, 5) == ["Wren, Gull sp., Coot, Otter"]
}

test "saving a group keeps a member that another tab logged meanwhile" {
  set_time_limit(120s)
  (tab, other) = (open_pond(), open_tab("/"))
  for step in ["Species", "Edit Gull sp."] { tab.click(step) }
  log_visit(other, "Pond", "2026-06-01", "Herring gull")
  tab.click("Save")
  expect column(tab, 5)[0] == "Not counted: covered by Herring gull"
}
