// A form that's open in one tab while another tab changes the same site.
import test_tabs { BrowserTab, css, open_tab, role }
import ./rules/helpers { visit_to }
import ./steps { column, enter_species, log_visit, open_site }

with test_tabs

fn open_pond() -> BrowserTab {
  open_site([visit_to("Pond", "2026-05-01", "Wren, Gull sp.")])
}

fn edit_visit(tab: BrowserTab) {
  tab.click(role(:tab, "Visits"))
  tab.click("Edit Pond, May 1, 2026")
}

test "saving a visit keeps a species that another tab added to it meanwhile" {
  set_time_limit(120s)
  (tab, other) = (open_pond(), open_tab("/"))
  for each_tab in [tab, other] { edit_visit(each_tab) }
  enter_species(other, "Otter")
  other.click("Save visit")
  enter_species(tab, "Coot")
  tab.click("Save visit")
  expect column(other, 5) == ["Wren, Gull sp., Coot, Otter"]
}

test "saving a group keeps a member that another tab logged meanwhile" {
  set_time_limit(120s)
  (tab, other) = (open_pond(), open_tab("/"))
  for step in ["Species", "Edit Gull sp."] { tab.click(step) }
  log_visit(other, "Pond", "2026-06-01", "Herring gull")
  tab.click("Save")
  expect column(tab, 5)[0] == "Not counted: covered by Herring gull"
}

table Form | opened_by: Str                  | saved_by: Str {
  visit    | "Visits|Edit Pond, May 1, 2026" | "Save visit"
  group    | "Species|Edit Gull sp."         | "Save"
  site     | "Sites|Habitats and surveys"    | "Save site"
}

// Changes every field of the visit, the group's members, and every field of the site.
fn change_everything(tab: BrowserTab) {
  edit_visit(tab)
  for (field, text) in [
    ("Date", "2026-05-02"),
    ("Minutes spent", "5"),
    ("Sky", "Fog"),
    ("Wind", "Windy"),
    ("Temperature, °C", "4"),
    ("Notes", "Icy"),
  ] {
    tab.type(field, text)
  }

  tab.click(css(".chip:first-child .chip-remove"))
  enter_species(tab, "Herring gull")
  for step in ["Save visit", "Sites", "Habitats and surveys", "Winter"] { tab.click(step) }
  for (field, text) in [
    ("Site name", "Cape"),
    ("Habitat 1", "Lake"),
    ("Target", "99"),
    ("Hemisphere", "Southern hemisphere: spring is September to November"),
  ] {
    tab.type(field, text)
  }

  tab.click("Save site")
}

test "a form that's saved untouched undoes nothing that another tab did" {
  set_time_limit(180s)
  form = each(Form.visit, Form.group, Form.site)
  (tab, other) = (open_pond(), open_tab("/"))
  for step in form.opened_by.split('|') { tab.click(step) }
  change_everything(other)
  changed = other.stored_file("sites/test")?.text() else panic("it was stored")
  tab.click(form.saved_by)
  expect not tab.is_visible(form.saved_by) and tab.stored_file("sites/test")?.text() == changed
}
