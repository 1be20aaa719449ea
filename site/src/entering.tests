// A visit is saved with just the records that she entered or chose, each whole.
import test_tabs { BrowserTab, css, role }
import ./rules/helpers { visit_to }
import ./steps { figures, open_site, stored_site, take_steps }

with test_tabs

const field = "Species found"

fn open_wood() -> BrowserTab {
  open_site([
    visit_to("Wood", "2026-01-10", "Wren, Robin, Jay"),
    visit_to("Wood", "2026-04-10", "Wren, Robin, Treecreeper"),
    visit_to("Wood", "2026-07-10", "Wren, Robin"),
    visit_to("Wood", "2026-10-10", "Wren, Robin"),
  ])
}

fn start_visit(tab: BrowserTab, habitat: Str = "Wood") {
  take_steps(tab, "Log a visit|Habitat={habitat}|Date=2026-11-01")
}

// Saves the form, and gives the records of the visit on this date.
fn saved(tab: BrowserTab, date: Str = "2026-11-01") -> List<Text> {
  tab.click("Save visit")
  stored_site(tab).visits.first_where(one => "{one.date}" == date)?.found else panic("it was saved")
}

fn click_record(tab: BrowserTab, record: Str) { tab.click(css(".chip", showing: record)) }

fn arrow_to(tab: BrowserTab, offered: Str) {
  for _ in 0..10 {
    tab.press("down")
    if tab.texts(css("[role=option][aria-selected=true]")) == [offered] { return }
  }

  panic("it's offered")
}

test "Enter after a list that's typed or pasted adds no other species" {
  set_time_limit(120s)
  tab = open_wood()
  start_visit(tab)
  tab.click(field)
  if each(true, false) { tab.type(field, "Wren, Robin,") } else { tab.paste(field, "Wren, Robin") }
  tab.press("enter")
  expect saved(tab) == ["Wren", "Robin"]
  expect figures(tab) == ["4", "5", "80%", "5"] and tab.texts(css(".answer h1")) == ["Not yet."]
}

test "Enter in the empty field adds a name only if she has just moved to it with the arrows" {
  set_time_limit(120s)
  tab = open_wood()
  start_visit(tab)
  tab.click(field)
  way = each("nothing", "hover", "arrows", "arrows and Escape", "click")
  if way == "hover" { tab.hover(role(:option, "Jay")) }
  if way.starts_with("arrows") { arrow_to(tab, "Jay") }
  if way.ends_with("Escape") { tab.press("escape") }
  if way == "click" { tab.click(role(:option, "Jay")) }
  for _ in 0..2 { tab.press("enter") }
  expect saved(tab).join(",") == if way is "arrows" | "click" { "Jay" } else { "" }
}

test "clearing a record's text and pressing Enter puts nothing in its place" {
  set_time_limit(120s)
  tab = open_wood()
  take_steps(tab, "Visits|Edit Wood, Jul 10, 2026")
  click_record(tab, "Wren")
  for _ in "Wren".chars { tab.press("backspace") }
  tab.press("enter")
  expect saved(tab, date: "2026-07-10") == ["Robin"]
}
