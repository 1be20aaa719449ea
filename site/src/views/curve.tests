import test_tabs { BrowserTab, css, open_tab }
import ../steps { open_site }
import ../rules/helpers { visit_to }

with test_tabs

// Four species are seen, all of them once but the wren, so five are estimated. The chart is seven
// species high, and six visits or six hours wide.
fn open_wood() -> BrowserTab {
  open_site([
    visit_to("Wood", "2026-06-01", "Wren, Herring gull, Jay, Robin", minutes: 90),
    visit_to("Wood", "2026-04-01", "Wren, Gull sp.", minutes: 60),
    visit_to("Wood", "2026-05-01", "", minutes: 30),
  ])
}

test "the chart draws the count after each visit, by visits or by hours" {
  tab = open_wood()
  expect tab.attribute(css(".chart .count"), "points") == "0,100 16.67,71.43 33.33,71.43 50,42.86"
  expect tab.attribute(css(".ceiling"), "y1") == "28.57%"
  expect tab.texts(css(".species-tick")) == ["0", "2", "4", "6"]
  expect (tab.count(css(".visit")), tab.count(css(".visit.gained"))) == (3, 2)
  tab.click("By hours")
  expect tab.attribute(css(".chart .count"), "points") == "0,100 16.67,71.43 25,71.43 50,42.86"
}

test "stepping back through the visits tells what each one added" {
  tab = open_wood()
  expect tab.is_disabled("Later visit")
  expect tab.texts(css(".story p > *")) == [
    "Visit 3 · Jun 1, 2026 · Wood · 4 species so far",
    "New: Herring gull, Jay, Robin (a vague record no longer counts)",
  ]
  tab.click("Earlier visit")
  expect tab.is_visible("Nothing was found. The 30 min still counts as effort.")
  tab.click("Earlier visit")
  expect tab.is_visible("New: Wren, Gull sp.") and tab.is_disabled("Earlier visit")
}

test "pointing at the chart picks the nearest visit" {
  tab = open_wood()
  tab.point_at(css(".chart"), 5, 20)
  expect tab.texts(css(".story strong")) == ["Visit 1 · Apr 1, 2026 · Wood · 2 species so far"]
}

test "the band covers the likely range, as far as the top of the chart" {
  // The range is 24 to 28, on a chart that's 28 high.
  tab = open_tab("/")
  tab.click(css(".habitat strong", text: "Wet woodland"))
  expect tab.attribute(css(".range"), "y") == "0%"
  expect (tab.attribute(css(".range"), "height") else "").starts_with("14.28")
}
