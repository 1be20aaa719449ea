import test_tabs { BrowserTab, css, open_tab }
import ../rules/helpers { visit_to }
import ../steps { open_site }

with test_tabs

// Four species are seen, all of them once but the wren, so five are estimated. The chart is seven
// species high, and six visits or six hours wide.
fn open_wood() -> BrowserTab {
  open_site([
    visit_to("Wood", "2026-06-01", "Wren, Herring gull, Jay, Robin", minutes: 90),
    visit_to("Wood", "2026-04-01", "Wren, Gull sp.", minutes: 60),
    visit_to("Wood", "2026-05-01", "", minutes: 30),
  ])
}

test "the chart draws the count after each visit, by visits or by hours" {
  tab = open_wood()
  expect tab.attribute(css(".chart .count"), "points") == "0,100 16.67,71.43 33.33,71.43 50,42.86"
  expect tab.attribute(css(".ceiling"), "y1") == "28.57%"
  expect tab.texts(css(".species-tick")) == ["0", "2", "4", "6"]
  expect (tab.count(css(".visit")), tab.count(css(".visit.gained"))) == (3, 2)
  tab.click("By hours")
  expect tab.attribute(css(".chart .count"), "points") == "0,100 16.67,71.43 25,71.43 50,42.86"
}

test "stepping back through the visits tells what each one added" {
  tab = open_wood()
  expect tab.is_disabled("Later visit")
  expect tab.texts(css(".story p > *")) == [
    "Visit 3 · Jun 1, 2026 · Wood · 4 species so far",
    "New: Herring gull, Jay, Robin (a vague record no longer counts)",
  ]
  tab.click("Earlier visit")
  expect tab.is_visible("Nothing was found. The 30 min still counts as effort.")
  tab.click("Earlier visit")
  expect tab.is_visible("New: Wren, Gull sp.") and tab.is_disabled("Earlier visit")
}

test "pointing at the chart picks the nearest visit" {
  tab = open_wood()
  tab.point_at(css(".chart"), 5, 20)
  expect tab.texts(css(".story strong")) == ["Visit 1 · Apr 1, 2026 · Wood · 2 species so far"]
}

test "the band covers the likely range, as far as the top of the chart" {
  // The range is 24 to 28, on a chart that's 28 high.
  tab = open_tab("/")
  tab.click(css(".habitat strong", text: "Wet woodland"))
  expect tab.attribute(css(".range"), "y") == "0%"
  expect (tab.attribute(css(".range"), "height") else "").starts_with("14.28")
}

test "the forecast carries on from the last visit, and halves what's left each time" {
  expect open_wood().attribute(css(".chart .forecast"), "points")
    == "50,42.86 66.67,35.71 83.33,32.14 100,30.36"
}

test "the axes and the chart's description give the scale" {
  tab = open_wood()
  expect tab.attribute(css(".chart"), "aria-label")
    == "The count has reached 4 species after 3 visits."
  expect tab.attribute(css(".effort-tick", text: "3"), "x") == "50%"
  expect (tab.attribute(css(".species-tick", text: "2"), "y") else "").starts_with("71.42")
  for (axis, caption) in [("By hours", "Hours in the field"), ("By visits", "Visits")] {
    tab.click(axis)
    expect tab.texts(css(".segmented [aria-pressed=true]")) == [axis]
    expect tab.texts(css("figcaption strong")) == [caption]
  }
}

test "the marked dot is that of the visit whose story is told" {
  tab = open_wood()
  for (step, number, x) in [
    ("Earlier visit", 2, "33.33%"),
    ("Earlier visit", 1, "16.67%"),
    ("Later visit", 2, "33.33%"),
    ("Later visit", 3, "50%"),
  ] {
    tab.click(step)
    expect tab.texts(css(".story strong"))[0].starts_with("Visit {number} ")
    expect tab.attribute(css(".visit.marked"), "cx") == x
  }
}

test "another habitat's curve opens at its own latest visit" {
  tab = open_site([
    visit_to("Wood", "2026-04-01", "Wren"),
    visit_to("Wood", "2026-05-01", "Wren"),
  ])
  tab.click("Earlier visit")
  tab.click(css(".habitat strong", text: "Wood"))
  expect tab.texts(css(".story p > *"))
    == ["Visit 2 · May 1, 2026 · Wood · 1 species so far", "Nothing new turned up."]
}
