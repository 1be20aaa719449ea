// The example's figures in these tests were worked out from example.json by a separate program.
import test_tabs { css, open_tab }
import ../rules/helpers { visit_to, year_in }
import ../rules/survey { Plan }
import ../steps { log_visit, open_site }

with test_tabs

test "the first screen answers the question for the example" {
  tab = open_tab("/")
  expect tab.texts(css("h1")) == ["Not yet."]
  expect tab.texts(css(".figure")) == ["83", "95", "87%", "32"]
  expect tab.texts(css(".figures .note")) == ["likely 86–115", "target 90%", "45 h 15 min"]

  // The target is 2.5 more species, and each visit finds 22/406 of the 12 that are left.
  expect tab.texts(css(".because")) == [
    "32 visits recorded 83 species. The estimate is that about 12 more could be found. About 5 more visits should reach the 90% target. 3 of the 4 habitats need more work.",
  ]
}

test "each habitat's card has its own figures and verdict" {
  tab = open_tab("/")
  expect tab.texts(css(".habitat strong"))
    == ["Whole site", "Wet woodland", "Hay meadow", "Reedbed", "Mill pond"]
  expect tab.texts(css(".habitat .percent")) == ["87%", "96%", "96%", "82%", "73%"]
  expect tab.texts(css(".habitat .badge")) == [
    "Still finding species",
    "Enough",
    "Season missing",
    "Still finding species",
    "Too early to say",
  ]
  expect tab.texts(css(".habitat .totals"))[3] == "23 species in 8 visits"
}

test "a card says what the latest visits added" {
  tab = open_site(year_in("Wood", ["A, B, C, D", "E", "A, F, G", "", "H"]))
  expect tab.texts(css(".pace")) == ["3 added by the last 3"; 2]
}

test "choosing a habitat charts it, and shows what its estimate rests on" {
  tab = open_tab("/")
  tab.click(css(".habitat strong", text: "Reedbed"))
  expect tab.is_visible("Reedbed: species found so far") and tab.count(css(".chart .visit")) == 8
  expect tab.texts(css(".ceiling-label")) == ["Estimated total 28, likely 24–45"]
  expect tab.texts(css("[aria-label='Undiscovered species'] li")) == [
    "6 seen on three or more visits",
    "7 seen on two visits",
    "10 seen on one visit",
    "5 estimated undiscovered",
  ]
  expect (tab.count(css(".dots i")), tab.count(css(".dots [data-kind=unseen]"))) == (28, 5)
}

test "one visit gives no estimate, where the formula would say 100%" {
  tab = open_site([visit_to("Wood", "2026-04-01", "Wren, Jay")])
  expect tab.texts(css(".figure")) == ["2", "–", "1"]
  expect tab.count(css(".percent")) == 0 and tab.count(css(".ceiling")) == 0
}

test "the next visit goes to the weakest habitat, in its weakest season" {
  tab = open_tab("/")
  expect tab.texts(css(".next h2")) == ["Mill pond in autumn"]
  expect tab.texts(css(".why")) == [
    "It has had just 3 visits, with no visit in autumn. A typical visit there should add about 2 species.",
  ]
  expect tab.texts(css(".next dt")) == ["After that", "This spring"]
  expect tab.texts(css(".next dd")) == ["Reedbed in autumn", "Hay meadow in winter", "Mill pond"]
}

test "a finished site is sent no further" {
  tab = open_site(year_in("Wood", ["Wren"; 5]))
  expect tab.texts(css("h1")) == ["Yes, that's enough."] and tab.is_visible("Back to the office")
}

test "the grid has each habitat's effort in each season, and each season's findings" {
  tab = open_site([
    visit_to("Wood", "2026-04-01", "Wren, Jay", minutes: 50),
    visit_to("Wood", "2025-05-01", "", minutes: 25),
    visit_to("Pond", "2026-12-01", "Coot", minutes: 30),
  ])
  expect tab.texts(css(".season-grid td")) == [
    "Wood", "1 h 15 min 2 visits", "No visit", "No visit", "No visit",
    "Pond", "No visit", "No visit", "No visit", "30 min 1 visit",
    "Whole site", "2 species 66% complete", "0 species", "0 species", "1 species",
  ]
}

test "the advice and the grid follow the plan's seasons and hemisphere" {
  // In the south, the first of March is in autumn, and these visits were all in winter.
  plan = Plan { title: "Cape", hemisphere: :southern, seasons: [:spring, :autumn, :winter] }
  found = ["A, B, C, D", "A, B, E", "A, B, F", "C", "A"]
  tab = open_site(List.filled_by(5, i => visit_to("Fynbos", "2026-07-1{i}", found[i])), plan: plan)
  expect tab.texts(css(".next h2")) == ["Fynbos in autumn"]
  expect tab.texts(css(".why"))[0].starts_with("It's 75% complete, with no visit in autumn.")
  expect tab.texts(css(".season-grid td"))[1..5]
    == ["No visit", "Not planned", "No visit", "5 h 5 visits"]
}

test "the answer names the site, and gives its own target" {
  tab = open_site(year_in("Wood", ["Wren"; 5]), plan: Plan { title: "Quarry", target: 80 })
  expect tab.texts(css(".answer .eyebrow")) == ["Have we surveyed Quarry enough?"]
  expect tab.texts(css(".figures .note")) == ["target 80%", "5 h"]
  expect tab.texts(css(".reason"))
    == ["The 80% target is met, and every planned season has been visited."]
}

test "a site with no visits is told to start anywhere, and one visit is enough to be summed up" {
  tab = open_site([])
  expect tab.texts(css(".next h2")) == ["Anywhere you like"]
  expect tab.texts(css(".because")) == ["No visit has been logged yet."]
  log_visit(tab, "Wood", "2026-04-01", "Wren")
  expect tab.texts(css(".because"))
    == ["1 visit recorded 1 species. It takes 5 visits to judge, and there has been 1."]
}

test "the card that's pressed is the one that's charted, and the whole site can be chosen again" {
  tab = open_tab("/")
  for title in ["Reedbed", "Whole site"] {
    tab.click(css(".habitat strong", text: title))
    expect tab.texts(css(".habitat[aria-pressed=true] strong")) == [title]
    expect tab.is_visible("{title}: species found so far")
  }

  expect tab.count(css(".dots i")) == 95
}

test "only a habitat that has had enough gets the color of success" {
  tab = open_tab("/")
  expect tab.texts(css(".habitat .badge.success")) == ["Enough"]
  expect tab.texts(css(".habitat .badge.warning")) == ["Season missing"]
  expect tab.texts(css(".habitat .badge.danger")) == ["Still finding species"; 2]
}

test "a card's small chart is by visits, and has a line at the estimate" {
  // Five of an estimated six are seen, so the chart is eight species high and six visits wide.
  tab = open_site([
    visit_to("Wood", "2026-04-01", "A, B, C, D", minutes: 10),
    visit_to("Wood", "2026-04-02", "A, B"),
    visit_to("Wood", "2026-04-03", "E"),
  ])
  expect tab.attribute(css(".habitat:first-child .count"), "points")
    == "0,100 16.67,50 33.33,50 50,37.5"
  expect tab.attribute(css(".habitat:first-child .spark > line"), "y1") == "25%"

  // With so few visits, the last three are all of them.
  expect tab.count(css(".pace")) == 0
}

test "three more outings are listed, and no tip for today if the first can be made now" {
  tab = open_site(["A", "B", "C", "D", "E"].map(habitat => visit_to(habitat, "2026-07-01", "")))
  expect tab.texts(css(".next h2")) == ["A in spring"]
    and tab.texts(css(".next dt")) == ["After that"]
  expect tab.texts(css(".next dd")) == ["B in spring", "C in spring", "D in spring"]
}

test "the grid counts each season's visits, and shades it by its time" {
  tab = open_site([
    visit_to("Wood", "2026-04-01", "", minutes: 90),
    visit_to("Wood", "2026-07-01", "", minutes: 10),
    visit_to("Wood", "2026-07-02", "", minutes: 20),
  ])
  expect tab.texts(css(".tile.spent")) == ["1 h 30 min 1 visit", "30 min 2 visits"]
  for (cell, strength) in [(2, "0.55)"), (3, "0.25)")] {
    expect (tab.attribute(css("td:nth-child({cell}) .spent"), "style") else "").contains(strength)
  }
}
