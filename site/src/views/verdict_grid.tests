// The overview of all surveys.
import json
import test_tabs { css }
import ../rules/helpers { for_bats, six_types, visit_to, year_in }
import ../steps { figures, open_birds_and_bats, open_saved, set_up }

with test_tabs

test "all surveys has the totals, each verdict and the next visit, but no estimate" {
  tab = open_birds_and_bats(
    year_in("Wood", ["Wren, Bat sp."; 5])
      + [for_bats(visit_to("Pond", "2026-06-01", "Noctule", minutes: 20))]
  )
  set_up(tab, "Wood for Bats")
  expect tab.texts(css("h1")) == ["Not yet."] and figures(tab) == ["2", "6", "5 h 20 min"]
  expect tab.texts(css(".because")) == ["2 surveys are unfinished: Birds and Bats."]
  expect tab.texts(css(".verdict-grid th")) == ["Habitat", "Birds", "Bats"]
  expect tab.texts(css(".verdict-grid td")) == [
    "Wood", "Enough", "Not planned",
    "Pond", "Not visited", "Too early to say",
    "Whole site", "Habitats unfinished", "Too early to say",
  ]
  expect tab.texts(css(".next h2")) == ["Birds in Pond in spring"]
  expect tab.texts(css(".why")) == ["It hasn't been visited for Birds at all."]
  expect tab.texts(css(".next dd")) == ["Bats in Pond in autumn"]
  expect not tab.screen().contains("%") and not tab.screen().contains("stimate")
  tab.click("Bats")
  expect tab.texts(css(".answer .eyebrow")) == ["Have we surveyed Test site enough for Bats?"]
  expect tab.texts(css(".next h2")) == ["Pond in autumn"]
}

test "the tip for this season passes over a type that doesn't plan it" {
  tab = open_birds_and_bats([visit_to("Wood", "2026-04-01", "Wren")])
  expect tab.texts(css(".next h2")) == ["Bats in Wood in summer"]
  expect tab.texts(css(".next dt")) == ["After that", "This spring"]
  expect tab.texts(css(".next dd")) == ["Birds in Wood in summer", "Birds in Wood"]
}

test "a site is finished once every type is, even one that found nothing" {
  tab = open_birds_and_bats(year_in("Wood", ["Wren"; 5]) + year_in("Wood", [""; 5]).map(for_bats))
  expect tab.texts(css("h1")) == ["Yes, that's enough."] and tab.is_visible("Back to the office")
  expect tab.texts(css(".because")) == ["Every survey is finished, each on its own visits."]
}

test "a site with types but no visits hasn't been started" {
  tab = open_birds_and_bats([])
  expect tab.texts(css("h1")) == ["Not started."] and tab.is_visible("Anywhere you like")
  expect tab.texts(css(".verdict-grid td")) == ["Whole site", "Not visited", "Not visited"]
}

test "six types fit a phone, with no verdict out of sight" {
  set_time_limit(120s)
  tab = open_saved(json.encode(six_types()))
  tab.resize(360, 760)
  last = tab.bounding_box(css(".verdict-grid tbody tr:last-of-type td:last-child .badge"))
  expect last.x + last.width <= 360.0 and not tab.overflows_horizontally(css(".verdict-grid table"))
  for screen in ["Overview", "Visits", "Species", "Report"] {
    tab.click(css("[role=tab]", text: screen))
    expect not tab.overflows_horizontally(css("html"))
  }
}
