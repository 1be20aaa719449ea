import test_tabs { css, open_tab }
import ./rules/helpers { visit_to }
import ./steps { open_site }

with test_tabs

test "every screen fits a phone, even with long names" {
  set_time_limit(120s)
  long = "Unimproved calcareous grassland beside the old railway"
  tab = open_site([
    visit_to(long, "2026-04-01", "Chrysosplenium oppositifolium"),
    visit_to(long, "2026-07-01", ""),
  ])
  tab.resize(360, 760)
  for screen in ["Overview", "Visits", "Species", "Report"] {
    tab.click(css("[role=tab]", text: screen))
    expect not tab.overflows_horizontally(css("html"))
  }
}

test "a printout has the report and none of the controls" {
  tab = open_tab("/")
  tab.click("Report")
  expect tab.is_visible("Print") and tab.is_visible("Log a visit")
  tab.set_printing(true)
  expect tab.is_visible("Effort and findings")
  expect not tab.is_visible("Print") and not tab.is_visible("Log a visit")
}

test "clicking and typing at random never breaks the page" {
  set_time_limit(180s)
  open_tab("/").run_random_steps(150)
}
