import json
import test_tabs { css, open_tab }
import ./rules/helpers { day, six_types, visit_to }
import ./rules/visit { Visit }
import ./steps { effort_rows, figures, log_visit, open_saved, open_site, outings, take_steps }

with test_tabs

// This is the example in README.md.
test "a new site with five visits has its answer, its next visit and its row in the report" {
  set_time_limit(180s)
  tab = open_tab("/")
  take_steps(tab, "Start your own|Site name=Mill Wood|Save site")
  log_visit(tab, "Wood", "2026-01-10", "Wren,Robin,Gull sp.")
  log_visit(tab, "Wood", "2026-04-10", "Wren,Robin,Jay")
  log_visit(tab, "Wood", "2026-07-10", "Wren,Herring gull")
  log_visit(tab, "Wood", "2026-10-10", "")
  log_visit(tab, "Wood", "2026-11-10", "Wren,Robin,Treecreeper")
  expect tab.texts(css(".answer h1")) == ["Not yet."] and figures(tab) == ["5", "8", "62%", "5"]
  expect tab.texts(css(".figures .note")) == ["likely 5–27", "target 90%", "5 h"]
  expect outings(tab) == ["Wood in spring"]
  expect effort_rows(tab, without: "Period")[0]
    == "Wood | 5 | 1 | 5.00 | 5 | 3 | 0 | 8 | 5 to 27 | 62% | Still finding species"
}

test "every screen fits a phone, even with long names" {
  set_time_limit(120s)
  long = "Unimproved calcareous grassland beside the old railway"
  tab = open_site([
    visit_to(long, "2026-04-01", "Chrysosplenium oppositifolium"),
    visit_to(long, "2026-07-01", ""),
  ])
  tab.resize(360, 760)
  for screen in ["Overview", "Visits", "Species", "Report"] {
    tab.click(css("[role=tab]", text: screen))
    expect not tab.overflows_horizontally(css("html"))
  }
}

test "a printout has the report and none of the controls" {
  tab = open_tab("/")
  tab.click("Report")
  expect tab.is_visible("Print") and tab.is_visible("Log a visit")
  tab.set_printing(true)
  expect tab.is_visible("Effort and findings")
  expect not tab.is_visible("Print") and not tab.is_visible("Log a visit")
}

test "clicking and typing at random never breaks the page" {
  set_time_limit(180s)
  open_tab("/").run_random_steps(150)
}

test "nor does it break a site that has several types" {
  set_time_limit(180s)
  open_saved(json.encode(six_types())).run_random_steps(100)
}

// Each visit records 40 of 600 numbered species, and one of 30 genera vaguely.
fn busy_visit(number: Int) -> Visit {
  found = List.filled_by(40, i => (number * 40 + i) % 600).map(n => "Genus{n % 30} species{n}")
  date = day("2025-01-01").plus_days(2 * number) else panic("that's a date")
  visit_to("Habitat {number % 8}", "{date}", "{found.join(",")}, Genus{number % 30} sp.")
}

test "a large site can still be used" {
  set_time_limit(180s)
  tab = open_site(List.filled_by(300, busy_visit))
  expect tab.texts(css(".figure")) == ["600", "600", "100%", "300"]
  log_visit(tab, "Habitat 1", "2027-01-01", "Otter,Genus3 sp.")
  expect tab.texts(css(".figure")) == ["601", "601", "100%", "301"]
  tab.click("Report")
  expect tab.count(css(".appendix tbody tr")) == 631
}

test "so can one that has six types" {
  set_time_limit(180s)
  var site = six_types()
  for one in copy site.visits { site.remove_visit(one.id) }
  for number in 0..300 {
    site.save_visit(Visit { ..busy_visit(number), type_id: "{number % 6}" })
  }

  tab = open_saved(json.encode(site))
  expect tab.texts(css(".figure")) == ["600", "300", "300 h"]
  tab.click("Plants")
  log_visit(tab, "Habitat 1", "2027-01-01", "Otter,Genus3 sp.")
  expect tab.texts(css(".figure")).last() == "51"
  for step in ["All surveys", "Report"] { tab.click(step) }
  expect tab.count(css(".appendix tbody tr")) == 631 and tab.count(css(".diary tbody tr")) == 301
}

test "the browser asks before leaving just while a form has unsaved changes" {
  set_time_limit(180s)
  (steps, field, button) = each(
    ("Log a visit", "Habitat", "Save visit"),
    ("Visits|Edit Wood, May 1, 2026", "Notes", "Save visit"),
    ("Species|Edit Wren", "Name", "Save"),
    ("Sites|Habitats and surveys", "Site name", "Save site"),
    ("Sites|New site", "Site name", "Save site"),
  )
  (is_changed, is_saved) = each((false, false), (true, false), (true, true))
  tab = open_site([visit_to("Wood", "2026-05-01", "Wren")])
  for step in steps.split('|') { tab.click(step) }
  if is_changed { tab.type(field, "Fen") }
  if is_saved { tab.click(button) }
  tab.reload()
  expect tab.browser_messages().has("Leave site?") == (is_changed and not is_saved)
}
