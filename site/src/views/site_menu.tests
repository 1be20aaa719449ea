import json
import test_tabs { BrowserTab, css, open_tab, role }
import ../rules/helpers { visit_to, year_in }
import ../rules/survey { Plan, Survey }
import ../steps { alerts, log_visit, open_site, stored_site }

with test_tabs

fn pick(tab: BrowserTab, item: Str) {
  tab.click("Sites")
  tab.click(item)
}

fn cards(tab: BrowserTab) -> List<Text> { tab.texts(css(".habitat strong")) }

fn refusal(tab: BrowserTab) -> List<Text> {
  tab.click("Save site")
  alerts(tab)
}

test "a new site starts with its habitats unvisited, and is the one that opens next time" {
  tab = open_tab("/")
  tab.click("Start your own")
  expect refusal(tab) == ["Give the site a name."]
  tab.type("Site name", "Quarry")
  for _ in 0..2 { tab.click("Add a habitat") }
  tab.type("Habitat 1", "Scrub")
  tab.click("Save site")
  tab.reload()
  expect tab.texts(css("h1")) == ["Not started."] and cards(tab) == ["Whole site", "Scrub"]
  expect tab.is_visible("Scrub in spring") and not tab.is_visible("Start your own")
  pick(tab, "Alder Mill Fen (example)")
  expect tab.texts(css(".figure"))[0] == "83"
}

test "the target, the seasons and the hemisphere each change the verdict" {
  // Six of an estimated eight species are seen, and there's no visit from December to February.
  visits = year_in("Wood", ["", "A, B, C, D", "A, B, E", "A, B, F", "C"])[1..]
  tab = open_site(visits + [visit_to("Wood", "2026-08-01", "A")])
  expect tab.texts(css("h1")) == ["Not yet."]
  for (change, answer) in [
    ("Target", "Not in every season."),
    ("Winter", "Yes, that's enough."),
    ("Hemisphere", "Not in every season."),
  ] {
    pick(tab, "Habitats and surveys")
    match change {
      "Target" => tab.type(change, "75")
      "Hemisphere" => tab.type(change, "Southern hemisphere: spring is September to November")
      else => tab.click(change)
    }

    tab.click("Save site")
    expect tab.texts(css("h1")) == [answer]
  }
}

test "habitats are renamed and removed, and a refused change saves nothing" {
  tab = open_site([visit_to("Wood", "2026-04-01", "Wren"), visit_to("Pond", "2026-04-02", "")])
  pick(tab, "Habitats and surveys")
  expect tab.is_disabled("Remove habitat 1")
  tab.type("Habitat 1", "Copse")
  tab.type("Habitat 2", "copse")
  expect refusal(tab) == ["Two habitats can't have the same name."]
  expect cards(tab) == ["Whole site", "Wood", "Pond"]
  tab.type("Habitat 2", "Pond")
  tab.click("Add a habitat")
  tab.type("Habitat 3", "Heath")
  tab.click("Save site")
  expect cards(tab) == ["Whole site", "Copse", "Pond", "Heath"]
  pick(tab, "Habitats and surveys")
  tab.click("Remove habitat 3")
  tab.click("Save site")
  expect tab.texts(css(".habitat .totals"))[1..] == ["1 species in 1 visit", "0 species in 1 visit"]
}

test "a plan needs a season" {
  tab = open_site([])
  pick(tab, "Habitats and surveys")
  for season in ["Spring", "Summer", "Autumn", "Winter"] { tab.click(season) }
  expect refusal(tab) == ["Choose at least one season."]
}

test "a site is deleted only after a yes, and a form that's open on it elsewhere closes" {
  set_time_limit(120s)
  tab = open_site([visit_to("Wood", "2026-04-01", "Wren")])
  other = open_tab("/")
  other.click("Log a visit")
  pick(tab, "Delete this site")
  tab.click("Cancel")
  expect cards(tab) == ["Whole site", "Wood"] and other.is_visible("Save visit")
  pick(tab, "Delete this site")
  tab.click(role(:button, "Delete"))
  expect tab.is_visible("Start your own") and not other.is_visible("Save visit")
}

test "changes to the example are kept until it's reset" {
  tab = open_tab("/")
  log_visit(tab, "Reedbed", "2027-01-05", "")
  tab.reload()
  expect tab.texts(css(".figure")).last() == "33"
  pick(tab, "Reset the example")
  tab.click("Reset")
  expect tab.texts(css(".figure")).last() == "32"
}

// Stores another site, as another tab would.
fn store_site(tab: BrowserTab, id: Str, title: Str) {
  tab.store_file("sites/{id}", json.encode(Survey(Plan { title })).bytes)
}

fn listed_sites(tab: BrowserTab) -> List<Text> {
  tab.click("Sites")
  tab.texts(css("[role=menuitemradio]"))
}

test "sites are listed by name with the open one ticked, and only the open one is deleted" {
  set_time_limit(120s)
  tab = open_site([visit_to("Wood", "2026-04-01", "Wren"), visit_to("Wood", "2026-04-02", "")])
  store_site(tab, "a", "Weir")
  store_site(tab, "z", "quarry")
  tab.reload()
  expect listed_sites(tab) == ["quarry", "Test site", "Weir", "Alder Mill Fen (example)"]
  expect tab.texts(css("[role=menuitemradio][aria-checked=true]")) == ["Test site"]
  tab.click("Delete this site")
  expect tab.is_visible("This erases 2 visits, and can't be undone.")
  tab.click(role(:button, "Delete"))
  expect listed_sites(tab) == ["quarry", "Weir", "Alder Mill Fen (example)"]
}

test "a site that's opened in the form and saved untouched is the same" {
  plan = Plan { title: "Cape", target: 75, hemisphere: :southern, seasons: [:summer] }
  tab = open_site([visit_to("Fynbos", "2026-04-01", "Protea sp.")], plan: plan)
  before = tab.stored_file("sites/test")?.text() else panic("it was stored")
  pick(tab, "Habitats and surveys")
  tab.click("Save site")
  expect not tab.is_visible("Save site") and tab.stored_file("sites/test")?.text() == before
}

test "the form opens with the site's own plan, and saves a change to what's otherwise the default" {
  plan = Plan { title: "Cape", target: 75, hemisphere: :southern, seasons: [:summer] }
  tab = open_site([], plan: plan)
  pick(tab, "Habitats and surveys")
  expect tab.value("Site name") == "Cape"
  expect tab.value("Target") == "75" and tab.texts(css("form label strong")) == ["75%"]
  expect tab.value("Hemisphere") == "southern"
  expect ["Spring", "Summer", "Autumn", "Winter"].filter(it => tab.is_checked(it)) == ["Summer"]
  tab.type("Target", "90")
  tab.click("Save site")
  expect stored_site(tab) == Survey(Plan { ..plan, target: 90 })
}

test "the form follows what she types, but a habitat that has visits stays in use" {
  tab = open_site([visit_to("Wood", "2026-04-01", "Wren")])
  pick(tab, "Habitats and surveys")
  tab.type("Habitat 1", " ")
  expect tab.is_disabled("Remove habitat 1")
  expect refusal(tab) == ["A habitat can't be left without a name."]
  tab.type("Target", "75")
  expect tab.count(css("form [role=alert]")) == 0 and tab.texts(css("form label strong")) == ["75%"]
}

test "saving the site's form keeps a visit that another tab logged meanwhile" {
  set_time_limit(120s)
  tab = open_site([visit_to("Wood", "2026-04-01", "Wren")])
  other = open_tab("/")
  pick(tab, "Habitats and surveys")
  tab.type("Habitat 1", "Copse")
  log_visit(other, "Wood", "2026-05-01", "Jay")
  tab.click("Save site")
  expect other.texts(css(".habitat .totals")) == ["2 species in 2 visits"; 2]
  expect cards(other) == ["Whole site", "Copse"]
}
