import json
import test_tabs { BrowserTab, css, open_tab, role, wait }
import ../rules/helpers { ruling, survey_of, visit_to }
import ../steps { enter_species, figures, log_visit, open_saved, open_site, start_visit }

with test_tabs

fn open_wood() -> BrowserTab {
  open_site([visit_to("Wood", "2026-04-01", "Wren, Herring gull")])
}

test "a logged visit changes the figures, and is still there after a reload" {
  tab = open_wood()
  log_visit(tab, "wood", "2026-05-01", "wren,Jay,Robin")
  expect figures(tab) == ["4", "5", "80%", "2"]
  tab.reload()
  expect figures(tab) == ["4", "5", "80%", "2"]
  expect tab.texts(css(".habitat strong")) == ["Whole site", "Wood"]
}

test "a visit that found nothing adds to the effort" {
  tab = open_wood()
  start_visit(tab, "Pond")
  tab.type("Minutes spent", "35")
  expect tab.has_text(css(".effect"), "still counts as effort")
  tab.click("Save visit")
  expect tab.texts(css(".habitat .totals"))
    == ["2 species in 2 visits", "2 species in 1 visit", "0 species in 1 visit"]
  expect tab.texts(css(".figures .note")).last() == "1 h 35 min"
}

test "the form says that a vague name is covered, and saving it adds no species" {
  tab = open_wood()
  start_visit(tab, "Wood")
  enter_species(tab, "Gull sp.,Wren,wren")
  expect tab.texts(css(".chip .tag")) == ["covered by Herring gull"]
  expect tab.is_visible("2 records, adding no species to this habitat.")
  tab.click("Save visit")
  expect figures(tab)[0] == "2"
}

test "the form warns of a vague name that will count" {
  tab = open_wood()
  start_visit(tab, "Wood")
  enter_species(tab, "Gull sp.,Owl sp.,Jay")
  expect tab.has_text(css("form"), "“Owl sp.” counts as a species")
  expect tab.screen().split_text("counts as a species").list().size == 2
}

test "Enter once too often doesn't save a half-entered visit" {
  tab = open_wood()
  start_visit(tab, "Wood")
  for field in ["Habitat", "Date", "Minutes spent"] { tab.press_in(field, "enter") }
  enter_species(tab, "Jay")
  tab.press_in("Species found", "enter")
  expect tab.is_visible("Save visit") and figures(tab).last() == "1"
}

test "each mistake is explained, and nothing is saved until it's mended" {
  tab = open_wood()
  tab.click("Log a visit")
  for (field, wrong, right, told) in [
    ("Habitat", " ", "Wood", "Name the habitat"),
    ("Date", "", "2027-03-01", "Give the date"),
    ("Date", "2027-03-02", "2027-03-01", "hasn't come yet"),
    ("Minutes spent", "0", "60", "from 1 to 1,440"),
    ("Minutes spent", "", "1440", "from 1 to 1,440"),
    ("Temperature, °C", "61", "-3", "from -90 to 60"),
  ] {
    tab.type(field, wrong)
    tab.click("Save visit")
    expect tab.has_text(css("form [role=alert]"), told) and figures(tab).last() == "1"
    tab.type(field, right)
  }

  tab.click("Save visit")
  expect figures(tab).last() == "2"
}

test "a temperature that isn't a number isn't quietly dropped" {
  tab = open_wood()
  start_visit(tab, "Wood")
  tab.type("Temperature, °C", "12.5")
  tab.click("Save visit")
  expect tab.is_visible("Save visit") and figures(tab).last() == "1"
}

test "a half-filled form asks before it's thrown away, and an untouched one doesn't" {
  tab = open_wood()
  tab.click("Log a visit")
  tab.click("Cancel")
  expect not tab.is_visible("Save visit")
  tab.click("Log a visit")
  enter_species(tab, "Jay")
  tab.press_in("Notes", "escape")
  tab.click("Keep editing")
  expect tab.count(css(".chip")) == 1
  tab.click("Cancel")
  tab.click("Discard")
  expect not tab.is_visible("Save visit") and figures(tab).last() == "1"
}

test "two tabs with a form open at once both keep their visits" {
  set_time_limit(120s)
  first = open_wood()
  second = open_tab("/")
  start_visit(first, "Pond")
  log_visit(second, "Heath", "2026-06-01", "Adder")
  first.click("Save visit")
  expect figures(first).last() == "3" and figures(second).last() == "3"
}

test "the chips and the gain are for this habitat, and follow her own rulings" {
  var site =
    survey_of([visit_to("Wood", "2026-04-01", "Wren"), visit_to("Pond", "2026-04-02", "Coot")])
  site.rule(ruling("Wren", "Bird sp."))
  tab = open_saved(json.encode(site))
  start_visit(tab, "wood")
  enter_species(tab, "Wren,Coot,Jay,Bird sp.")
  expect tab.texts(css(".chip .tag")) == ["new here", "new to site", "covered by Wren"]
  expect tab.texts(css(".effect")) == ["4 records, adding 2 species to this habitat."]
  tab.click("Save visit")
  expect tab.is_visible("The visit to wood is logged.")
  expect tab.texts(css(".habitat .totals"))[1] == "3 species in 2 visits"
}

test "habitats are offered as she types, and then the names most often recorded there" {
  tab = open_site([
    visit_to("Wood", "2026-04-01", "Blue tit, Great tit, Stitchwort"),
    visit_to("Wood", "2026-04-02", "Great tit"),
    visit_to("Pond", "2026-04-03", "Bearded tit"),
  ])
  tab.click("Log a visit")
  tab.type("Habitat", "wo")
  expect tab.texts(css("[role=option]")) == ["Wood"]
  tab.click(role(:option, "Wood"))
  expect tab.value("Habitat") == "Wood"
  tab.type("Species found", "TIT")
  expect tab.texts(css("[role=option]")) == ["TIT", "Great tit", "Blue tit", "Bearded tit"]
}

test "a tab that's left open overnight logs a visit on the new day" {
  set_time_limit(120s)
  tab = open_wood()
  wait(24h)
  tab.click("Log a visit")
  expect tab.value("Date") == "2027-03-02"
}

test "the browser asks before a half-filled visit is lost to a reload" {
  tab = open_wood()
  tab.click("Log a visit")
  enter_species(tab, "Jay")
  tab.reload()
  expect tab.browser_messages() == ["Leave site?"]
}

test "the last visit's toast is clear of Save visit" {
  set_time_limit(120s)
  (width, height) = each((360, 640), (390, 760), (800, 700))
  tab = open_wood()
  tab.resize(width, height)
  log_visit(tab, "Wood", "2026-05-01", "")
  tab.click("Log a visit")
  tab.focus("Save visit")
  (toast, button) = (tab.bounding_box(css(".toast")), tab.bounding_box("Save visit"))
  expect toast.y >= 0.0 and toast.y + toast.height < button.y
}
