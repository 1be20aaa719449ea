import test_tabs { BrowserTab, css, role }
import ../steps { column, enter_species, figures, open_site }

with test_tabs

fn open_form() -> BrowserTab {
  tab = open_site([])
  tab.click("Log a visit")
  tab.type("Habitat", "Pond")
  tab
}

fn saved_records(tab: BrowserTab) -> Text {
  tab.click("Save visit")
  tab.click(role(:tab, "Visits"))
  column(tab, 5)[0]
}

test "a comma in a species' brackets makes no second species" {
  tab = open_form()
  enter_species(tab, "Herring gull (Larus argentatus, adult)")
  tab.click("Save visit")
  expect figures(tab)[0] == "1"
}

test "two pasted remarks that begin alike make no second species" {
  tab = open_form()
  tab.paste("Species found", "Gull sp. (adult, winter), Gull sp. (adult, summer)")
  expect tab.texts(css(".effect")) == ["2 records, adding 1 species to this habitat."]
  expect saved_records(tab) == "Gull sp. (adult, winter), Gull sp. (adult, summer)"
}

test "a mark for inches doesn't run the next species into one" {
  tab = open_form()
  tab.paste("Species found", "Pike (12\"), Perch, Roach\n")
  tab.click("Save visit")
  expect figures(tab)[0] == "3"
}
