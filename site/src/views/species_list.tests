import test_tabs { BrowserTab, css, role }
import ../rules/helpers { visit_to }
import ../steps { column, open_site }

with test_tabs

fn open_list() -> BrowserTab {
  tab = open_site([
    visit_to("Pond", "2026-06-01", "wren, Herring gull, Kalong"),
    visit_to("Wood", "2026-04-01", "Wren, Gull sp., Bat sp."),
    visit_to("Wood", "2026-05-01", "Wern"),
  ])
  tab.click("Species")
  tab
}

fn says(tab: BrowserTab, summary: Str) -> Bool {
  tab.texts(css(".summary"))[0].starts_with(summary)
}

test "the list says where each name was recorded, and how it counts" {
  tab = open_list()
  expect says(tab, "6 names count as 5 species.")
  expect column(tab, 1)
    == ["Bat sp. vague", "Gull sp. vague", "Herring gull", "Kalong", "Wern", "Wren"]
  expect column(tab, 2) == ["1", "1", "1", "1", "1", "2"]
  expect column(tab, 3)[4..] == ["Wood", "Pond, Wood"]
  expect column(tab, 4)[3..] == ["Jun 1, 2026", "May 1, 2026", "Apr 1, 2026"]
  expect column(tab, 5)[..3]
    == ["One species, not named exactly", "Not counted: covered by Herring gull", "One species"]
}

test "correcting a misspelling merges the two names, after a warning" {
  tab = open_list()
  tab.click("Edit Wern")
  tab.type("Name", "sp.")
  expect tab.is_disabled("Save")
  tab.type("Name", "Wren")
  expect tab.is_visible("This merges its records with those of Wren, and can't be undone.")
  tab.click("Merge")
  expect says(tab, "5 names count as 4 species.") and column(tab, 2).last() == "3"
}

test "giving a group a member stops it from counting" {
  tab = open_list()
  tab.click("Edit Bat sp.")
  tab.type("Members of this group", "kal")
  tab.click(role(:option, "Kalong"))
  tab.click("Save")
  expect says(tab, "6 names count as 4 species.")
  expect column(tab, 5)[0] == "Not counted: covered by Kalong"
}

test "taking a group's only member away makes it count, unless that's canceled" {
  tab = open_list()
  for (button, summary) in [("Cancel", "6 names count as 5"), ("Save", "6 names count as 6")] {
    tab.click("Edit Gull sp.")
    tab.click(css(".chip-remove"))
    tab.click(button)
    expect says(tab, summary)
  }
}

test "names that were seen once or twice are picked out" {
  tab = open_list()
  expect tab.texts(css(".times.once")) == ["1"; 5] and tab.texts(css(".times.twice")) == ["2"]
}

test "only a vague name has members, and it's offered the names that aren't yet" {
  tab = open_list()
  tab.click("Edit Wren")
  expect not tab.is_visible("Members of this group")
  tab.click("Cancel")
  tab.click("Edit Gull sp.")
  expect tab.is_visible("Members of this group")
  tab.type("Members of this group", "l")
  expect tab.texts(css("[role=option]")) == ["Kalong"]
}

test "a member that she added can be taken out again" {
  set_time_limit(120s)
  tab = open_list()
  tab.click("Edit Bat sp.")
  tab.type("Members of this group", "kal")
  tab.click(role(:option, "Kalong"))
  tab.click("Save")
  tab.click("Edit Bat sp.")
  tab.click(css(".chip-remove"))
  tab.click("Save")
  expect says(tab, "6 names count as 5 species.")
}

test "a vague name can be given an exact one" {
  tab = open_list()
  tab.click("Edit Bat sp.")
  tab.type("Name", "Noctule")
  tab.click("Save")
  expect column(tab, 1) == ["Gull sp. vague", "Herring gull", "Kalong", "Noctule", "Wern", "Wren"]
}

test "saving a name as it stands keeps the spelling that puts it in a group" {
  tab = open_site([
    visit_to("Pond", "2026-05-01", "Herring gull Larus argentatus, Gull sp."),
    visit_to("Pond", "2026-06-01", "Herring gull (Larus argentatus)"),
  ])
  tab.click("Species")
  tab.click("Edit Herring gull Larus argentatus")
  tab.click("Save")
  expect says(tab, "2 names count as 1 species.")
}

test "a name with and without its Latin name is two species until they're merged" {
  tab = open_site([visit_to("Pond", "2026-05-01", "Herring gull, Herring gull (Larus argentatus)")])
  tab.click("Species")
  expect says(tab, "2 names count as 2 species.")
  tab.click("Edit Herring gull")
  tab.type("Name", "Herring gull (Larus argentatus)")
  tab.click("Merge")
  expect column(tab, 1) == ["Herring gull (Larus argentatus)"]
}

test "a group lists the members of each of its spellings, and names stay in order of their words" {
  found =
    "Redshank, Red squirrel, Hoverfly sp., Hover-fly sp., Tapered hoverfly, Marmalade hover-fly"
  tab = open_site([visit_to("Wood", "2026-05-01", found)])
  tab.click("Report")
  expect tab.texts(css(".appendix td[data-label=Name]"))
    == ["Hoverfly sp.", "Marmalade hover-fly", "Red squirrel", "Redshank", "Tapered hoverfly"]
  for step in ["Species", "Edit Hoverfly sp."] { tab.click(step) }
  expect tab.texts(css(".chip")) == ["Tapered hoverfly ×", "Marmalade hover-fly ×"]
}
