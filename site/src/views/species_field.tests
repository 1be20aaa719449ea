import test_tabs { BrowserTab, css, role }
import ../rules/helpers { visit_to }
import ../rules/visit { Visit }
import ../steps {
  effort_rows, enter_species, figures, open_site, saved_records, start_visit, take_steps,
}

with test_tabs

fn open_form() -> BrowserTab {
  tab = open_site([])
  start_visit(tab, "Pond")
  tab
}

test "a comma in a species' brackets makes no second species" {
  tab = open_form()
  tab.type("Species found", "Herring gull (Larus argentatus, adult)")
  tab.press("enter")
  tab.click("Save visit")
  expect figures(tab)[0] == "1"
}

test "two pasted remarks that begin alike make no second species" {
  tab = open_form()
  tab.paste("Species found", "Gull sp. (adult, winter), Gull sp. (adult, summer)")
  expect tab.texts(css(".effect")) == ["2 records, adding 1 species to this habitat."]
  expect saved_records(tab) == ["Gull sp. (adult, winter)", "Gull sp. (adult, summer)"]
}

test "a mark for inches doesn't run the next species into one" {
  tab = open_form()
  tab.paste("Species found", "Pike (12\"), Perch, Roach\n")
  tab.click("Save visit")
  expect figures(tab)[0] == "3"
}

// Cut at their commas, these share their first, middle and last pieces. Some pieces name nothing.
const awkward: List<Text> = [
  "Jay",
  "Owl sp. (by Wren, Jay, x2)",
  "Gull sp. (adult, unknown, x2)",
  "Gull sp. (adult, winter)",
  "Teal [Anas crecca, winter]",
  "Duck sp. (female",
  "Coot (Linnaeus, 1758) (wet, x2)",
]

const measured: List<Text> = ["Pike (12\")", "Rudd", "Perch (6\", dead)"]

test "a list is saved as the records that she meant, however it's ordered, divided and entered" {
  set_time_limit(240s)
  meant = each(awkward, awkward.reversed(), measured)
  text = meant.join(each(", ", ";"))
  tab = open_form()
  match each("type", "paste", "both") {
    "type" => tab.type("Species found", text)
    "paste" => tab.paste("Species found", text)
    else => {
      tab.type("Species found", text[..meant[0].size + 4])
      tab.paste("Species found", text[meant[0].size + 4..])
    }
  }

  expect saved_records(tab) == meant
}

test "Enter after text that names nothing logs no species" {
  tab = open_site([visit_to("Wood", "2026-04-01", "Sparrowhawk")])
  tab.click("Log a visit")
  enter_species(tab, "Wren,sp")
  expect tab.count(css(".chip")) == 1
}

test "the first option, which Enter picks, is never another record than the one that was typed" {
  known: List<Text> = ["Sparrowhawk", "Unknown moth", "Gull sp.", "Carex cf. nigra", "Alpine swift"]
  for name in known {
    for start in 0..name.size {
      for end in start + 1..=name.size {
        typed = name[start..end]
        if typed.is_blank() { continue }
        expect names.record_key(matches(known, typed, [])[0]) == names.record_key(typed)
      }
    }
  }
}

test "a visit that's logged as nil is empty, and still counts as effort" {
  tab = open_form()
  tab.type("Species found", "Nil")
  if each(true, false) { tab.press_in("Species found", "enter") }
  tab.click("Save visit")
  expect effort_rows(tab, from: "Visits")[0].starts_with("1 | 1 | 1.00 | 0 | ")
}

test "names are still offered on an older visit that has a count among its records" {
  expect matches(["7-spot ladybird"], "7", ["Wren", "3"]) == ["7", "7-spot ladybird"]
}

test "a pasted column of counts adds no species" {
  tab = open_form()
  tab.paste("Species found", "Wren\t3\nRobin\t12\n7-spot ladybird\t1")
  expect saved_records(tab) == ["Wren", "Robin", "7-spot ladybird"] and figures(tab)[0] == "3"
}

test "the keyboard reaches each record, to correct it or remove it" {
  tab = open_form()
  tab.type("Species found", "Coot, Teal, Rook, Jay,")
  tab.press("backspace")
  expect tab.value("Species found") == "Jay" and tab.count(css(".chip")) == 3
  for key in ["escape", "left", "left", "left", "right", "delete"] { tab.press(key) }
  for key in ["left", "left", "backspace", "s", "enter"] { tab.press(key) }
  expect saved_records(tab) == ["Coot", "Teals", "Jay"]
}

test "a saved name with a comma in it stays whole when it's clicked or chosen" {
  tab = open_site([Visit { ..visit_to("Pond", "2026-04-01", ""), found: ["Tit, blue"] }])
  take_steps(tab, "Visits|Edit Pond, Apr 1, 2026")
  if each(true, false) {
    tab.click(css(".chip"))
    tab.press("enter")
  } else {
    take_steps(tab, "Remove: Tit, blue|Species found=blu")
    tab.click(role(:option, "Tit, blue"))
  }

  expect saved_records(tab) == ["Tit, blue"]
}

test "a paste that stops inside brackets can be finished by hand" {
  tab = open_form()
  tab.paste("Species found", "Otter, Gull sp. (adult, ")
  for key in ["x", "2", ")"] { tab.press(key) }
  expect saved_records(tab) == ["Otter", "Gull sp. (adult, x2)"]
}

test "Enter keeps what was typed, though the pointer is on a longer name" {
  tab = open_site([visit_to("Pond", "2026-04-01", "Alpine swift")])
  take_steps(tab, "Visits|Edit Pond, Apr 1, 2026|Remove: Alpine swift|Species found=Swift")
  tab.hover(role(:option, "Alpine swift"))
  tab.press("enter")
  expect saved_records(tab) == ["Swift"]
}

test "a name that's left in the field isn't thrown away without asking" {
  tab = open_site([])
  take_steps(tab, "Log a visit|Species found=Otter|Cancel")
  expect tab.is_visible("Keep editing")
}

test "a name that she moved to isn't added once she has done something else" {
  set_time_limit(120s)
  tab = open_site([visit_to("Wood", "2026-04-01", "Jay, Wren")])
  take_steps(tab, "Visits|Edit Wood, Apr 1, 2026|Remove: Jay|Species found=Coot,|Species found")
  tab.press("down")
  expect tab.texts(css("[role=option][aria-selected=true]")) == ["Jay"]
  way = each("type", "paste", "escape", "remove", "leave")
  match way {
    "type" => for key in ["j", "backspace"] { tab.press(key) }
    "paste" => tab.paste("Species found", "Wren,")
    "escape" => tab.press("escape")
    "remove" => tab.click("Remove: Coot")
    else => tab.focus("Notes")
  }

  tab.click("Species found")
  tab.press("enter")
  expect saved_records(tab).join(",") == if way == "remove" { "Wren" } else { "Wren,Coot" }
}
