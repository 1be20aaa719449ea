// A visit is saved with just the records that she entered or chose, each whole.
import random
import test_tabs { BrowserTab, css, role }
import ../rules/helpers { Typed, visit_to }
import ../rules/saved_sites { pond_before_remarks }
import ../rules/visit { Visit }
import ../steps {
  column, effort_rows, enter_species, figures, open_one_visit, open_saved, open_site, saved_records,
  start_visit, take_steps,
}

with test_tabs

fn open_form() -> BrowserTab {
  tab = open_site([])
  start_visit(tab, "Pond")
  tab
}

fn open_four_visits() -> BrowserTab {
  open_site([
    visit_to("Wood", "2026-01-10", "Wren, Robin, Jay"),
    visit_to("Wood", "2026-04-10", "Wren, Robin, Treecreeper"),
    visit_to("Wood", "2026-07-10", "Wren, Robin"),
    visit_to("Wood", "2026-10-10", "Wren, Robin"),
  ])
}

fn click_record(tab: BrowserTab, record: Str) { tab.click(css(".chip", showing: record)) }

fn arrow_to(tab: BrowserTab, offered: Str) {
  for _ in 0..10 {
    tab.press("down")
    if tab.texts(css("[role=option][aria-selected=true]")) == [offered] { return }
  }

  panic("it's offered")
}

fn press_keys(tab: BrowserTab, text: Str) {
  for letter in text.chars {
    tab.press(if letter == ' ' { Text("space") } else { "{letter}" })
  }
}

// Typing and pasting lists.

test "a comma in a species' brackets makes no second species" {
  tab = open_form()
  tab.type("Species found", "Herring gull (Larus argentatus, adult)")
  tab.press("enter")
  tab.click("Save visit")
  expect figures(tab)[0] == "1"
}

test "a comma inside a remark's brackets doesn't start another species" {
  tab = open_saved(pond_before_remarks)
  start_visit(tab, "Pond")
  tab.type("Species found", "Gull sp. (adult, winter)")
  tab.press_in("Species found", "enter")
  expect tab.texts(css(".effect")) == ["1 record, adding no species to this habitat."]
  tab.click("Save visit")
  tab.click(role(:tab, "Visits"))
  expect column(tab, 5)[0] == "Gull sp. (adult, winter)"
}

test "two pasted remarks that begin alike make no second species" {
  tab = open_form()
  tab.paste("Species found", "Gull sp. (adult, winter), Gull sp. (adult, summer)")
  expect tab.texts(css(".effect")) == ["2 records, adding 1 species to this habitat."]
  expect saved_records(tab) == ["Gull sp. (adult, winter)", "Gull sp. (adult, summer)"]
}

test "a mark for inches doesn't run the next species into one" {
  tab = open_form()
  tab.paste("Species found", "Pike (12\"), Perch, Roach\n")
  tab.click("Save visit")
  expect figures(tab)[0] == "3"
}

test "a double quote in a pasted list changes no other record" {
  set_time_limit(120s)
  gulls: List<Text> = ["Herring gull (Larus argentatus, adult)", "Common gull (Larus canus, adult)"]
  tab = open_site([Visit { ..visit_to("Wood", "2026-05-01", ""), found: gulls }])
  start_visit(tab, "Wood", date: "2026-11-01")
  meant = [Text(each(`Rosa "Frensham"`, `Pike 12"`))] + gulls + ["Otter"]
  tab.paste("Species found", meant.join(each("\n", ", ")))
  expect saved_records(tab) == meant and figures(tab) == ["4", "5", "80%", "2"]
}

test "a paste that stops inside brackets can be finished by hand" {
  tab = open_form()
  tab.paste("Species found", "Otter, Gull sp. (adult, ")
  for key in ["x", "2", ")"] { tab.press(key) }
  expect saved_records(tab) == ["Otter", "Gull sp. (adult, x2)"]
}

test "a typed or pasted list is logged as the records that she meant" {
  set_time_limit(120s)
  meant = Typed.all.map(entry => Text(entry.written)).join(", ")
  tab = open_site([])
  start_visit(tab, "Pond")
  if each(true, false) {
    tab.paste("Species found", "{meant}\n")
  } else {
    tab.type("Species found", meant)
    tab.press("enter")
  }

  expect tab.is_visible("7 records, adding 6 species to this habitat.")
  tab.click("Save visit")
  tab.click(role(:tab, "Visits"))
  expect column(tab, 5) == [meant]
}

// Cut at their commas, these share their first, middle and last pieces. Some pieces name nothing.
const awkward: List<Text> = [
  "Jay",
  "Owl sp. (by Wren, Jay, x2)",
  "Gull sp. (adult, unknown, x2)",
  "Gull sp. (adult, winter)",
  "Teal [Anas crecca, winter]",
  "Duck sp. (female",
  "Coot (Linnaeus, 1758) (wet, x2)",
]

const measured: List<Text> = ["Pike (12\")", "Rudd", "Perch (6\", dead)"]

test "a list is saved as the records that she meant, however it's ordered, divided and entered" {
  set_time_limit(240s)
  meant = each(awkward, awkward.reversed(), measured)
  text = meant.join(each(", ", ";"))
  tab = open_form()
  match each("type", "paste", "both") {
    "type" => tab.type("Species found", text)
    "paste" => tab.paste("Species found", text)
    else => {
      tab.type("Species found", text[..meant[0].size + 4])
      tab.paste("Species found", text[meant[0].size + 4..])
    }
  }

  expect saved_records(tab) == meant
}

test "a visit that's logged as nil is empty, and still counts as effort" {
  tab = open_form()
  tab.type("Species found", "Nil")
  if each(true, false) { tab.press_in("Species found", "enter") }
  tab.click("Save visit")
  expect effort_rows(tab, from: "Visits")[0].starts_with("1 | 1 | 1.00 | 0 | ")
}

test "a pasted column of counts adds no species" {
  tab = open_form()
  tab.paste("Species found", "Wren\t3\nRobin\t12\n7-spot ladybird\t1")
  expect saved_records(tab) == ["Wren", "Robin", "7-spot ladybird"] and figures(tab)[0] == "3"
}

test "a pasted list, a picked name and a name that's left in the field are all saved" {
  tab = open_one_visit("Wren, Herring gull")
  start_visit(tab, "Pond")
  tab.paste("Species found", "Coot\nTeal, Mallard\n")
  tab.type("Species found", "herr")
  tab.click(role(:option, "Herring gull"))
  tab.type("Species found", "Otter")
  tab.click("Save visit")
  expect tab.texts(css(".habitat .totals"))[2] == "5 species in 1 visit"
}

test "a name that's left in the field isn't thrown away without asking" {
  tab = open_site([])
  take_steps(tab, "Log a visit|Species found=Otter|Cancel")
  expect tab.is_visible("Keep editing")
}

// Choosing among the names that are offered.

test "Enter after a list that's typed or pasted adds no other species" {
  set_time_limit(120s)
  tab = open_four_visits()
  start_visit(tab, "Wood", date: "2026-11-01")
  tab.click("Species found")
  if each(true, false) {
    tab.type("Species found", "Wren, Robin,")
  } else {
    tab.paste("Species found", "Wren, Robin")
  }

  tab.press("enter")
  expect saved_records(tab) == ["Wren", "Robin"]
  expect figures(tab) == ["4", "5", "80%", "5"] and tab.texts(css(".answer h1")) == ["Not yet."]
}

test "Enter in the empty field adds a name only if she has just moved to it with the arrows" {
  set_time_limit(120s)
  tab = open_four_visits()
  start_visit(tab, "Wood", date: "2026-11-01")
  tab.click("Species found")
  way = each("nothing", "hover", "arrows", "arrows and Escape", "click")
  if way == "hover" { tab.hover(role(:option, "Jay")) }
  if way.starts_with("arrows") { arrow_to(tab, "Jay") }
  if way.ends_with("Escape") { tab.press("escape") }
  if way == "click" { tab.click(role(:option, "Jay")) }
  for _ in 0..2 { tab.press("enter") }
  expect saved_records(tab).join(",") == if way is "arrows" | "click" { "Jay" } else { "" }
}

test "a name that she moved to isn't added once she has done something else" {
  set_time_limit(120s)
  tab = open_site([visit_to("Wood", "2026-04-01", "Jay, Wren")])
  take_steps(tab, "Visits|Edit Wood, Apr 1, 2026|Remove: Jay|Species found=Coot,|Species found")
  tab.press("down")
  expect tab.texts(css("[role=option][aria-selected=true]")) == ["Jay"]
  way = each("type", "paste", "escape", "remove", "leave")
  match way {
    "type" => for key in ["j", "backspace"] { tab.press(key) }
    "paste" => tab.paste("Species found", "Wren,")
    "escape" => tab.press("escape")
    "remove" => tab.click("Remove: Coot")
    else => tab.focus("Notes")
  }

  tab.click("Species found")
  tab.press("enter")
  expect saved_records(tab).join(",") == if way == "remove" { "Wren" } else { "Wren,Coot" }
}

test "Enter after text that names nothing logs no species" {
  tab = open_site([visit_to("Wood", "2026-04-01", "Sparrowhawk")])
  tab.click("Log a visit")
  enter_species(tab, "Wren,sp")
  expect tab.count(css(".chip")) == 1
}

test "Enter keeps the name as it was typed, though a longer one is offered" {
  tab = open_one_visit("Wren, Herring gull")
  tab.click("Log a visit")
  enter_species(tab, "Herring")
  expect tab.has_text(css(".chip"), "Herring") and not tab.has_text(css(".chip"), "gull")
}

test "Enter keeps what was typed, though the pointer is on a longer name" {
  tab = open_site([visit_to("Pond", "2026-04-01", "Alpine swift")])
  take_steps(tab, "Visits|Edit Pond, Apr 1, 2026|Remove: Alpine swift|Species found=Swift")
  tab.hover(role(:option, "Alpine swift"))
  tab.press("enter")
  expect saved_records(tab) == ["Swift"]
}

test "entering a name again doesn't pick a longer one in its place" {
  tab = open_site([visit_to("Wood", "2026-04-01", "Alpine swift")])
  tab.click("Log a visit")
  enter_species(tab, "Swift,Swift")
  expect tab.count(css(".chip")) == 1
  tab.type("Species found", "swift")
  expect tab.count(css("[role=option]")) == 0
}

test "the first option, which Enter picks, is never another record than the one that was typed" {
  known: List<Text> = ["Sparrowhawk", "Unknown moth", "Gull sp.", "Carex cf. nigra", "Alpine swift"]
  for name in known {
    for start in 0..name.size {
      for end in start + 1..=name.size {
        typed = name[start..end]
        if typed.is_blank() { continue }
        expect names.record_key(matches(known, typed, [])[0]) == names.record_key(typed)
      }
    }
  }
}

test "names are still offered on an older visit that has a count among its records" {
  expect matches(["7-spot ladybird"], "7", ["Wren", "3"]) == ["7", "7-spot ladybird"]
}

// Correcting a record.

test "the keyboard reaches each record, to correct it or remove it" {
  tab = open_form()
  tab.type("Species found", "Coot, Teal, Rook, Jay,")
  tab.press("backspace")
  expect tab.value("Species found") == "Jay" and tab.count(css(".chip")) == 3
  for key in ["escape", "left", "left", "left", "right", "delete"] { tab.press(key) }
  for key in ["left", "left", "backspace", "s", "enter"] { tab.press(key) }
  expect saved_records(tab) == ["Coot", "Teals", "Jay"]
}

test "a saved name with a comma in it stays whole when it's clicked or chosen" {
  tab = open_site([Visit { ..visit_to("Pond", "2026-04-01", ""), found: ["Tit, blue"] }])
  take_steps(tab, "Visits|Edit Pond, Apr 1, 2026")
  if each(true, false) {
    tab.click(css(".chip"))
    tab.press("enter")
  } else {
    take_steps(tab, "Remove: Tit, blue|Species found=blu")
    tab.click(role(:option, "Tit, blue"))
  }

  expect saved_records(tab) == ["Tit, blue"]
}

test "clearing a record's text and pressing Enter puts nothing in its place" {
  set_time_limit(120s)
  tab = open_four_visits()
  take_steps(tab, "Visits|Edit Wood, Jul 10, 2026")
  click_record(tab, "Wren")
  for _ in "Wren".chars { tab.press("backspace") }
  tab.press("enter")
  expect saved_records(tab) == ["Robin"]
}

test "a record that's corrected to one that the visit already has is dropped" {
  tab = open_site([visit_to("Pond", "2026-05-01", "Otter, Water vole, Kingfisher")])
  take_steps(tab, "Visits|Edit Pond, May 1, 2026")
  click_record(tab, "Otter")
  enter_species(tab, "kingfisher")
  expect saved_records(tab) == ["Water vole", "Kingfisher"]
}

const beside_the_gull: List<Text> = ["Otter", "Water vole", "Kingfisher"]

// Opens the form on a visit that has the gull and three others, and may not have been saved yet.
fn open_gull_visit(gull: Text, is_saved: Bool) -> BrowserTab {
  found = [gull] + beside_the_gull
  if is_saved {
    tab = open_site([Visit { ..visit_to("Pond", "2026-11-01", ""), found }])
    take_steps(tab, "Visits|Edit Pond, Nov 1, 2026")
    return tab
  }

  tab = open_site([])
  start_visit(tab, "Pond", date: "2026-11-01")
  tab.type("Species found", "{found.join(", ")},")
  tab
}

test "changing a word in a record's brackets changes no other record" {
  set_time_limit(120s)
  tab = open_gull_visit("Gull sp. (adult, winter)", each(true, false))
  click_record(tab, "Gull sp.")
  tab.press("left")
  for _ in "winter".chars { tab.press("backspace") }
  press_keys(tab, "summer")
  expect saved_records(tab) == ["Gull sp. (adult, summer)"] + beside_the_gull
  expect effort_rows(tab, from: "Visits")[0].starts_with("1 | 0 | 1.00 | 4 | ")
}

test "nor does typing brackets after a record" {
  set_time_limit(120s)
  tab = open_gull_visit("Gull sp.", each(true, false))
  click_record(tab, "Gull sp.")
  press_keys(tab, " (adult, winter)")
  expect saved_records(tab) == ["Gull sp. (adult, winter)"] + beside_the_gull
}

test "nor does a new record that closes a bracket which an earlier one left open" {
  tab = open_gull_visit("Gull sp. (adult", true)
  tab.type("Species found", "Teal male)")
  expect saved_records(tab) == ["Gull sp. (adult"] + beside_the_gull + ["Teal male)"]
}

// Drawn runs of all those, compared with a plain list.

// These have the same beginnings and ends, brackets that don't match, and quotes.
table Find | written: Str {
  unopened | "1) Coot (adult, winter)"
  jay      | "Jay"
  otter    | "Otter"
  winter   | "Gull sp. (adult, winter)"
  summer   | "Gull sp. (adult, summer)"
  duck     | "Duck sp. [female, winter]"
  owl      | "Owl sp. (by Otter, Jay, winter)"
  rose     | `Rosa "Frensham"`
  pike     | `Pike (12", dead)`
  unclosed | "Newt sp. (larva"
}

type Gesture =
  | type_in
  | paste
  | correct
  | clear
  | give_up_correcting
  | remove
  | click_an_offer
  | arrow_to_an_offer
  | point_at_an_offer
  | press_enter

fn one_of<T: Copy>(items: [T], edit rng: random.Rng) -> T { items[rng.below(items.size)] }

// Types a record, and ends it with a comma, with Enter or by leaving the field.
fn type_record(tab: BrowserTab, record: Str, edit rng: random.Rng) {
  tab.type("Species found", record)
  match rng.below(3) {
    0 if record != Find.unclosed.written => tab.press(",")
    1 => tab.focus("Notes")
    else => tab.press("enter")
  }
}

// Makes the gesture, and does to `meant` what she means by it.
fn make(tab: BrowserTab, gesture: Gesture, edit meant: List<Text>, edit rng: random.Rng) {
  find = Text(one_of(Find.all, edit rng).written)
  position = rng.below(max(1, meant.size))
  chip = css(".chip:nth-of-type({position + 1})")
  match gesture {
    :type_in => {
      type_record(tab, find, edit rng)
      meant.push_unique(find)
    }
    :paste => {
      listed = Find.all.filter(_ => rng.below(3) == 0).map(it => Text(it.written))
      tab.paste("Species found", listed.join(one_of(["\r\n", "\t", "; ", ","], edit rng)))
      tab.press("enter")
      for record in listed { meant.push_unique(record) }
    }
    :correct | :clear if not meant.is_empty() => {
      tab.click(chip)
      type_record(tab, if gesture == :correct { find } else { "" }, edit rng)
      _ = meant.remove(position)
      if gesture == :correct and not meant.has(find) { meant.insert(position, find) }
    }
    :give_up_correcting if not meant.is_empty() => {
      tab.click(chip)
      press_keys(tab, " (a, b")
      tab.press("escape")
    }
    :remove if not meant.is_empty() => tab.click("Remove: {meant.remove(position)}")
    :click_an_offer | :arrow_to_an_offer | :point_at_an_offer => {
      tab.focus("Notes")
      tab.click("Species found")
      name = copy (tab.texts(css("[role=option]")).last() else return)
      match gesture {
        :click_an_offer => tab.click(role(:option, name))
        :arrow_to_an_offer => arrow_to(tab, name)
        else => tab.hover(role(:option, name))
      }

      tab.press("enter")
      if gesture != :point_at_an_offer { meant.push_unique(name) }
    }
    else => tab.press_in("Species found", "enter")
  }
}

// Each run takes seconds in Chromium, so there are a few long ones in place of many short ones.
test "whatever she does in the field, the visit has just the records that she meant" {
  set_time_limit(180s)
  var rng = random.new(each(1, 2, 3, 4, 5, 6))
  tab = open_four_visits()
  start_visit(tab, "Wood", date: "2026-11-01")
  var meant = List<Text>()
  for _ in 0..30 {
    make(tab, one_of(Gesture.all, edit rng), edit meant, edit rng)
    expect tab.count(css(".chip")) == meant.size
  }

  expect saved_records(tab) == meant
}
