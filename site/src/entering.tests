// A visit is saved with just the records that she entered or chose, each whole.
import random
import test_tabs { BrowserTab, css, role }
import ./rules/helpers { visit_to }
import ./rules/visit { Visit }
import ./steps { effort_rows, figures, open_site, saved_records, start_visit, take_steps }

with test_tabs

const field = "Species found"

fn open_wood() -> BrowserTab {
  open_site([
    visit_to("Wood", "2026-01-10", "Wren, Robin, Jay"),
    visit_to("Wood", "2026-04-10", "Wren, Robin, Treecreeper"),
    visit_to("Wood", "2026-07-10", "Wren, Robin"),
    visit_to("Wood", "2026-10-10", "Wren, Robin"),
  ])
}

fn click_record(tab: BrowserTab, record: Str) { tab.click(css(".chip", showing: record)) }

fn arrow_to(tab: BrowserTab, offered: Str) {
  for _ in 0..10 {
    tab.press("down")
    if tab.texts(css("[role=option][aria-selected=true]")) == [offered] { return }
  }

  panic("it's offered")
}

test "Enter after a list that's typed or pasted adds no other species" {
  set_time_limit(120s)
  tab = open_wood()
  start_visit(tab, "Wood", date: "2026-11-01")
  tab.click(field)
  if each(true, false) { tab.type(field, "Wren, Robin,") } else { tab.paste(field, "Wren, Robin") }
  tab.press("enter")
  expect saved_records(tab) == ["Wren", "Robin"]
  expect figures(tab) == ["4", "5", "80%", "5"] and tab.texts(css(".answer h1")) == ["Not yet."]
}

test "Enter in the empty field adds a name only if she has just moved to it with the arrows" {
  set_time_limit(120s)
  tab = open_wood()
  start_visit(tab, "Wood", date: "2026-11-01")
  tab.click(field)
  way = each("nothing", "hover", "arrows", "arrows and Escape", "click")
  if way == "hover" { tab.hover(role(:option, "Jay")) }
  if way.starts_with("arrows") { arrow_to(tab, "Jay") }
  if way.ends_with("Escape") { tab.press("escape") }
  if way == "click" { tab.click(role(:option, "Jay")) }
  for _ in 0..2 { tab.press("enter") }
  expect saved_records(tab).join(",") == if way is "arrows" | "click" { "Jay" } else { "" }
}

test "clearing a record's text and pressing Enter puts nothing in its place" {
  set_time_limit(120s)
  tab = open_wood()
  take_steps(tab, "Visits|Edit Wood, Jul 10, 2026")
  click_record(tab, "Wren")
  for _ in "Wren".chars { tab.press("backspace") }
  tab.press("enter")
  expect saved_records(tab) == ["Robin"]
}

fn press_keys(tab: BrowserTab, text: Str) {
  for letter in text.chars {
    tab.press(if letter == ' ' { Text("space") } else { "{letter}" })
  }
}

const beside_the_gull: List<Text> = ["Otter", "Water vole", "Kingfisher"]

// Opens the form on a visit that has the gull and three others, and may not have been saved yet.
fn open_gull_visit(gull: Text, is_saved: Bool) -> BrowserTab {
  found = [gull] + beside_the_gull
  if is_saved {
    tab = open_site([Visit { ..visit_to("Pond", "2026-11-01", ""), found }])
    take_steps(tab, "Visits|Edit Pond, Nov 1, 2026")
    return tab
  }

  tab = open_site([])
  start_visit(tab, "Pond", date: "2026-11-01")
  tab.type(field, "{found.join(", ")},")
  tab
}

test "changing a word in a record's brackets changes no other record" {
  set_time_limit(120s)
  tab = open_gull_visit("Gull sp. (adult, winter)", each(true, false))
  click_record(tab, "Gull sp.")
  tab.press("left")
  for _ in "winter".chars { tab.press("backspace") }
  press_keys(tab, "summer")
  expect saved_records(tab) == ["Gull sp. (adult, summer)"] + beside_the_gull
  expect effort_rows(tab, from: "Visits")[0].starts_with("1 | 0 | 1.00 | 4 | ")
}

test "nor does typing brackets after a record" {
  set_time_limit(120s)
  tab = open_gull_visit("Gull sp.", each(true, false))
  click_record(tab, "Gull sp.")
  press_keys(tab, " (adult, winter)")
  expect saved_records(tab) == ["Gull sp. (adult, winter)"] + beside_the_gull
}

test "nor does a new record that closes a bracket which an earlier one left open" {
  tab = open_gull_visit("Gull sp. (adult", true)
  tab.type(field, "Teal male)")
  expect saved_records(tab) == ["Gull sp. (adult"] + beside_the_gull + ["Teal male)"]
}

test "a double quote in a pasted list changes no other record" {
  set_time_limit(120s)
  gulls: List<Text> = ["Herring gull (Larus argentatus, adult)", "Common gull (Larus canus, adult)"]
  tab = open_site([Visit { ..visit_to("Wood", "2026-05-01", ""), found: gulls }])
  start_visit(tab, "Wood", date: "2026-11-01")
  meant = [Text(each(`Rosa "Frensham"`, `Pike 12"`))] + gulls + ["Otter"]
  tab.paste(field, meant.join(each("\n", ", ")))
  expect saved_records(tab) == meant and figures(tab) == ["4", "5", "80%", "2"]
}

// These have the same beginnings and ends, brackets that don't match, and quotes.
table Find | written: Str {
  unopened | "1) Coot (adult, winter)"
  jay      | "Jay"
  otter    | "Otter"
  winter   | "Gull sp. (adult, winter)"
  summer   | "Gull sp. (adult, summer)"
  duck     | "Duck sp. [female, winter]"
  owl      | "Owl sp. (by Otter, Jay, winter)"
  rose     | `Rosa "Frensham"`
  pike     | `Pike (12", dead)`
  unclosed | "Newt sp. (larva"
}

type Gesture =
  | type_in
  | paste
  | correct
  | clear
  | give_up_correcting
  | remove
  | click_an_offer
  | arrow_to_an_offer
  | point_at_an_offer
  | press_enter

fn one_of<T: Copy>(items: [T], edit rng: random.Rng) -> T { items[rng.below(items.size)] }

// Types a record, and ends it with a comma, with Enter or by leaving the field.
fn type_record(tab: BrowserTab, record: Str, edit rng: random.Rng) {
  tab.type(field, record)
  match rng.below(3) {
    0 if record != Find.unclosed.written => tab.press(",")
    1 => tab.focus("Notes")
    else => tab.press("enter")
  }
}

// Makes the gesture, and does to `meant` what she means by it.
fn make(tab: BrowserTab, gesture: Gesture, edit meant: List<Text>, edit rng: random.Rng) {
  find = Text(one_of(Find.all, edit rng).written)
  position = rng.below(max(1, meant.size))
  chip = css(".chip:nth-of-type({position + 1})")
  match gesture {
    :type_in => {
      type_record(tab, find, edit rng)
      meant.push_unique(find)
    }
    :paste => {
      listed = Find.all.filter(_ => rng.below(3) == 0).map(it => Text(it.written))
      tab.paste(field, listed.join(one_of(["\r\n", "\t", "; ", ","], edit rng)))
      tab.press("enter")
      for record in listed { meant.push_unique(record) }
    }
    :correct | :clear if not meant.is_empty() => {
      tab.click(chip)
      type_record(tab, if gesture == :correct { find } else { "" }, edit rng)
      _ = meant.remove(position)
      if gesture == :correct and not meant.has(find) { meant.insert(position, find) }
    }
    :give_up_correcting if not meant.is_empty() => {
      tab.click(chip)
      press_keys(tab, " (a, b")
      tab.press("escape")
    }
    :remove if not meant.is_empty() => tab.click("Remove: {meant.remove(position)}")
    :click_an_offer | :arrow_to_an_offer | :point_at_an_offer => {
      tab.focus("Notes")
      tab.click(field)
      name = copy (tab.texts(css("[role=option]")).last() else return)
      match gesture {
        :click_an_offer => tab.click(role(:option, name))
        :arrow_to_an_offer => arrow_to(tab, name)
        else => tab.hover(role(:option, name))
      }

      tab.press("enter")
      if gesture != :point_at_an_offer { meant.push_unique(name) }
    }
    else => tab.press_in(field, "enter")
  }
}

// Each run takes seconds in Chromium, so there are a few long ones in place of many short ones.
test "whatever she does in the field, the visit has just the records that she meant" {
  set_time_limit(180s)
  var rng = random.new(each(1, 2, 3, 4, 5, 6))
  tab = open_wood()
  start_visit(tab, "Wood", date: "2026-11-01")
  var meant = List<Text>()
  for _ in 0..30 {
    make(tab, one_of(Gesture.all, edit rng), edit meant, edit rng)
    expect tab.count(css(".chip")) == meant.size
  }

  expect saved_records(tab) == meant
}
