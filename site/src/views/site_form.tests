import test_tabs { BrowserTab, css, open_tab }
import ../rules/helpers { bats, birds, for_bats, visit_to }
import ../rules/survey_types { SurveyType }
import ../steps {
  alerts, limit_in_form, open_birds_and_bats, open_limited_pond, open_site, open_split_site, set_up,
  stored_site, take_steps,
}

with test_tabs

// Both types have visited the wood, and just Birds the pond.
fn open_wood_and_pond() -> BrowserTab {
  wood = visit_to("Wood", "2026-06-01", "")
  open_birds_and_bats([wood, for_bats(wood), visit_to("Pond", "2026-06-02", "")])
}

fn left_out(tab: BrowserTab) -> List<List<Text>> { stored_site(tab).types.map(it => it.left_out) }

test "types are added, renamed and removed, and each has its own target and seasons" {
  set_time_limit(120s)
  tab = open_site([])
  set_up(
    tab,
    "Survey type 1= Birds|Add a survey type|Survey type 2=Bats|Winter for Bats|Target for Bats=75",
  )
  expect stored_site(tab).types.map(it => (it.name, it.target, it.seasons.size))
    == [("Birds", 90, 4), ("Bats", 75, 3)]
  take_steps(tab, "Sites|Habitats and surveys")
  expect tab.value("Target for Bats") == "75"
    and tab.texts(css("form label strong")) == ["90%", "75%"]
  expect tab.is_checked("Winter for Birds") and not tab.is_checked("Winter for Bats")
  take_steps(tab, "Remove survey type 1|Remove survey type 1")
  expect alerts(tab) == ["The last survey type can't be removed."]
  tab.click("Save site")
  expect stored_site(tab).types.map(it => it.name) == ["Bats"]
}

test "two types can swap names, and each keeps its visits" {
  tab = open_wood_and_pond()
  before = stored_site(tab)
  set_up(tab, "Survey type 1=Bats|Survey type 2=Birds")
  expect stored_site(tab).types.map(it => (it.id, it.name))
    == [(birds().id, "Bats"), (bats().id, "Birds")]
  expect stored_site(tab).visits == before.visits
}

test "a habitat is taken out and put back, even as it's added or renamed" {
  set_time_limit(120s)
  tab = open_wood_and_pond()
  set_up(tab, "Habitat 2=Lake|Lake for Bats|Add a habitat|Habitat 3=Heath|Heath for Birds")
  expect left_out(tab) == [["Heath"], ["Lake"]]
  set_up(tab, "Lake for Bats")
  expect left_out(tab) == [["Heath"], []]
  set_up(tab, "Remove habitat 3|Add a habitat|Habitat 3=Fen")
  expect left_out(tab) == [[], []]
}

test "a removal is refused if it would leave a habitat in no type, or a type with no habitat" {
  set_time_limit(120s)
  (steps, reason) = each(
    ("Remove survey type 3", "Heath has to be in at least one survey type."),
    ("Remove habitat 3", "Moths has to cover at least one habitat."),
    ("Survey type 3= ", "A survey type can't be left without a name."),
    ("Add a survey type", "A survey type can't be left without a name."),
  )
  tab = open_wood_and_pond()
  set_up(
    tab,
    "Add a habitat|Habitat 3=Heath|Heath for Birds|Heath for Bats|Add a survey type|Survey type 3=Moths|Wood for Moths|Pond for Moths",
  )
  before = stored_site(tab)
  set_up(tab, steps)
  expect alerts(tab) == [reason] and stored_site(tab) == before and before.types.size == 3
}

test "the form keeps what another tab did to the types meanwhile" {
  set_time_limit(120s)
  (tab, other) = (open_wood_and_pond(), open_tab("/"))
  set_up(tab, "Add a habitat|Habitat 3=Heath|Add a survey type|Survey type 3=Moths")
  take_steps(tab, "Sites|Habitats and surveys|Target for Bats=75|Pond for Bats|Target for Moths=60")
  set_up(
    other,
    "Survey type 2=Bat walks|Spring for Bat walks|Habitat 2=Lake|Heath for Birds|Remove survey type 3|Add a survey type|Survey type 3=Plants|Target for Birds=80",
  )
  tab.click("Save site")
  types = stored_site(other).types
  expect types.map(it => it.name) == ["Birds", "Bat walks", "Plants"]
  expect types[0] == SurveyType { ..birds(), target: 80, left_out: ["Heath"] }
  expect (types[1].target, types[1].seasons.size, types[1].left_out) == (75, 3, ["Lake"])
}

test "the form is named as its menu item is, even with one type" {
  tab = open_site([])
  take_steps(tab, "Sites|Habitats and surveys")
  expect tab.texts(css("form h2")) == ["Habitats and surveys"]
}

fn limits(tab: BrowserTab) -> List<Int?> {
  stored_site(tab).types.map(it => it.species_limit.map(limit => Int(limit)))
}

test "each type has its own limit, which starts blank and can be cleared" {
  set_time_limit(120s)
  tab = open_wood_and_pond()
  set_up(tab, "Most species possible for Birds=9999|Most species possible for Bats= 1 ")
  expect limits(tab) == [9999, 1]
  take_steps(tab, "Sites|Habitats and surveys|Add a survey type|Survey type 3=Moths")
  expect ["Birds", "Bats", "Moths"].map(it => tab.value("Most species possible for {it}"))
    == ["9999", "1", ""]
  take_steps(tab, "Most species possible for Birds= |Save site")
  expect limits(tab) == [none, 1, none]
}

test "a limit that's refused names its type" {
  tab = open_wood_and_pond()
  set_up(tab, "Most species possible for Bats={each("1e3", "7 8", "99999999999999999999")}")
  expect alerts(tab) == [
    "Give the most species possible for Bats as a whole number from 1 to 9999, or leave it blank.",
  ]
  expect limits(tab) == [none, none]
}

test "the form keeps a limit that another tab set or cleared meanwhile" {
  set_time_limit(120s)
  (tab, other) = (open_wood_and_pond(), open_tab("/"))
  set_up(tab, "Most species possible for Bats=18|Add a survey type|Survey type 3=Newts")
  take_steps(tab, "Sites|Habitats and surveys|Most species possible for Newts=3")
  set_up(other, "Most species possible for Birds=600|Most species possible for Bats=")
  tab.click("Save site")
  expect limits(other) == [600, none, 3]
}

test "a limit that isn't a whole number from 1 to 9999 is refused with the reason" {
  set_time_limit(120s)
  tab = open_limited_pond()
  set_up(tab, "Most species possible={each("0", "-3", "7.5", "seven", "10000")}")
  expect alerts(tab)
    == ["Give the most species possible as a whole number from 1 to 9999, or leave it blank."]
  tab.click("Cancel")
  expect limit_in_form(tab) == "7"
}

test "each mistake in setting up is refused with its reason, and changes nothing" {
  set_time_limit(180s)
  (steps, reason) = each(
    ("Remove survey type 2", "Bats has visits, so it can't be removed."),
    (
      "Add a survey type|Survey type 3=bats|Save site",
      "Two survey types can't have the same name, “Bats”.",
    ),
    ("Summer for Bats|Autumn for Bats|Save site", "Choose at least one season for Bats."),
    ("Wood for Bats|Save site", "Wood can't be taken out of Bats, which has visits there."),
    (
      "Add a habitat|Habitat 2=Pond|Pond for Birds|Pond for Bats|Save site",
      "Pond has to be in at least one survey type.",
    ),
  )
  tab = open_split_site()
  before = stored_site(tab)
  take_steps(tab, "Sites|Habitats and surveys|{steps}")
  expect alerts(tab) == [reason]
  tab.click("Save site")
  expect stored_site(tab) == before
}
