// Short ways to write the values that the tests of the rules need.
import time
import ./analysis { Analysis }
import ./groups { Ruling }
import ./names { Name, Reading }
import ./preview { Preview }
import ./results { Results }
import ./samples { Catalog }
import ./survey { Plan, Survey }
import ./survey_types { SurveyType }
import ./tally { Minutes }
import ./visit { Conditions, Visit, first_type_id }

pub fn name(written: Str) -> Name { Name.read(written) else panic("that isn't a name") }

pub fn reading(written: Str) -> Reading { Reading.of(written) else panic("that isn't a name") }

pub fn ruling(member: Str, group: Str, is_member: Bool = true) -> Ruling {
  Ruling { member: name(member), group: name(group).key, is_member }
}

pub fn day(written: Str) -> time.Date { time.Date.parse(written) else panic("that isn't a date") }

// The names that were found are separated by commas. The visit's id is its habitat and its date.
pub fn visit_to(habitat: Str, date: Str, found: Str, minutes: Minutes = 60) -> Visit {
  Visit {
    id: "{habitat} {date}",
    date: day(date),
    habitat,
    minutes,
    conditions: Conditions { sky: :sunny, wind: :calm },
    found: found.split(',').list().map(part => Text(part)),
  }
}

pub fn survey_of(visits: [Visit], plan: Plan = Plan { title: "Test site" }) -> Survey {
  var made = Survey(plan)
  for one in visits { made.save_visit(one) }
  made
}

// These two are for a site's first type.
pub fn analysis_of(site: Survey) -> Analysis { Results.of(site).types[0] }

pub fn preview_of(site: Survey, id: Str, habitat: Str, found: [Text]) -> Preview {
  Preview.of(Catalog.of(site), site, id, first_type_id, habitat, found)
}

pub fn birds() -> SurveyType { SurveyType { id: first_type_id, name: "Birds" } }

pub fn bats() -> SurveyType {
  SurveyType { id: "bats", name: "Bats", seasons: [:summer, :autumn] }
}

pub fn for_bats(one: Visit) -> Visit { Visit { ..one, id: "Bats {one.id}", type_id: bats().id } }

// A site that has Birds and Bats. A visit is for birds unless it says otherwise.
pub fn birds_and_bats(visits: [Visit]) -> Survey {
  var made = survey_of([])
  made.set_types([birds(), bats()]) catch _ { panic("those types suit any site") }
  for one in visits { made.save_visit(one) }
  made
}

// A busy site with six types, whose names are as long as hers might be.
pub fn six_types() -> Survey {
  var made = survey_of([])
  titles = [
    "Breeding birds",
    "Bat transects",
    "Plants",
    "Great crested newts",
    "Reptiles",
    "Terrestrial and aquatic invertebrates",
  ]
  types = List.filled_by(6, i => SurveyType { id: "{i}", name: titles[i] })
  made.set_types(types) catch _ { panic("those types suit any site") }
  for habitat in ["Wet woodland", "Unimproved calcareous grassland beside the old railway"] {
    for i, it in types {
      for one in year_in(habitat, ["A, B", "A, C", "A, B", "A", "Gull sp."]).first_items(5 - i) {
        made.save_visit(Visit { ..one, id: "{i} {one.id}", type_id: it.id })
      }
    }
  }

  made
}

// Five visits that take in every season, each of which found what's given for it.
pub fn year_in(habitat: Str, found: [Str; 5]) -> List<Visit> {
  dates = ["2026-01-10", "2026-04-10", "2026-05-10", "2026-07-10", "2026-10-10"]
  List.filled_by(5, i => visit_to(habitat, dates[i], found[i]))
}

// Records with commas and brackets, as they might be typed in one list.
pub table Typed | written: Str {
  wren          | "Wren"
  low_call      | "Pipistrelle (45 kHz)"
  unclosed      | "Duck sp. (female"
  two_parts     | "Gull sp. (adult, winter)"
  many_parts    | "Unidentified newt [larva, dead (one, dry), x2]"
  two_asides    | "Carex spp. (wet, shaded) (no fruit, 3)"
  numbered      | "Carex sp. 2 (wet, shaded)"
}

// Generated tests join these to make odd records.
const pieces: List<Text> = [
  "Gull",
  " sp",
  "p",
  ".",
  " ",
  "(",
  ")",
  "[",
  "?",
  "2",
  "é",
  " cf",
  "idae",
  "-",
  " great",
  " possible",
  "/",
  "\u{a0}",
]

pub type Piece = Int where 0 <= it < pieces.size

pub fn record_of(drawn: [Piece]) -> Text { drawn.map(piece => pieces[piece]).join("") }
