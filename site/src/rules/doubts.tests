// However she writes a doubt, the survey must count as it does with the plainest way to write it.
import json
import ./analysis { Analysis }
import ./helpers { analysis_of, survey_of, visit_to }
import ./names { Name, Reading }
import ./names/remarks { cut_remark }
import ./report { Sheet }
import ./results { Results }
import ./survey { Survey }
import ./visit { Visit }

// The visits go to two habitats in turn.
fn site_of(visits: [List<Text>]) -> Survey {
  survey_of(List.filled_by(visits.size, i => Visit {
    ..visit_to(if i % 2 == 0 { "Wood" } else { "Pond" }, "2026-05-{10 + i}", ""),
    found: visits[i],
  }))
}

fn report_of(site: Survey) -> (Sheet, Sheet, List<Text>) {
  analysis = analysis_of(site)
  (
    report.effort_and_findings(Results.of(site)),
    report.species_recorded(Results.of(site)),
    report.limitations(analysis),
  )
}

table Species | written: Str {
  fox         | "Fox"
  marten      | "Pine marten"
  latin       | "Pine marten (Martes martes)"
  nigra       | "Carex nigra"
  sedge       | "Sedge"
  low_call    | "Pipistrelle (45 kHz)"
  woodpecker  | "Great sp. woodpecker"
}

// None of these makes a name vague, but most could be taken for a species or a group.
table Note | written: Str {
  blank    | ""
  sign     | "scat"
  sex      | "female"
  species  | "Fox"
  genus    | "Carex"
  family   | "Mustelidae"
  numbered | "Carex sp. 2"
  place    | "in Carex sp. tussock"
  choice   | "scat/print"
  nested   | "roadkill (old), x2"
}

table Doubt  | before: Str   | after: Str {
  query      | " ("          | "?)"
  leading    | "(?"          | ")"
  square     | " ["          | " ?]."
  unclosed   | " ("          | "?"
  possible   | " (possible " | ")"
  probable   | " ("          | " PROBABLE)"
  both       | " (Probable " | "?)"
  with_aside | " ("          | "?) (Fox)"
}

data Record { species: Species, note: Note, doubt: Doubt? }
type Records = List<Record> where it.size <= 5
type Visits = List<Records> where it.size <= 4

fn Record.written(self) -> Text {
  "{@species.written}{@doubt?.before else " ("}{@note.written}{@doubt?.after else ")"}"
}

fn Record.queried(self) -> Text {
  if @doubt is none { @written() } else { "{@species.written}?" }
}

test "whatever doubted brackets say, the report is that of a question mark" (visits: Visits) {
  set_time_limit(120s)
  expect report_of(site_of(visits.map(records => records.map(record => record.written()))))
    == report_of(site_of(visits.map(records => records.map(record => record.queried()))))
}

test "a hedge counts as a question mark, wherever it stands" (species: Species, note: Note) {
  hedge = each("Possible", "probable", "PROBABLE:")
  name = species.written
  for written in ["{hedge} {name}", "{name} {hedge}", "{hedge} {name} ({note.written})"] {
    expect Name.read(written) == Name.read(written.replace(hedge, "?"))
    expect Name.read(written)?.is_vague == true
  }
}

test "a remark after sp. changes nothing, on either side of the closing bracket" (note: Note) {
  set_time_limit(120s)
  start = each("Sedge (Carex sp.", "Sedge (wet) [Carex SPP", "Carex (sp.", "Bat (large Myotis sp")
  close = if start.has('[') { "]" } else { ")" }
  plain = "{start}{close}"
  for written in [
    "{start} {note.written}{close}",
    "{start} on {note.written}?{close}",
    "{start}, {note.written}{close} (dry).",
    "{plain} {note.written}",
  ] {
    expect Reading.of(written) == Reading.of(plain) and cut_remark(written).0 == plain
  }
}

// What each one offers is written out by hand, and so is a group that all of those are in.
table Choice | written: Str                      | offers: Str                               | group: Str {
  adjectives | "Common/Soprano pipistrelle"      | "Common pipistrelle, Soprano pipistrelle" | "Bat sp."
  epithets   | "Carex nigra/acuta"               | "Carex nigra, Carex acuta"                | "Carex sp."
  three      | "Carex nigra/acuta/flacca"        | "Carex nigra, Carex acuta, Carex flacca"  | "Carex sp."
  words      | "Stoat/Weasel"                    | "Stoat, Weasel"                           | ""
  in_full    | "Common frog/Common toad"         | "Common frog, Common toad"                | ""
  warblers   | "Reed/Sedge warbler"              | "Reed warbler, Sedge warbler"             | "Warbler sp."
  long       | "Herring/Great black-backed gull" | "Herring gull, Great black-backed gull"   | "Gull sp."
  genera     | "Myotis/Plecotus sp."             | "Myotis nattereri, Plecotus auritus"      | "Bat sp."
}

const bystanders: List<Text> = ["Nathusius' pipistrelle", "Reed", "Common reed", "Common gull"]
const wider_groups: List<Text> = ["Bat sp.", "Carex sp.", "Warbler sp.", "Gull sp.", "Toad sp."]

fn count_of(found: [Text]) -> Int {
  analysis_of(survey_of([visit_to("Wood", "2026-05-01", found.join(","))])).site.progress.seen()
}

fn Choice.species(self) -> List<Text> { @offers.split_text(", ").map(species => Text(species)) }

test "a name with a slash adds a species just if none that it offers is listed" (choice: Choice) {
  set_time_limit(120s)
  written = each(
    Text(choice.written),
    choice.written.replace("/", " / "),
    "{choice.written.replace("/", "?/possible ")} (heard/seen)",
  )
  for other in Choice.all.flat_map(it => it.species()) + bystanders {
    expect count_of([written, other]) == if choice.species().has(other) { 1 } else { 2 }
  }
}

// Otherwise a frog would cover "Toad sp." by way of "Common frog/Common toad".
test "a name with a slash is in a group just if all that it offers are" (choice: Choice) {
  for group in wider_groups {
    expect count_of([choice.written, group]) == if group == choice.group { 1 } else { 2 }
  }
}

test "a count or a nil on any saved visit changes nothing in the report" (
  visits: Visits,
  count: u64,
) {
  set_time_limit(120s)
  nothing = each("{count}", "0{count}{count}", Text("NIL"), Text("None."), Text("nothing"))
  found = visits.map(records => records.map(record => record.written()))
  plain = json.encode(site_of(found))
  padded = json.encode(site_of(found.map(records => records + ["Padding"])))
  expect report_of(json.decode<Survey>(padded.replace("Padding", nothing)))
    == report_of(json.decode<Survey>(plain))
}
