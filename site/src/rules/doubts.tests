// However she writes a doubt, the survey must count as it does with the plainest way to write it.
import ./analysis { Analysis }
import ./helpers { survey_of, visit_to }
import ./names { Name, Reading, cut_remark }
import ./report { Sheet }
import ./visit { Visit }

// The tables and the limitations, for visits that go to two habitats in turn.
fn report_on(visits: [List<Text>]) -> (Sheet, Sheet, List<Text>) {
  results = Analysis.of(survey_of(List.filled_by(visits.size, i => Visit {
    ..visit_to(if i % 2 == 0 { "Wood" } else { "Pond" }, "2026-05-{10 + i}", ""),
    found: visits[i],
  })))

  (
    report.effort_and_findings(results),
    report.species_recorded(results),
    report.limitations(results),
  )
}

table Species | written: Str {
  fox         | "Fox"
  marten      | "Pine marten"
  latin       | "Pine marten (Martes martes)"
  nigra       | "Carex nigra"
  sedge       | "Sedge"
  low_call    | "Pipistrelle (45 kHz)"
  woodpecker  | "Great sp. woodpecker"
}

// None of these makes a name vague, but most could be taken for a species or a group.
table Note | written: Str {
  blank    | ""
  sign     | "scat"
  sex      | "female"
  species  | "Fox"
  genus    | "Carex"
  family   | "Mustelidae"
  numbered | "Carex sp. 2"
  place    | "in Carex sp. tussock"
  choice   | "scat/print"
  nested   | "roadkill (old), x2"
}

table Doubt  | before: Str   | after: Str {
  query      | " ("          | "?)"
  leading    | "(?"          | ")"
  square     | " ["          | " ?]."
  unclosed   | " ("          | "?"
  possible   | " (possible " | ")"
  probable   | " ("          | " PROBABLE)"
  both       | " (Probable " | "?)"
  with_aside | " ("          | "?) (Fox)"
}

data Record { species: Species, note: Note, doubt: Doubt? }
type Records = List<Record> where it.size <= 5
type Visits = List<Records> where it.size <= 4

fn Record.written(self) -> Text {
  "{@species.written}{@doubt?.before else " ("}{@note.written}{@doubt?.after else ")"}"
}

fn Record.queried(self) -> Text {
  if @doubt is none { @written() } else { "{@species.written}?" }
}

test "whatever doubted brackets say, the report is that of a question mark" (visits: Visits) {
  set_time_limit(120s)
  expect report_on(visits.map(records => records.map(record => record.written())))
    == report_on(visits.map(records => records.map(record => record.queried())))
}

test "a hedge counts as a question mark, wherever it stands" (species: Species, note: Note) {
  hedge = each("Possible", "probable", "PROBABLE:")
  name = species.written
  for written in ["{hedge} {name}", "{name} {hedge}", "{hedge} {name} ({note.written})"] {
    expect Name.read(written) == Name.read(written.replace(hedge, "?"))
    expect Name.read(written)?.is_vague == true
  }
}

test "a remark after sp. changes nothing, on either side of the closing bracket" (note: Note) {
  set_time_limit(120s)
  start = each("Sedge (Carex sp.", "Sedge (wet) [Carex SPP", "Carex (sp.", "Bat (large Myotis sp")
  close = if start.has('[') { "]" } else { ")" }
  plain = "{start}{close}"
  for written in [
    "{start} {note.written}{close}",
    "{start} on {note.written}?{close}",
    "{start}, {note.written}{close} (dry).",
    "{plain} {note.written}",
  ] {
    expect Reading.of(written) == Reading.of(plain) and cut_remark(written).0 == plain
  }
}
