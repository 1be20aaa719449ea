// Whatever remark she writes after a name, the survey must count as if she had left it out.
import ./analysis { Analysis }
import ./backup
import ./helpers { analysis_of, name, preview_of, survey_of, visit_to }
import ./preview { Preview }
import ./report
import ./results { Results }
import ./survey { Survey }
import ./visit { Visit }

// Any text may follow a name that ends in "sp.". Only brackets may follow the other vague ones, or
// a numbered species.
type Follower = nothing | brackets | anything

table Find    | written: Str            | is_vague: Bool | takes: Follower {
  herring     | "Herring gull"          | false          | :nothing
  nigra       | "Carex nigra"           | false          | :nothing
  numbered    | "Carex sp. 2"           | false          | :brackets
  lettered    | "Carex sp. A"           | false          | :brackets
  tight_tag   | "Gull sp.12"            | false          | :brackets
  low_call    | "Pipistrelle (45 kHz)"  | false          | :nothing
  high_call   | "Pipistrelle (55 kHz)"  | false          | :nothing
  flycatcher  | "Sp. flycatcher"        | false          | :nothing
  great_tit   | "Great tit"             | false          | :nothing
  woodpecker  | "Great sp. woodpecker"  | false          | :nothing
  gull        | "Gull sp."              | true           | :anything
  large_gull  | "large gull SP"         | true           | :anything
  sedges      | "Carex spp."            | true           | :anything
  bat         | "Bat (sp.)"             | true           | :anything
  nameless    | "Unidentified gull"     | true           | :brackets
  queried     | "Gull?"                 | true           | :brackets
  spelled_out | "Tit species"           | true           | :brackets
  compared    | "Carex cf. nigra"       | true           | :brackets
  aggregate   | "Rubus fruticosus agg." | true           | :brackets
  family      | "Syrphidae"             | true           | :brackets
}

// The parts of a remark, most of which would mean something in a name.
table Part | written: Str {
  stage    | "juvenile"
  count    | "2"
  letter   | "A"
  sex      | "♀"
  marker   | "sp."
  doubt    | "cf."
  query    | "?"
  species  | "Herring gull"
  aside    | "(dead)"
  comma    | "wet, cold"
}

type Wrapping = bare | round | square | tight | doubled
type Parts = List<Part> where it.size <= 3
data Record { find: Find, parts: Parts, wrapping: Wrapping }
type Records = List<Record> where it.size <= 5
type Visits = List<Records> where it.size <= 6

fn Record.plain(self) -> Text { @find.written }

fn Record.remarked(self) -> Text {
  if @find.takes == :nothing or @parts.is_empty() { return @plain() }
  words = @parts.map(part => Text(part.written)).join(" ")
  is_numbering = @parts[0] is :count | :letter and @parts[1..].all(part => part == :aside)
  match @wrapping {
    :bare if @find.takes == :anything and not is_numbering => "{@plain()} {words}"
    :bare | :round => "{@plain()} ({words})"
    :square => "{@plain()} [{words}]"
    :tight => "{@plain()}({words})"
    :doubled => "{@plain()} ({words}) ({words})"
  }
}

fn site_of(visits: [Records], write: fn(Record) -> Text) -> Survey {
  survey_of(List.filled_by(visits.size, i => Visit {
    ..visit_to(if i % 3 == 2 { "Wood" } else { "Pond" }, "2026-05-{10 + i}", ""),
    found: visits[i].map(write),
  }))
}

fn curves(analysis: Analysis) -> List<List<Int>> {
  (analysis.habitats + [analysis.site]).map(it => it.progress.steps.map(step => step.seen))
}

test "remarks change no curve, estimate, species list or report" (visits: Visits) {
  plain = Results.of(site_of(visits, record => record.plain()))
  remarked = Results.of(site_of(visits, record => record.remarked()))
  expect curves(remarked.types[0]) == curves(plain.types[0])
  expect report.effort_and_findings(remarked) == report.effort_and_findings(plain)
  expect report.species_recorded(remarked) == report.species_recorded(plain)
  expect report.limitations(remarked.types[0]) == report.limitations(plain.types[0])
}

test "a remark changes nothing that the form says of a name" (visits: Visits, next: Record) {
  site = site_of(visits, record => record.remarked())
  plain = preview_of(site, "next", "Pond", [next.plain()])
  remarked = preview_of(site, "next", "Pond", [next.remarked()])
  expect remarked.gained == plain.gained and remarked.standings.values() == plain.standings.values()
  expect remarked.vague_that_count().size == plain.vague_that_count().size
}

test "the proper species that count are just those that were written" (visits: Visits) {
  analysis = analysis_of(site_of(visits, record => record.remarked()))
  counted = analysis.site.progress.tally.species().filter(taxon => not taxon.name.is_vague)
  written = visits.flatten().filter(it => not it.find.is_vague).map(it => it.plain())
  expect counted.map(taxon => analysis.catalog.label(taxon)).sorted()
    == Set.of(written).keys().sorted()
}

test "a visit and its backup keep every remark as it was written" (visits: Visits) {
  site = site_of(visits, record => record.remarked())
  expect backup.restore(backup.write(site)) == site
  for i, records in visits {
    for record in records {
      if record.remarked() == record.plain() { continue }
      expect site.visits[i].found.has(record.remarked())
    }
  }
}

test "renaming counts as it would without remarks, and loses none" (
  visits: Visits,
  from: Find,
  to: Find,
) {
  var plain = site_of(visits, record => record.plain())
  var remarked = site_of(visits, record => record.remarked())
  plain.rename_species(name(from.written), to.written)
  remarked.rename_species(name(from.written), to.written)
  expect report.species_recorded(Results.of(remarked)) == report.species_recorded(Results.of(plain))
  for i, records in visits {
    log = "{remarked.visits[i].found.join(", ")} {remarked.visits[i].notes}"
    for record in records {
      expect log.contains(record.remarked().trim_prefix(record.plain()).trim())
    }
  }
}
