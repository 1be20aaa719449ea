// The tables and the words of the report. The screen, the clipboard and a CSV file all get the same
// cells.
import csv
import ./analysis { Analysis, Coverage }
import ./checklist
import ./estimate { Estimate }
import ./limit_wording
import ./progress { Progress }
import ./results { Results, all_surveys }
import ./verdict { fewest_visits }
import ./wording

pub data Heading { key label: Text, is_numeric: Bool = false }

// `subtotals` has the positions of the rows that sum up one of several types.
pub data Sheet {
  title: Text,
  headings: List<Heading>,
  rows: List<List<Text>>,
  subtotals: List<Int> = [],
}

table Column   | label: Str        | is_numeric: Bool {
  survey       | "Survey"          | false
  habitat      | "Habitat"         | false
  period       | "Period"          | false
  visits       | "Visits"          | true
  empty_visits | "Empty visits"    | true
  hours        | "Hours"           | true
  seen         | "Species seen"    | true
  once         | "Seen once"       | true
  twice        | "Seen twice"      | true
  total        | "Estimated total" | true
  range        | "95% range"       | true
  complete     | "Complete"        | true
  assessment   | "Assessment"      | false
}

const no_figure = "n/a"

// Each type has a row for each of its habitats, and then one for its whole site. If there are
// several, the last row has their totals.
pub fn effort_and_findings(results: Results) -> Sheet {
  var rows = List<List<Text>>(), subtotals = List<Int>()
  for it in results.types {
    for coverage in it.habitats + [it.site] {
      if results.is_combined() and coverage.habitat is none { subtotals.push(rows.size) }
      made = coverage.progress
      rows.push(row(it.name, coverage.title(), made, made.estimate, coverage.verdict.label))
    }
  }

  if results.is_combined() {
    assessment = if results.is_finished() { "Enough" } else { "Surveys unfinished" }
    rows.push(row(all_surveys, results.types[0].site.title(), results.pooled, none, assessment))
  }

  Sheet {
    title: "Effort and findings",
    headings: Column.all.map(column => Heading {
      label: column.label,
      is_numeric: column.is_numeric,
    }),
    rows,
    subtotals,
  }.showing(Column.survey.label, results.is_combined())
}

fn row(
  survey: Str,
  place: Str,
  made: Progress,
  estimate: Estimate?,
  assessment: Str,
) -> List<Text> {
  Column.all.map(column => match column {
    :survey => Text(survey)
    :habitat => Text(place)
    :period => period(made)
    :visits => "{made.tally.visits}"
    :empty_visits => "{made.empty_visits()}"
    :hours => (F64(made.tally.minutes) / 60.0).to_fixed(2)
    :seen => "{made.seen()}"
    :once => "{made.tally.counts().once}"
    :twice => "{made.tally.counts().twice}"
    :total => estimate.map(found => "{found.total}") else no_figure
    // A spreadsheet would take a range with a dash in it for a date.
    :range => (estimate?.range).map(range => "{range.low} to {range.high}") else no_figure
    :complete => estimate.map(found => "{found.percent()}%") else no_figure
    :assessment => Text(assessment)
  })
}

// Takes out the column that has this label, unless it's to be shown.
fn Sheet.showing(take self, label: Str, is_shown: Bool) -> Sheet {
  if is_shown { return self }
  position =
    @headings.find_where(heading => heading.label == label) else panic("it has that column")
  _ = @headings.remove(position)
  for edit cells in @rows { _ = cells.remove(position) }
  self
}

fn period(made: Progress) -> Text {
  first = made.steps.first()?.sample.visit.date else return no_figure
  last = made.steps[made.steps.size - 1].sample.visit.date
  if first == last { "{first}" } else { "{first} to {last}" }
}

pub fn species_recorded(results: Results) -> Sheet {
  Sheet {
    title: "Species recorded",
    headings: [
      Heading { label: "Name" },
      Heading { label: "Visits", is_numeric: true },
      Heading { label: "Surveys" },
      Heading { label: "Habitats" },
      Heading { label: "Counts as" },
    ],
    rows: checklist.entries(results).map(entry => {
      [
        entry.label,
        "{entry.visits}",
        entry.surveys.join(", "),
        entry.habitats.join(", "),
        entry.counts_as(),
      ].list()
    }),
  }.showing("Surveys", results.is_combined())
}

// The oldest visit comes first.
pub fn visits_made(results: Results) -> Sheet {
  Sheet {
    title: "Table of visits",
    headings: [
      Heading { label: "Date" },
      Heading { label: "Survey" },
      Heading { label: "Habitat" },
      Heading { label: "Minutes", is_numeric: true },
      Heading { label: "Weather" },
      Heading { label: "Notes" },
    ],
    rows: results.pooled.steps.map(step => {
      one = step.sample.visit
      survey = results.types.first_where(it => it.type_id == one.type_id)?.name
        else panic("every visit has a type")
      [
        "{one.date}",
        survey,
        one.habitat,
        "{one.minutes}",
        one.conditions.describe(),
        one.notes,
      ].list()
    }),
  }.showing("Survey", results.site_has_several_types)
}

pub fn Sheet.lines(self) -> List<List<Text>> { [@headings.map(heading => heading.label)] + @rows }

pub fn Sheet.to_csv(self) -> Text {
  var writer = csv.Writer.for_people(',')
  for line in @lines() { writer.write_row(line) }
  writer.take_text()
}

// The site's name, and the type's if the report is on one of several.
pub fn title(results: Results) -> Text {
  name = results.only_type()?.shown_name else return results.title
  "{results.title} - {name}"
}

pub fn summary(results: Results) -> Text {
  if results.only_type() is some(only) { return type_summary(only) }
  "{totals(results.title, results.pooled)} {wording.unfinished_types(results)}"
}

fn totals(subject: Str, made: Progress) -> Text {
  effort = "{wording.visits(made.tally.visits)} totaling {wording.duration(made.tally.minutes)}"
  "{subject} had {effort}, which recorded {made.seen()} species."
}

pub fn type_summary(analysis: Analysis) -> Text {
  made = analysis.site.progress
  site = analysis.plan.title
  whose = wording.for_type(analysis.shown_name)
  subject = if whose.is_empty() { site } else { "The survey of {site}{whose}" }
  recorded = totals(subject, made)
  found = made.estimate else return recorded
  range = found.range.map(likely => " (95% range {likely.low} to {likely.high})") else ""
  "{recorded} That is {found.percent()}% of an estimated {found.total}{range}, against a target of {analysis.plan.target}%."
}

// What a reader should know before relying on the figures.
pub fn limitations(analysis: Analysis) -> List<Text> {
  var notes = List<Text>()
  for coverage in analysis.habitats {
    if coverage.verdict.is_settled { continue }
    notes.push("{coverage.title()}: {shortcoming(coverage, analysis)}")
  }

  is_only_site_short = not analysis.site.verdict.is_settled
    and not analysis.habitats.is_empty()
    and analysis.habitats.all(coverage => coverage.verdict.is_settled)
  if is_only_site_short {
    why = "{wording.findings(analysis.site)} {wording.reason(analysis.site, analysis.plan)}"
    notes.push(
      "{analysis.site.title()}: Every habitat is finished, but the site as a whole falls short. {why}"
    )
  }

  places = analysis.habitats + [analysis.site]
  if limit_wording.effect(places, analysis.species_limit, analysis.shown_name) is some(note) {
    notes.push(note)
  }

  rangeless = wording.places_where(places, found => found.counts.once < 2)
  if not rangeless.is_empty() {
    notes.push(
      "There is no 95% range for {wording.listing(rangeless, joiner: "or")}, because fewer than two species were seen just once there. Species may still have been missed."
    )
  }

  steps = analysis.site.progress.steps
  poor = steps.count(step => step.sample.visit.conditions.are_poor())
  if poor > 0 {
    notes.push("Rain, fog, snow or strong wind affected {poor} of {wording.visits(steps.size)}.")
  }

  vague = analysis.site.progress.tally.species().filter(taxon => taxon.name.is_vague)
  if not vague.is_empty() {
    notes.push(
      "Counted as one species, though not named exactly: {vague.map(taxon => analysis.catalog.label(taxon)).join(", ")}"
    )
  }

  notes
}

fn shortcoming(coverage: Coverage, analysis: Analysis) -> Text {
  reason = wording.reason(coverage, analysis.plan)
  missing =
    verdict.missing_seasons(coverage.progress, analysis.plan).map(season => Text(season.name))
  if missing.is_empty() or coverage.verdict is :unvisited | :seasons_missing { return reason }
  "{reason} It was not visited in {wording.listing(missing, joiner: "or")}."
}

pub fn method(results: Results) -> Text {
  (seasons, share) = if results.only_type() is some(only) {
    (planned_seasons(only), "{only.plan.target}%")
  } else {
    (Text("the survey's planned seasons"), Text("the target share"))
  }

  var sentences: List<Text> = [
    "Each visit was one sample, including those that found nothing.",
    "A vague identification counted as a species only where no member of its group was recorded.",
    "Totals were estimated by bias-corrected Chao2 and rounded up, with a log-normal 95% range (Chao 1987).",
    "Chao2 assumes visits of similar effort, and is best read as a lower bound.",
    "A habitat was judged to have had enough once it had {fewest_visits} visits that took in {seasons}, {share} of its estimated total had been seen, and no more than half its species had been seen just once.",
    "Habitats share species, so their counts don't add up to the site's.",
  ]
  if results.site_has_several_types {
    sentences.push("Each survey was counted and judged on its own visits and records alone.")
    sentences += results.types.map(it => plan_of(it, results.habitats))
  }

  limits = results.types.filter_map(it => limit_of(it))
  if not limits.is_empty() {
    sentences += limits
    sentences.push(
      "Any estimate or end of a range above such a limit was lowered to it, but never below the number seen."
    )
  }

  if results.is_combined() {
    sentences.push(
      "The total of species was counted over all records, and no estimate was pooled across surveys."
    )
  }

  sentences.join(" ")
}

fn planned_seasons(analysis: Analysis) -> Text {
  wording.listing(analysis.plan.seasons.map(season => Text(season.name)))
}

fn plan_of(analysis: Analysis, habitats: [Text]) -> Text {
  plan = "The survey for {analysis.name} had a target of {analysis.plan.target}%, and was planned for {planned_seasons(analysis)}."
  left_out = habitats.filter(habitat => analysis.verdict_in(habitat) is none)
  if left_out.is_empty() { plan } else { "{plan} It left out {wording.listing(left_out)}." }
}

fn limit_of(analysis: Analysis) -> Text? {
  limit = try analysis.species_limit
  "The most species possible{wording.for_type(analysis.shown_name)} was taken to be {limit}."
}
