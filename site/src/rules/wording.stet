// Puts figures and verdicts into sentences, which the screens and the report share.
import ./advice { Suggestion }
import ./analysis { Analysis, Coverage }
import ./estimate { Estimate, Interval }
import ./progress { Step }
import ./results { Results }
import ./samples { Catalog }
import ./survey { Plan }
import ./verdict { fewest_visits }

pub fn duration(minutes: Int) -> Text {
  if minutes < 60 { return "{minutes} min" }
  if minutes % 60 == 0 { "{minutes / 60} h" } else { "{minutes / 60} h {minutes % 60} min" }
}

pub fn visits(count: Int) -> Text { count.with_noun("visit", "visits") }

fn more_visits(count: Int) -> Text { count.with_noun("more visit", "more visits") }

pub fn listing(items: [Text], joiner: Str = "and") -> Text {
  if items.size < 2 { return items.join("") }
  "{items[..items.size - 1].join(", ")} {joiner} {items[items.size - 1]}"
}

// These two leave the type out if its name isn't shown.
pub fn for_type(shown_name: Text?) -> Text { shown_name.map(name => " for {name}") else "" }

pub fn type_in(shown_name: Text?, habitat: Str) -> Text {
  shown_name.map(name => "{name} in {habitat}") else habitat
}

pub fn likely(range: Interval) -> Text { "likely {range.low}–{range.high}" }

// Why a habitat or the site has its verdict.
pub fn reason(coverage: Coverage, plan: Plan) -> Text {
  made = coverage.progress
  match coverage.verdict {
    :unvisited => "No visit has been logged yet."
    :too_early => "It takes {fewest_visits} visits to judge, and there {so_far(made.tally.visits)}."
    :still_finding => shortfall(made.estimate else panic("that verdict has an estimate"), plan)
    :seasons_missing => {
      missing = verdict.missing_seasons(made, plan).map(season => Text(season.name))
      "Few new species are expected, but {listing(missing)} {has(missing.size)} had no visit."
    }
    :habitats_open => "Taken as a whole the site looks finished, but not every habitat does."
    :nothing_found =>
      "Nothing was found on {visits(made.tally.visits)}, across every planned season."
    :enough => "The {plan.target}% target is met, and every planned season has been visited."
  }
}

fn so_far(count: Int) -> Text {
  if count == 1 { "has been 1" } else { "have been {count}" }
}

fn has(count: Int) -> Str {
  if count == 1 { "has" } else { "have" }
}

fn shortfall(found: Estimate, plan: Plan) -> Text {
  if found.percent() >= plan.target {
    return "Most species have been seen only once, so the estimate can't be trusted yet."
  }

  match found.visits_to_reach(plan.target) {
    some(needed) => "About {more_visits(needed)} should reach the {plan.target}% target."
    none =>
      "Reaching the {plan.target}% target is likely to take over {more_visits(found.horizon())}."
  }
}

// The answer to the page's question.
pub fn answer(analysis: Analysis) -> Str {
  match analysis.site.verdict {
    :unvisited => "Not started."
    :too_early => "Too early to say."
    :still_finding => "Not yet."
    :seasons_missing => "Not in every season."
    :habitats_open => "Not in every habitat."
    :nothing_found => "Nothing has turned up."
    :enough => "Yes, that's enough."
  }
}

// The answer for several survey types together.
pub fn site_answer(results: Results) -> Str {
  if results.is_finished() { return "Yes, that's enough." }
  if results.pooled.tally.visits == 0 { "Not started." } else { "Not yet." }
}

pub fn unfinished_types(results: Results) -> Text {
  open = results.types.filter(it => not it.site.verdict.is_settled).map(it => it.name)
  if open.is_empty() { return "Every survey is finished, each on its own visits." }
  "{open.size.with_noun("survey is", "surveys are")} unfinished: {listing(open)}."
}

pub fn findings(coverage: Coverage) -> Text {
  made = coverage.progress
  recorded = "{visits(made.tally.visits)} recorded {made.seen()} species."
  found = made.estimate else return recorded
  if found.undiscovered() > 0 {
    "{recorded} The estimate is that about {found.undiscovered()} more could be found."
  } else if found.lowered == :nothing {
    "{recorded} The estimate is no higher, but species may still have been missed."
  } else {
    "{recorded} The limit on species brings the estimate down to that number."
  }
}

// The names of the places that have such an estimate, as they'd stand in a sentence.
pub fn places_where(places: [Coverage], is_wanted: fn(Estimate) -> Bool) -> List<Text> {
  places
    .filter(coverage => coverage.progress.estimate is some(found) and is_wanted(found))
    .map(coverage => coverage.habitat else Text("the whole site"))
}

// The site's own forecast pools its habitats, so this goes beside it.
pub fn unfinished(analysis: Analysis) -> Text? {
  open = analysis.habitats.count(coverage => not coverage.verdict.is_settled)
  if open == 0 or analysis.habitats.size == 1 { return none }
  "{open} of the {analysis.habitats.size} habitats {if open == 1 { "needs" } else { "need" }} more work."
}

// What a visit added to the count.
pub fn news(step: Step, catalog: Catalog) -> Text {
  if step.sample.found.is_empty() {
    return "Nothing was found. The {duration(step.sample.visit.minutes)} still counts as effort."
  }

  if step.firsts.is_empty() { return "Nothing new turned up." }
  firsts = "New: {step.firsts.map(taxon => catalog.label(taxon)).join(", ")}"
  if step.gained == step.firsts.size {
    firsts
  } else {
    "{firsts} (a vague record no longer counts)"
  }
}

// Why a habitat and a season were suggested.
pub fn case_for(suggestion: Suggestion, shown_name: Text?) -> Text {
  made = suggestion.coverage.progress
  whose = for_type(shown_name)
  if made.tally.visits == 0 { return "It hasn't been visited{whose} at all." }

  minutes = made.minutes_in(suggestion.season)
  season = suggestion.season.name
  effort = if minutes == 0 { "no visit" } else { duration(minutes) }
  standing = match made.estimate {
    some(found) if made.tally.visits >= fewest_visits => "It's {found.percent()}% complete"
    else => "It has had just {visits(made.tally.visits)}"
  }

  "{standing}{whose}, with {effort} in {season}."
}

pub fn prospect(found: Estimate) -> Text {
  match found.gain_from(1).round().to_int_clamped(0) {
    0 => "A typical visit there adds less than one species."
    count => "A typical visit there should add about {count} species."
  }
}
