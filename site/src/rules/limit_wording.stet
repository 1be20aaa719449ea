// Puts into sentences what a limit on a type's species did, and where it has been passed.
import ./analysis { Analysis, Coverage }
import ./survey_types { SpeciesLimit }
import ./wording { listing, places_where }

const advice = "The limit may be too low, or a record wrong."

// This goes beside the answer. A habitat can have more species than the site, and is then named.
pub fn warning(analysis: Analysis) -> Text? {
  claim (result is not none)
    == (analysis.species_limit is some(most)
      and (analysis.site.progress.seen() > most
        or analysis.habitats.any(it => it.progress.seen() > most)))

  limit = try analysis.species_limit
  excess = try (Excess.among([analysis.site], limit) else Excess.among(analysis.habitats, limit))
  statement = excess.statement(analysis.shown_name)
  habitats = excess.places.filter_map(coverage => coverage.habitat)
  if habitats.is_empty() { return "{statement}. {advice}" }
  "{statement} in {listing(habitats)}. {advice}"
}

// All that the limit did to the figures for these places, and where it couldn't be kept to.
pub fn effect(places: [Coverage], limit: SpeciesLimit?, shown_name: Text? = none) -> Text? {
  claim if limit is some(most) and places.any(it => it.progress.seen() > most) {
    result is not none
  }

  most = try limit
  var notes = List<Text>()
  if note_on_lowering(places, most) is some(note) { notes.push(note) }
  if note_on_lost_ranges(places) is some(note) { notes.push(note) }
  if note_on_excess(places, most, shown_name) is some(note) { notes.push(note) }
  if notes.is_empty() { none } else { notes.join(" ") }
}

fn note_on_lowering(places: [Coverage], limit: SpeciesLimit) -> Text? {
  lowered = places_where(places, found => found.lowered != :nothing)
  if lowered.is_empty() { return none }

  ranges_only = places_where(places, found => found.lowered == :range)
  figures = if ranges_only.size == lowered.size {
    "the top of the 95% range"
  } else if ranges_only.is_empty() {
    "the estimate and its 95% range"
  } else {
    "the estimate or its 95% range"
  }

  "The limit of {limit} species lowered {figures} for {listing(lowered)}."
}

fn note_on_lost_ranges(places: [Coverage]) -> Text? {
  closed = places_where(places, found => found.lowered != :nothing and found.range is none)
  if closed.is_empty() { return none }
  "That leaves no range for {listing(closed, joiner: "or")}, since both ends would be the same."
}

fn note_on_excess(places: [Coverage], limit: SpeciesLimit, shown_name: Text?) -> Text? {
  excess = try Excess.among(places, limit)
  statement = excess.statement(shown_name)
  estimated = places_where(excess.places, _ => true)
  if estimated.is_empty() { return "{statement}. {advice}" }
  "{statement}, so the estimate for {listing(estimated)} is the number seen. {advice}"
}

// The places that have seen more species than a limit allows.
data Excess { limit: SpeciesLimit, places: List<Coverage> }

fn Excess.among(places: [Coverage], limit: SpeciesLimit) -> Excess? {
  passed = places.filter(coverage => coverage.progress.seen() > limit)
  if passed.is_empty() { none } else { Excess { limit, places: passed } }
}

fn Excess.statement(self, shown_name: Text?) -> Text {
  match shown_name {
    some(name) => "{name} has seen more species than its limit of {@limit} allows"
    none => "More species were seen than the limit of {@limit} allows"
  }
}
