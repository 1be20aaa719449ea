// Follows the species count from one visit to the next.
import ./counting { without_repeats }
import ./estimate { Estimate }
import ./groups { Taxon }
import ./samples { Sample }
import ./seasons { Season }
import ./survey_types { SpeciesLimit }
import ./tally { Tally, is_covered }

// How things stood after a visit. `firsts` are the species that it was the first to record. It may
// have `gained` fewer than that, since a species takes the place of a vague record of its group.
pub data Step { sample: Sample, minutes: Int, seen: Int, gained: Int, firsts: List<Taxon> }

pub data Progress { tally: Tally, steps: List<Step>, estimate: Estimate? }

pub spec fn taxa_found(samples: [Sample]) -> [Taxon] {
  opaque

  claim every taxon: Taxon {
    result.has(taxon) == samples.any(sample => sample.found.has(taxon))
  }

  samples.flat_map(sample => sample.found.items().map(entry => entry.key))
}

pub spec fn species_found(samples: [Sample]) -> [Taxon] {
  opaque
  spec listed = taxa_found(samples)
  claim result.all_distinct(taxon => taxon)
  claim every taxon: Taxon {
    result.has(taxon) == (listed.has(taxon) and not is_covered(taxon, listed))
  }

  without_repeats(taxa_found(samples)).filter(taxon => not is_covered(taxon, taxa_found(samples)))
}

// Whether a step is the curve's point for the sample at this position.
pub spec fn Step.is_at(self, position: Int, samples: [Sample]) -> Bool {
  0 <= position < samples.size
    and @sample == samples[position]
    and @minutes == samples[..position + 1].sum(sample => sample.visit.minutes)
    and @seen == species_found(samples[..position + 1]).size
    and @gained == @seen - species_found(samples[..position]).size
}

pub fn Progress.of(samples: [Sample], limit: SpeciesLimit?) -> Progress {
  claim every i, step in result.steps { step.is_at(i, samples) }
  claim every taxon: Taxon {
    result.tally.species().has(taxon) == species_found(samples).has(taxon)
  }

  claim result.seen() == species_found(samples).size
  claim result.tally.visits == samples.size and result.steps.size == samples.size
  claim result.tally.minutes == samples.sum(sample => sample.visit.minutes)
  claim every taxon: Taxon {
    result.tally.visits_with(taxon) == samples.count(sample => sample.found.has(taxon))
  }

  claim every taxon: Taxon {
    result.tally.recorded.has(taxon) == samples.any(sample => sample.found.has(taxon))
  }

  claim result.estimate == Estimate.within(result.tally.counts(), limit)
  claim if result.estimate is some(found) { found.counts.seen == result.seen() }

  var tally = Tally(), steps = List<Step>()
  for done, sample in samples {
    invariant tally.minutes == samples[..done].sum(earlier => earlier.visit.minutes)

    invariant every taxon: Taxon {
      tally.visits_with(taxon) == samples[..done].count(earlier => earlier.found.has(taxon))
    }

    invariant every taxon: Taxon {
      tally.recorded.has(taxon) == taxa_found(samples[..done]).has(taxon)
    }

    invariant steps.size == done and every i, step in steps { step.is_at(i, samples) }
    invariant (steps.last()?.seen else 0) == species_found(samples[..done]).size

    tally.add_visit(sample.visit.minutes, sample.found)
    proof tally_has_the_species(tally, samples[..done + 1])
    steps.push(step_after(sample, tally, steps.last()?.seen else 0))
  }

  proof tally_has_the_species(tally, samples)
  Progress { estimate: Estimate.within(tally.counts(), limit), tally, steps }
}

proof fn tally_has_the_species(tally: Tally, samples: [Sample]) {
  require every taxon: Taxon { tally.recorded.has(taxon) == taxa_found(samples).has(taxon) }
  claim every taxon: Taxon {
    tally.species().has(taxon) == species_found(samples).has(taxon)
  }

  claim tally.species().size == species_found(samples).size

  prove every taxon: Taxon {
    is_covered(taxon, tally.recorded.keys()) == is_covered(taxon, taxa_found(samples))
  }

  prove every taxon: Taxon {
    tally.species().has(taxon) == species_found(samples).has(taxon)
  }

  counting.same_items_same_size(tally.species(), species_found(samples))
}

fn step_after(sample: Sample, tally: Tally, seen_before: Int) -> Step {
  claim result.sample == sample and result.minutes == tally.minutes
  claim result.seen == tally.species().size and result.gained == result.seen - seen_before

  species = tally.species()
  Step {
    sample,
    minutes: tally.minutes,
    seen: species.size,
    gained: species.size - seen_before,
    firsts: species.filter(taxon => sample.found.has(taxon) and tally.visits_with(taxon) == 1),
  }
}

pub fn Progress.seen(self) -> Int { @tally.species().size }

pub fn Progress.visits_in(self, season: Season) -> Int {
  @steps.count(step => step.sample.season == season)
}

pub fn Progress.minutes_in(self, season: Season) -> Int {
  @steps.sum(step => if step.sample.season == season { step.sample.visit.minutes } else { 0 })
}

pub fn Progress.empty_visits(self) -> Int { @steps.count(step => step.sample.found.is_empty()) }

// How much the count has grown over the last few visits.
pub fn Progress.gained_in_last(self, visits: Size) -> Int {
  @steps.last_items(visits).sum(step => step.gained)
}
