// Follows the species count from one visit to the next.
import ./estimate { Estimate }
import ./groups { Taxon }
import ./samples { Sample }
import ./seasons { Season }
import ./tally { Tally }

// How things stood after a visit. `firsts` are the species that it was the first to record. It may
// have `gained` fewer than that, since a species takes the place of a vague record of its group.
pub data Step { sample: Sample, minutes: Int, seen: Int, gained: Int, firsts: List<Taxon> }

pub data Progress { tally: Tally, steps: List<Step>, estimate: Estimate? }

pub fn Progress.of(samples: [Sample]) -> Progress {
  claim result.tally.visits == samples.size and result.steps.size == samples.size
  claim result.tally.minutes == samples.sum(sample => sample.visit.minutes)
  claim every taxon: Taxon {
    result.tally.visits_with(taxon) == samples.count(sample => sample.found.has(taxon))
  }

  claim every taxon: Taxon {
    result.tally.recorded.has(taxon) == samples.any(sample => sample.found.has(taxon))
  }

  claim result.estimate == Estimate.from(result.tally.counts())
  claim if result.estimate is some(found) { found.counts.seen == result.seen() }

  var tally = Tally(), steps = List<Step>()
  for done, sample in samples {
    invariant tally.minutes == samples[..done].sum(earlier => earlier.visit.minutes)

    invariant every taxon: Taxon {
      tally.visits_with(taxon) == samples[..done].count(earlier => earlier.found.has(taxon))
    }

    tally.add_visit(sample.visit.minutes, sample.found)
    steps.push(step_after(sample, tally, steps.last()?.seen else 0))
  }

  Progress { estimate: Estimate.from(tally.counts()), tally, steps }
}

fn step_after(sample: Sample, tally: Tally, seen_before: Int) -> Step {
  species = tally.species()
  Step {
    sample,
    minutes: tally.minutes,
    seen: species.size,
    gained: species.size - seen_before,
    firsts: species.filter(taxon => sample.found.has(taxon) and tally.visits_with(taxon) == 1),
  }
}

pub fn Progress.seen(self) -> Int { @tally.species().size }

pub fn Progress.visits_in(self, season: Season) -> Int {
  @steps.count(step => step.sample.season == season)
}

pub fn Progress.minutes_in(self, season: Season) -> Int {
  @steps.sum(step => if step.sample.season == season { step.sample.visit.minutes } else { 0 })
}

pub fn Progress.empty_visits(self) -> Int { @steps.count(step => step.sample.found.is_empty()) }

// How much the count has grown over the last few visits.
pub fn Progress.gained_in_last(self, visits: Size) -> Int {
  @steps.last_items(visits).sum(step => step.gained)
}
