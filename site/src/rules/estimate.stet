// Estimates how many species there are, from those that were seen on only one or two visits. This
// is the bias-corrected Chao2 estimator (Chao 1987, as given by Colwell's EstimateS).
import ./survey_types { SpeciesLimit }
import ./tally { Counts }

// The true total is likely to be from `low` to `high`, which is a 95% confidence interval.
pub data Interval { low: Int, high: Int }

// What a limit on the species brought down.
pub type Lowered = nothing | range | total_and_range

pub type Estimate {
  pub readonly counts: Counts,
  pub readonly total: Int,
  pub readonly range: Interval?,
  pub readonly lowered: Lowered = :nothing,
}
  // Neither the estimate nor either end of its range is ever below the number actually seen.
  claim 0 < @counts.seen <= @total
  claim if @range is some(likely) { @counts.seen <= likely.low <= @total <= likely.high }
  // A range with no width would say that nothing can have been missed.
  claim if @range is some(likely) { likely.low < likely.high }
  // So there's none with under two species seen once, or if a limit brought both of its ends down.
  claim (@range is none) == (@counts.once < 2) or (@range is none and @lowered != :nothing)
  claim if @counts.once < 2 { @total == @counts.seen and @lowered == :nothing }
  claim @counts.visits >= 2

// There's no estimate from one visit, where the formula would always say that nothing was missed,
// nor until something has been found.
pub fn Estimate.from(counts: Counts) -> Estimate? {
  claim (result is none) == (counts.visits < 2 or counts.seen == 0)
  claim if result is some(estimate) {
    estimate.counts == counts and is_chao2_rounded_up(estimate.total - counts.seen, counts)
  }

  claim if result is some(estimate) { estimate.lowered == :nothing }

  if counts.visits < 2 or counts.seen == 0 { return none }

  // Rounding up means that rounding never makes a survey look finished.
  Counts { visits, seen, once, twice } = counts
  missed = ((visits - 1) * once * (once - 1)).ceil_div(2 * visits * (twice + 1))
  if once < 2 {
    return Estimate { counts, total: seen + missed, range: none }
  }

  // The fewest is under the estimate before that's rounded up, so it rounds down to less.
  (fewest, most) = range_of_missed(counts)
  range = Interval {
    low: seen + fewest.floor().to_int_clamped(0, missed - 1),
    high: seen + most.ceil().to_int_clamped(missed),
  }

  Estimate { counts, total: seen + missed, range }
}

// The estimate, with each figure that's above the limit brought down to it. If more species than
// that were seen, the figures stop at the number seen.
pub fn Estimate.within(counts: Counts, limit: SpeciesLimit?) -> Estimate? {
  claim (result is none) == (Estimate.from(counts) is none)
  claim if limit is none { result == Estimate.from(counts) }
  claim if result is some(now) and Estimate.from(counts) is some(was) and limit is some(most) {
    is_brought_down(now, was, if counts.seen > most { counts.seen } else { most })
  }

  // She's never sent back for a species that can't exist, or told of one in a range.
  claim if result is some(now) and limit is some(most) {
    (now.total <= most or now.total == counts.seen)
      and if now.range is some(likely) { likely.high <= most }
  }

  found = try Estimate.from(counts)
  most = max(limit else return found, counts.seen)
  likely = found.range else return found
  if likely.high <= most { return found }

  Estimate {
    counts,
    total: min(found.total, most),
    range: if likely.low < most { Interval { low: likely.low, high: most } } else { none },
    lowered: if found.total > most { :total_and_range } else { :range },
  }
}

spec fn is_brought_down(now: Estimate, was: Estimate, most: Int) -> Bool {
  has_its_range = match was.range {
    some(wide) => match now.range {
      some(narrow) => narrow.low == min(wide.low, most) and narrow.high == min(wide.high, most)
      none => min(wide.low, most) == min(wide.high, most)
    }
    none => now.range is none
  }

  now.counts == was.counts
    and now.total == min(was.total, most)
    and has_its_range
    and (now.lowered == :nothing) == (now.total == was.total and now.range == was.range)
    and (now.lowered == :total_and_range) == (now.total < was.total)
}

// Chao2 says that (m − 1) / m × Q1 (Q1 − 1) / (2 (Q2 + 1)) species were missed.
spec fn is_chao2_rounded_up(missed: Int, counts: Counts) -> Bool {
  above = (counts.visits - 1) * counts.once * (counts.once - 1)
  below = counts.visits * 2 * (counts.twice + 1)
  (missed - 1) * below < above <= missed * below
}

// Chao's log-normal interval.
fn range_of_missed(counts: Counts) -> (F64, F64) {
  require counts.once >= 2

  (once, twice) = (F64(counts.once), F64(counts.twice))
  correction = F64(counts.visits - 1) / F64(counts.visits)
  scale = correction / (2.0 * (twice + 1.0))
  missed = scale * once * (once - 1.0)
  variance =
    missed + once * (scale * (2.0 * once - 1.0)).powi(2) + twice * (missed / (twice + 1.0)).powi(2)
  spread = (1.96 * (variance / missed.powi(2)).log1p().sqrt()).exp()
  (missed / spread, missed * spread)
}

pub fn Estimate.undiscovered(self) -> Int {
  claim result >= 0 and @counts.seen + result == @total

  @total - @counts.seen
}

// The share of the estimated total that has been seen, rounded down.
pub fn Estimate.percent(self) -> Int {
  claim result * @total <= 100 * @counts.seen < (result + 1) * @total
  claim 0 <= result <= 100 and (result == 100) == (@total == @counts.seen)

  100 * @counts.seen / @total
}

// How many new species to expect from this many more visits like the past ones (Colwell et al.
// 2012).
pub fn Estimate.gain_from(self, more_visits: Int) -> F64 {
  if @undiscovered() == 0 { return 0.0 }

  (missed, once) = (F64(@undiscovered()), F64(@counts.once))
  chance_per_visit = once / (once + F64(@counts.visits) * missed)
  missed * (1.0 - (1.0 - chance_per_visit).powi(more_visits))
}

// A forecast is little more than a guess beyond twice the effort so far.
pub fn Estimate.horizon(self) -> Int { @counts.visits }

// How many more visits should reach this percentage, or none if that's beyond the horizon.
pub fn Estimate.visits_to_reach(self, percent: Int) -> Int? {
  wanted = F64(percent * @total) / 100.0 - F64(@counts.seen)
  for more_visits in 0..=@horizon() {
    if @gain_from(more_visits) >= wanted { return more_visits }
  }

  none
}
