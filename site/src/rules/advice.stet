// Suggests where the next visits should go.
import ./analysis { Analysis, Coverage }
import ./progress { Progress }
import ./seasons { Season }
import ./survey { Plan }
import ./verdict { fewest_visits }

// `position` is the place of its survey type in the list that it came from.
pub data Suggestion { position: Int, coverage: Coverage, season: Season }

// Habitats with too few visits to judge are the weakest, and then those with the least share seen.
fn strength(coverage: Coverage) -> Int {
  visits = coverage.progress.tally.visits
  if visits < fewest_visits { return visits - fewest_visits }
  coverage.progress.estimate?.percent() else 100
}

// A habitat with under five visits comes before any that has more. After those, the less complete
// comes first.
spec fn may_come_before(first: Progress, second: Progress) -> Bool {
  if second.tally.visits < 5 { return first.tally.visits <= second.tally.visits }
  if first.tally.visits < 5 { return true }
  (first.estimate?.percent() else 100) <= (second.estimate?.percent() else 100)
}

// The habitats that need more visits, with the weakest first. If each is done and the pooled
// estimate still falls short, a visit to any of them helps.
pub fn weakest_habitats(analysis: Analysis) -> List<Coverage> {
  spec has_open = analysis.habitats.any(coverage => not coverage.verdict.is_settled)
  claim every coverage in analysis.habitats { coverage.verdict.is_settled or result.has(coverage) }
  claim if has_open {
    every coverage in result { not coverage.verdict.is_settled }
  }

  claim every i in 1..result.size { strength(result[i - 1]) <= strength(result[i]) }
  claim every i in 1..result.size { may_come_before(result[i - 1].progress, result[i].progress) }

  // She's never left with nowhere to go while the site is unfinished, or sent out once it's done.
  claim result.is_empty()
    == (analysis.habitats.is_empty() or (analysis.site.verdict.is_settled and not has_open))

  open = analysis.habitats.filter(coverage => not coverage.verdict.is_settled)
  if open.is_empty() and not analysis.site.verdict.is_settled {
    return analysis.habitats.sorted_by(strength)
  }

  open.sorted_by(strength)
}

// The planned season in which the least time has been spent. A tie goes to the one that's soonest.
pub fn weakest_season(progress: Progress, plan: Plan, current: Season) -> Season {
  claim plan.seasons.has(result)
  claim every season in plan.seasons { progress.minutes_in(result) <= progress.minutes_in(season) }

  plan.seasons.min_by(season => (progress.minutes_in(season), season.wait_from(current)))
    else panic("a plan has at least one season")
}

// Each type's suggestions, ranked together.
pub fn suggestions(types: [Analysis], current: Season) -> List<Suggestion> {
  claim every it in result {
    0 <= it.position < types.size
      and weakest_habitats(types[it.position]).has(it.coverage)
      and it.season == weakest_season(it.coverage.progress, types[it.position].plan, current)
  }

  claim every position, analysis in types {
    every coverage in weakest_habitats(analysis) {
      result.any(it => it.position == position and it.coverage == coverage)
    }
  }

  claim every i in 1..result.size {
    may_come_before(result[i - 1].coverage.progress, result[i].coverage.progress)
  }

  // A tie goes to the type that's listed first.
  claim every i in 1..result.size {
    strength(result[i - 1].coverage) < strength(result[i].coverage)
      or result[i - 1].position <= result[i].position
  }

  var all = List<Suggestion>()
  for position, analysis in types {
    all += weakest_habitats(analysis).map(coverage => Suggestion {
      position,
      coverage,
      season: weakest_season(coverage.progress, analysis.plan, current),
    })
  }

  all.sorted_by(it => (strength(it.coverage), it.position))
}

// Where to go without waiting for another season. A habitat that has had no visit in this season
// comes first, and one that's only waiting for some other season is passed over.
pub fn best_now(types: [Analysis], current: Season) -> Suggestion? {
  // She's never sent out for a type in a season that it doesn't plan.
  claim if result is some(it) {
    0 <= it.position < types.size and types[it.position].plan.seasons.has(current)
  }

  planned = suggestions(types, current).filter(it => types[it.position].plan.seasons.has(current))
  best = try (planned.find_where(it => it.coverage.progress.visits_in(current) == 0)
    else planned.find_where(it => it.coverage.verdict != :seasons_missing))
  Suggestion { ..planned[best], season: current }
}
