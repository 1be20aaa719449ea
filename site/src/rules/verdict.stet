// Decides whether a habitat, or a whole site, has been surveyed enough.
import ./progress { Progress }
import ./seasons { Season }
import ./survey { Plan }

// With fewer visits than this, an estimate swings too much to stop on.
pub const fewest_visits = 5

// Only a whole site can have `habitats_open`.
pub table Verdict | label: Str              | is_settled: Bool {
  unvisited       | "Not visited"           | false
  too_early       | "Too early to say"      | false
  still_finding   | "Still finding species" | false
  seasons_missing | "Season missing"        | false
  habitats_open   | "Habitats unfinished"   | false
  nothing_found   | "Nothing found"         | true
  enough          | "Enough"                | true
}

pub fn missing_seasons(progress: Progress, plan: Plan) -> List<Season> {
  plan.seasons.filter(season => progress.visits_in(season) == 0)
}

pub fn judge(progress: Progress, plan: Plan) -> Verdict {
  spec has_effort = progress.tally.visits >= 5
    and plan.seasons.all(season => progress.steps.any(step => step.sample.season == season))
  spec has_leveled_off = progress.estimate is some(found)
    and 100 * found.counts.seen >= plan.target * found.total
    and 2 * found.counts.once <= found.counts.seen
  claim (result == :enough) == (has_effort and has_leveled_off)
  claim (result == :nothing_found) == (has_effort and progress.estimate is none)
  claim result != :habitats_open

  // She's never told to stop after a few visits, or with a planned season left out.
  claim if result.is_settled { has_effort }

  if progress.tally.visits == 0 { return :unvisited }
  if progress.tally.visits < fewest_visits { return :too_early }
  if progress.estimate is some(found) {
    // On a very short list Chao2 finds little missing, even if nothing has been seen twice.
    is_mostly_one_offs = 2 * found.counts.once > found.counts.seen
    if found.percent() < plan.target or is_mostly_one_offs { return :still_finding }
  }

  if not missing_seasons(progress, plan).is_empty() { return :seasons_missing }
  if progress.estimate is none { :nothing_found } else { :enough }
}
