import ./advice
import ./estimate { Estimate }
import ./helpers { bats, birds, birds_and_bats, for_bats, visit_to, year_in }
import ./preview { Preview }
import ./seasons { Season }
import ./survey_types { SpeciesLimit, SurveyType }
import ./verdict { Verdict }

fn seen(results: Results) -> List<Int> {
  results.types.map(it => it.site.progress.seen()) + [results.pooled.seen()]
}

test "each type is judged on its own visits, against its own plan" {
  summer = List.filled_by(5, i => for_bats(visit_to("Wood", "2026-0{5 + i}-10", "Noctule")))
  var site = birds_and_bats(year_in("Wood", ["Wren"; 5]) + summer[..4])
  expect Results.of(site).types.map(it => it.site.verdict) == [:enough, :too_early]
  expect not Results.of(site).is_finished()
  site.save_visit(summer[4])
  expect Results.of(site).is_finished() and Results.of(site).pooled.tally.visits == 10
}

test "a type has no figures for a habitat that was taken out of it" {
  var site =
    birds_and_bats(year_in("Wood", ["Wren"; 5]) + [for_bats(visit_to("Pond", "2026-06-01", ""))])
  expect Results.of(site).types[0].site.verdict == :habitats_open
  site.set_types([SurveyType { ..site.types[0], left_out: ["Pond"] }, site.types[1]])
  results = Results.of(site)
  expect results.types.map(it => it.habitats.map(coverage => coverage.title()))
    == [["Wood"], ["Wood", "Pond"]]
  expect results.types[0].site.verdict == :enough
}

test "only a type's own records cover a vague name in it, but any do in the totals" {
  site = birds_and_bats([
    visit_to("Wood", "2026-06-01", "Wren, Bat sp."),
    for_bats(visit_to("Wood", "2026-06-01", "Noctule")),
  ])
  expect seen(Results.of(site)) == [2, 1, 2]
}

test "a group's members are shared, even those that it has by way of another type's record" {
  var site =
    birds_and_bats([for_bats(visit_to("Wood", "2026-06-01", "Pipistrelle 45 kHz, Bat sp."))])
  expect seen(Results.of(site)) == [0, 2, 2]
  site.save_visit(visit_to("Wood", "2026-06-01", "Pipistrelle sp."))
  expect seen(Results.of(site)) == [1, 1, 1]
}

test "what the form says of each name is for the visit's own type" {
  site = birds_and_bats([
    visit_to("Wood", "2026-06-01", "Wren, Herring gull"),
    for_bats(visit_to("Pond", "2026-06-01", "Noctule")),
  ])
  found: List<Text> = ["Wren", "Noctule", "Gull sp."]
  said =
    site.types.map(it => Preview.of(Results.of(site).catalog, site, "new", it.id, "Wood", found))
  expect said[0].standings.values() == [:known, :new_to_site, :covered("Herring gull")]
  expect said[1].standings.values() == [:new_to_site, :new_to_habitat, :new_to_site]
  expect said.map(it => it.gained) == [1, 3]
}

type Species = Int where 0 <= it <= 11
type Finds = List<Species> where it.size <= 4
type Month = Int where 1 <= it <= 12
type SmallLimit = Int where 1 <= it <= 16
data Outing { is_pond: Bool, month: Month, finds: Finds }

// The total, and then the ends of any range.
fn figures_of(estimate: Estimate?) -> List<Int> {
  found = estimate else return []
  likely = found.range else return [found.total]
  [found.total, likely.low, likely.high]
}

// Each figure comes down to the limit, but never below the number seen.
fn plainly_lowered(made: Progress, limit: Int) -> List<Int> {
  figures = figures_of(made.estimate)
    .map(figure => if figure > limit { limit } else { figure })
    .map(figure => if figure < made.seen() { made.seen() } else { figure })
  if figures is [total, low, high] and low == high { [total] } else { figures }
}

test "a limit lowers its own type's estimates everywhere, and changes nothing else" (
  outings: [Outing; 9],
  limit: SmallLimit,
) {
  set_time_limit(120s)
  var site = birds_and_bats([])
  for i, outing in outings {
    found = outing.finds.map(number => "Species{number}").join(",")
    habitat = if outing.is_pond { "Pond" } else { "Wood" }
    one = visit_to(habitat, "2026-{outing.month.zero_pad(2)}-1{i}", found)
    for logged in [one, for_bats(one)] { site.save_visit(logged) }
  }

  before = Results.of(site)
  site.set_types([birds(), SurveyType { ..bats(), species_limit: SpeciesLimit(limit) }])
  after = Results.of(site)
  expect after.types[0] == before.types[0] and after.pooled == before.pooled
  expect advice.suggestions(after.types, :spring).filter(it => it.position == 0)
    == advice.suggestions(before.types, :spring).filter(it => it.position == 0)

  places = [before.types[1], after.types[1]].map(it => {
    (it.habitats + [it.site]).map(coverage => coverage.progress)
      + Season.all.map(season => it.progress_in(season))
  })

  for i, was in places[0] {
    now = places[1][i]
    expect now.tally == was.tally and now.steps == was.steps
    expect figures_of(now.estimate) == plainly_lowered(was, limit)
  }
}

test "a limit that has been reached excuses no habitat from its visits or its seasons" {
  usual = "Wren, Jay, Robin"
  visits = year_in("Wood", [usual, "{usual}, Coot, Teal", usual, usual, usual])
  (kept, verdict) = each(
    (visits, Verdict.enough),
    (visits[..2].list() + visits[3..], Verdict.too_early),
    (visits[1..].list() + [visit_to("Wood", "2026-08-01", usual)], Verdict.seasons_missing),
  )
  var site = birds_and_bats(kept)
  expect Results.of(site).types[0].habitats[0].progress.estimate?.percent() == 83
  site.set_types([SurveyType { ..birds(), species_limit: 5 }, bats()])
  wood = Results.of(site).types[0].habitats[0]
  expect wood.progress.estimate?.percent() == 100 and wood.verdict == verdict
}
