import ./helpers { analysis_of, survey_of, year_in }
import ./survey { Plan }
import ./survey_types { Target }

// Each habitat has its regulars on every visit, and some species of its own on just the first.
data Habitat { regulars: Few, rarities: Few, is_complete: Bool }
type Few = Int where 0 <= it <= 4
type Habitats = List<Habitat> where 1 <= it.size <= 4

test "a report gives a reason just if its site is unfinished" (habitats: Habitats, target: Target) {
  set_time_limit(120s)
  var site = survey_of([], plan: Plan { title: "Test site", target })
  for place, habitat in habitats {
    usual = List.filled_by(habitat.regulars, i => "Regular{i}").join(",")
    first = List.filled_by(habitat.rarities, i => "Rarity{place}{i}").join(",")
    visits = year_in("Place {place}", ["{usual},{first}", usual, usual, usual, usual])
    for one in visits.first_items(if habitat.is_complete { 5 } else { 4 }) { site.save_visit(one) }
  }

  results = analysis_of(site)
  notes = limitations(results)
  explained = (results.habitats + [results.site]).filter(coverage => notes.any(note => {
    note.starts_with("{coverage.title()}: ")
      and note.contains(wording.reason(coverage, results.plan))
  }))

  expect explained.is_empty() == results.site.verdict.is_settled
  expect explained.all(coverage => not coverage.verdict.is_settled)
}
