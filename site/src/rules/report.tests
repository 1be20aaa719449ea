import ./helpers { analysis_of, survey_of, year_in }
import ./survey { Plan, Survey }
import ./survey_types { SpeciesLimit, SurveyType, Target }

// Each habitat has its regulars on every visit, and some species of its own on just the first.
data Habitat { regulars: Few, rarities: Few, is_complete: Bool }
type Few = Int where 0 <= it <= 4
type Habitats = List<Habitat> where 1 <= it.size <= 4
type SmallLimit = Int where 1 <= it <= 24

fn site_with(habitats: Habitats, target: Target) -> Survey {
  var site = survey_of([], plan: Plan { title: "Test site", target })
  for place, habitat in habitats {
    usual = List.filled_by(habitat.regulars, i => "Regular{i}").join(",")
    first = List.filled_by(habitat.rarities, i => "Rarity{place}{i}").join(",")
    visits = year_in("Place {place}", ["{usual},{first}", usual, usual, usual, usual])
    for one in visits.first_items(if habitat.is_complete { 5 } else { 4 }) { site.save_visit(one) }
  }

  site
}

fn expect_reasons(analysis: Analysis) {
  notes = limitations(analysis)
  explained = (analysis.habitats + [analysis.site]).filter(coverage => notes.any(note => {
    note.starts_with("{coverage.title()}: ")
      and note.contains(wording.reason(coverage, analysis.plan))
  }))

  expect explained.is_empty() == analysis.site.verdict.is_settled
  expect explained.all(coverage => not coverage.verdict.is_settled)
}

test "a report gives a reason just if its site is unfinished" (habitats: Habitats, target: Target) {
  set_time_limit(120s)
  expect_reasons(analysis_of(site_with(habitats, target)))
}

test "with a limit it still does, and one note names just the rows that were lowered" (
  habitats: Habitats,
  target: Target,
  limit: SmallLimit,
) {
  set_time_limit(120s)
  var site = site_with(habitats, target)
  before = effort_and_findings(Results.of(site)).rows
  site.set_types([SurveyType { ..site.types[0], species_limit: SpeciesLimit(limit) }])
  expect_reasons(analysis_of(site))

  notes = limitations(analysis_of(site)).filter(note => note.contains("limit of {limit} "))
  expect notes.size <= 1
  first_sentence = notes.first_where(note => note.starts_with("The limit"))?.cut('.').0 else ""
  for i, cells in effort_and_findings(Results.of(site)).rows {
    expect first_sentence.lower_ascii().contains(cells[0].lower_ascii()) == (cells != before[i])
  }
}
