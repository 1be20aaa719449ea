import ./helpers { analysis_of, day, ruling, survey_of, visit_to, year_in }
import ./tally { Counts }
import ./visit { Visit }

fn site_of(visits: [Visit]) -> Coverage { analysis_of(survey_of(visits)).site }

test "the curve follows the dates, and stays level over a visit that found nothing" {
  steps = site_of([
    visit_to("Wood", "2026-06-01", "Wren, Jay, Herring gull", minutes: 30),
    visit_to("Wood", "2026-04-01", "Wren, Gull sp.", minutes: 45),
    visit_to("Wood", "2026-05-01", "", minutes: 20),
  ]).progress.steps
  expect steps.map(step => (step.minutes, step.seen, step.gained))
    == [(45, 2, 2), (65, 2, 0), (95, 3, 1)]
  expect steps[2].firsts.map(taxon => taxon.name.key) == ["jay", "herringgull"]
}

test "a vague record counts in a habitat where no member was found, but not for the site" {
  found = analysis_of(survey_of([
    visit_to("Wood", "2026-04-01", "Gull sp."),
    visit_to("Pond", "2026-04-02", "Herring gull"),
  ]))
  expect found.habitats.map(coverage => coverage.progress.seen()) == [1, 1]
  expect found.site.progress.seen() == 1
}

test "each verdict is reached" {
  steady = year_in("Wood", ["Wren, Jay"; 5])
  expect site_of([]).verdict == :unvisited
  expect site_of(steady.filter(one => one.date != day("2026-05-10"))).verdict == :too_early
  expect site_of(steady).verdict == :enough
  expect site_of(year_in("Wood", ["A, B, C, D", "A, B, E", "A, B, F", "C", "A"])).verdict
    == :still_finding
  expect site_of(steady[1..] + [visit_to("Wood", "2026-08-01", "Jay")]).verdict == :seasons_missing
  expect site_of(steady + [visit_to("Pond", "2026-08-01", "Jay")]).verdict == :habitats_open
  expect site_of(year_in("Yard", [""; 5])).verdict == :nothing_found
}

test "a lone sighting isn't enough, though the formula finds nothing missing" {
  site = site_of(year_in("Yard", ["", "", "", "", "Wren"]))
  expect site.progress.estimate?.total == 1 and site.verdict == :still_finding
}

test "a season that isn't in the plan isn't waited for" {
  visits = year_in("Wood", ["Wren"; 5])[1..] + [visit_to("Wood", "2026-08-01", "Wren")]
  site = survey_of(visits, plan: Plan { title: "", seasons: [:spring, :summer] })
  expect analysis_of(site).site.verdict == :enough
}

// A small fauna for the plain model below, with each name's groups written out by hand.
table Beast       | written: Str          | group: Str    | inside: Str {
  wren            | "Wren"                | ""            | ""
  herring_gull    | "Herring gull"        | ""            | "gull"
  little_gull     | "little GULL"         | ""            | "gull"
  sedge_warbler   | "Sedge warbler"       | ""            | ""
  pipistrelle     | "Common pipistrelle"  | ""            | "pipistrelle"
  any_gull        | "Gull sp."            | "gull"        | ""
  any_sedge       | "Sedge sp."           | "sedge"       | ""
  any_pipistrelle | "Pipistrelle sp."     | "pipistrelle" | "mammal"
  any_mammal      | "Unidentified mammal" | "mammal"      | ""
}

fn plain_counts(visits: [List<Beast>], knows_pipistrelles: Bool) -> Counts {
  listed = Beast.all.filter(beast => visits.any(found => found.has(beast)))
  species = listed.filter(beast => {
    has_member = listed.any(other => other.inside == beast.group)
      or (beast == :any_mammal and knows_pipistrelles and listed.has(:pipistrelle))
    beast.group == "" or not has_member
  })

  times = species.map(beast => visits.count(found => found.has(beast)))
  Counts {
    visits: visits.size,
    seen: species.size,
    once: times.count(n => n == 1),
    twice: times.count(n => n == 2),
  }
}

test "the counts and the curve match a plain model" (drawn: List<List<Beast>>) {
  visits = drawn.first_items(12).map(found => found.first_items(4).list())
  var site = survey_of(List.filled_by(visits.size, i => {
    visit_to("Wood", "2026-05-{10 + i}", visits[i].map(beast => Text(beast.written)).join(","))
  }))

  site.rule(ruling("Pipistrelle sp.", "Mammal sp."))
  has_link = visits.any(found => found.has(:any_pipistrelle))

  made = analysis_of(site).site.progress
  expect made.tally.counts() == plain_counts(visits, has_link)
  for i, step in made.steps {
    expect step.seen == plain_counts(visits[..i + 1], has_link).seen
  }
}
