import ./helpers { birds_and_bats, for_bats, visit_to, year_in }
import ./preview { Preview }
import ./survey_types { SurveyType }

fn seen(results: Results) -> List<Int> {
  results.types.map(it => it.site.progress.seen()) + [results.pooled.seen()]
}

test "each type is judged on its own visits, against its own plan" {
  summer = List.filled_by(5, i => for_bats(visit_to("Wood", "2026-0{5 + i}-10", "Noctule")))
  var site = birds_and_bats(year_in("Wood", ["Wren"; 5]) + summer[..4])
  expect Results.of(site).types.map(it => it.site.verdict) == [:enough, :too_early]
  expect not Results.of(site).is_finished()
  site.save_visit(summer[4])
  expect Results.of(site).is_finished() and Results.of(site).pooled.tally.visits == 10
}

test "a type has no figures for a habitat that was taken out of it" {
  var site =
    birds_and_bats(year_in("Wood", ["Wren"; 5]) + [for_bats(visit_to("Pond", "2026-06-01", ""))])
  expect Results.of(site).types[0].site.verdict == :habitats_open
  site.set_types([SurveyType { ..site.types[0], left_out: ["Pond"] }, site.types[1]])
  results = Results.of(site)
  expect results.types.map(it => it.habitats.map(coverage => coverage.title()))
    == [["Wood"], ["Wood", "Pond"]]
  expect results.types[0].site.verdict == :enough
}

test "only a type's own records cover a vague name in it, but any do in the totals" {
  site = birds_and_bats([
    visit_to("Wood", "2026-06-01", "Wren, Bat sp."),
    for_bats(visit_to("Wood", "2026-06-01", "Noctule")),
  ])
  expect seen(Results.of(site)) == [2, 1, 2]
}

test "a group's members are shared, even those that it has by way of another type's record" {
  var site =
    birds_and_bats([for_bats(visit_to("Wood", "2026-06-01", "Pipistrelle 45 kHz, Bat sp."))])
  expect seen(Results.of(site)) == [0, 2, 2]
  site.save_visit(visit_to("Wood", "2026-06-01", "Pipistrelle sp."))
  expect seen(Results.of(site)) == [1, 1, 1]
}

test "what the form says of each name is for the visit's own type" {
  site = birds_and_bats([
    visit_to("Wood", "2026-06-01", "Wren, Herring gull"),
    for_bats(visit_to("Pond", "2026-06-01", "Noctule")),
  ])
  found: List<Text> = ["Wren", "Noctule", "Gull sp."]
  said =
    site.types.map(it => Preview.of(Results.of(site).catalog, site, "new", it.id, "Wood", found))
  expect said[0].standings.values() == [:known, :new_to_site, :covered("Herring gull")]
  expect said[1].standings.values() == [:new_to_site, :new_to_habitat, :new_to_site]
  expect said.map(it => it.gained) == [1, 3]
}
