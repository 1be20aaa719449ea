import ./helpers { analysis_of, birds_and_bats, for_bats, survey_of, visit_to, year_in }
import ./results { Results }
import ./visit { Visit }

fn advice_for(visits: [Visit], current: Season) -> List<(Text, Season)> {
  suggestions([analysis_of(survey_of(visits))], current).map(it => (it.coverage.title(), it.season))
}

fn finished_wood() -> List<Visit> { year_in("Wood", ["Wren"; 5]) }

test "a habitat that can't be judged comes first, then the least complete, and never a finished one" {
  visits = finished_wood()
    + year_in("Heath", ["A, B, C, D", "A, B, E", "A, B, F", "C", "A"])
    + year_in("Marsh", ["A, B", "C, D", "E", "F", "G"])
    + [visit_to("Pond", "2026-07-01", "Coot")]
  expect advice_for(visits, :summer) == [("Pond", :autumn), ("Marsh", :summer), ("Heath", :summer)]
}

test "the weakest season goes by time spent, and an empty visit counts" {
  visits = [
    visit_to("Pond", "2026-01-01", "", minutes: 90),
    visit_to("Pond", "2026-04-01", "Coot", minutes: 10),
    visit_to("Pond", "2026-04-02", "Coot", minutes: 10),
    visit_to("Pond", "2026-07-01", "Coot", minutes: 30),
    visit_to("Pond", "2026-10-01", "Coot", minutes: 30),
  ]
  expect weakest_season(analysis_of(survey_of(visits)).site.progress, Plan { title: "" }, :winter)
    == :spring
}

test "nothing is suggested for a finished site, or one with no habitats" {
  expect advice_for(finished_wood(), :spring).is_empty() and advice_for([], :spring).is_empty()
}

test "if the habitats are finished but the site isn't, they're all suggested" {
  visits = year_in("Wood", ["Wren, Jay", "Wren", "Wren", "Wren", "Wren"])
    + year_in("Pond", ["Coot, Teal", "Coot", "Coot", "Coot", "Coot"])
  expect advice_for(visits, :winter) == [("Wood", :winter), ("Pond", :winter)]
}

test "for today, a habitat that lacks this season beats a weaker one that has had it" {
  var site = survey_of(
    [visit_to("Pond", "2026-01-05", "Coot"), visit_to("Wood", "2026-08-01", "Wren")]
      + finished_wood()[1..]
  )
  expect best_now([analysis_of(site)], :winter)?.coverage.title() == "Wood"
  expect best_now([analysis_of(site)], :spring)?.coverage.title() == "Pond"
  site.remove_visit("Pond 2026-01-05")
  site.remove_habitat("Pond")
  expect best_now([analysis_of(site)], :spring) is none
  site = survey_of(site.visits, plan: Plan { title: "", seasons: [:autumn] })
  expect best_now([analysis_of(site)], :winter) is none
}

test "the types' suggestions are ranked together, and a tie goes to the type that's listed first" {
  types = Results.of(
    birds_and_bats(
      year_in("Wood", ["A, B", "C, D", "E", "F", "G"])
        + [visit_to("Pond", "2026-04-01", ""), for_bats(visit_to("Wood", "2026-07-01", ""))]
    )
  ).types
  expect suggestions(types, :spring).map(it => (it.position, it.coverage.title(), it.season))
    == [(1, "Pond", :summer), (0, "Pond", :summer), (1, "Wood", :autumn), (0, "Wood", :summer)]

  // Bats are only planned for summer and autumn.
  expect Season.all.map(now => best_now(types, now)?.position else -1) == [0, 1, 1, 0]
}
