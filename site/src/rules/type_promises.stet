// The README's rules about survey types, from what's written in the log to the results.
import ./analysis { Analysis, Coverage, are_figures_for }
import ./fidelity { has_curve_of, has_effort_of, visits_to }
import ./results { Results }
import ./seasons { Season }
import ./survey { Survey }
import ./survey_types { SurveyType }
import ./visit { Scope, Visit }

// Whether a type has had five visits of its own to a habitat, and one in each of its seasons.
spec fn has_own_effort(judged: SurveyType, habitat: Text, site: Survey) -> Bool {
  site.visits.count(one => one.type_id == judged.id and one.habitat == habitat) >= 5
    and judged.seasons.all(season => site.visits.any(one => {
      one.type_id == judged.id
        and one.habitat == habitat
        and Season.of(one.date, site.hemisphere) == season
    }))
}

// No number of bird visits can finish a site for bats. Results.of claims what this requires of
// `shown`.
pub proof fn no_effort_is_borrowed(shown: Results, site: Survey, position: Int, habitat: Text) {
  require 0 <= position < site.types.size, shown.types.size == site.types.size
  require shown.types[position].is_of(site.types[position], site)
  require site.habitats.has(habitat), not site.types[position].left_out.has(habitat)
  claim if shown.is_finished() { has_own_effort(site.types[position], habitat, site) }

  if shown.is_finished() {
    judged = site.types[position]
    own = shown.types[position]

    // Each of this type's habitats is finished, and one of them is this one.
    prove every coverage in own.habitats { coverage.verdict.is_settled }
    prove own.habitats.any(coverage => coverage.is_of(habitat, judged, site))
    prove every coverage in own.habitats {
      if coverage.is_of(habitat, judged, site) { has_own_effort(judged, habitat, site) }
    } by {
      if coverage.is_of(habitat, judged, site) {
        settled_has_effort(coverage, judged, habitat, site)
      }
    }
  }
}

proof fn settled_has_effort(shown: Coverage, judged: SurveyType, habitat: Text, site: Survey) {
  require shown.is_of(habitat, judged, site), shown.verdict.is_settled
  claim has_own_effort(judged, habitat, site)

  scope = Scope { type_id: judged.id, habitat }
  prove are_figures_for(shown.progress, scope, site, judged.species_limit)
  prove has_effort_of(shown.progress, visits_to(scope, site), site)
  prove every season in judged.seasons { shown.progress.visits_in(season) > 0 }
  prove every season in judged.seasons {
    visits_to(scope, site).any(one => Season.of(one.date, site.hemisphere) == season)
  }

  fidelity.visits_are_those_logged(scope, site)
}

// A visit is in its own type's effort and no other's. Survey claims that just one type has its id.
pub proof fn each_visit_is_in_its_own_type(
  shown: Analysis,
  judged: SurveyType,
  site: Survey,
  one: Visit,
) {
  require shown.is_of(judged, site), site.visits.has(one)
  claim shown.site.progress.steps.any(step => step.sample.visit == one)
    == (one.type_id == judged.id)

  scope = Scope { type_id: judged.id }
  prove has_curve_of(shown.site.progress, visits_to(scope, site), site)
  prove shown.site.progress.steps.map(step => step.sample.visit) == visits_to(scope, site)
  prove visits_to(scope, site).has(one) == (one.type_id == judged.id)
}
