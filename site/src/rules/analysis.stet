// Everything that's worked out for one survey type, for its whole site and for each of its
// habitats.
import ./estimate { Estimate }
import ./fidelity { are_samples_of, is_true_to, visits_to }
import ./progress { Progress }
import ./samples { Catalog, Sample }
import ./seasons { Season }
import ./survey { Plan, Survey }
import ./survey_types { SpeciesLimit, SurveyType, shown_among }
import ./verdict { Verdict }
import ./visit { Scope }

// `habitat` is none for the whole site.
pub data Coverage { habitat: Text?, progress: Progress, verdict: Verdict }

// The catalog is the whole site's, since every type shares its spellings and its groups.
pub data Analysis {
  key type_id: Text,
  name: Text,
  // The name for a sentence to give, which is none if this is the site's only type.
  shown_name: Text?,
  plan: Plan,
  species_limit: SpeciesLimit?,
  catalog: Catalog,
  site: Coverage,
  habitats: List<Coverage>,
}

pub fn Coverage.title(self) -> Text { @habitat else "Whole site" }

// Whether the effort, the species and the curve all come from what was written on these visits.
pub spec fn is_drawn_from(made: Progress, scope: Scope, site: Survey) -> Bool {
  opaque
  is_true_to(made, visits_to(scope, site), site)
}

pub spec fn are_figures_for(
  made: Progress,
  scope: Scope,
  site: Survey,
  limit: SpeciesLimit?,
) -> Bool {
  // Every visit that was logged there is in the effort, whatever it found, and no other is.
  has_effort = made.tally.visits == site.visits.count(one => scope.has(one))
    and made.tally.minutes == site.visits.filter(one => scope.has(one)).sum(one => one.minutes)

  is_worked_out(made, limit)
    and is_drawn_from(made, scope, site)
    and has_effort
    and made.estimate == Estimate.within(made.tally.counts(), limit)
    and is_estimate_sound(made)
    and if limit is some(most) { has_nothing_impossible(made, most) } else { true }
}

// Nothing overflowed. A claim usually takes that for granted, but can't over a list of lists.
spec fn is_worked_out(made: Progress, limit: SpeciesLimit?) -> Bool {
  made.tally.species() returns _
    and made.tally.counts() returns _
    and Estimate.within(made.tally.counts(), limit) returns _
}

// No estimate or range is below the number of species seen.
spec fn is_estimate_sound(made: Progress) -> Bool {
  if made.estimate is some(found) {
    made.seen() <= found.total
      and if found.range is some(likely) { made.seen() <= likely.low < likely.high } else { true }
  } else {
    true
  }
}

// No estimate or range counts on a species beyond the limit, other than those that were seen.
spec fn has_nothing_impossible(made: Progress, limit: Int) -> Bool {
  found = made.estimate else return true
  (found.total <= limit or found.total == made.seen()) and (found.range?.high else limit) <= limit
}

// A habitat's verdict comes from its own visits of this type, and from this type's plan.
pub spec fn Coverage.is_of(self, habitat: Text, judged: SurveyType, site: Survey) -> Bool {
  opaque
  @habitat == habitat
    and are_figures_for(
      @progress,
      Scope { type_id: judged.id, habitat },
      site,
      judged.species_limit,
    )
    and verdict.judge(@progress, site.plan_for(judged)) returns _
    and @verdict == verdict.judge(@progress, site.plan_for(judged))
}

// Whether there's a coverage for each habitat that the type covers, and no other.
pub spec fn are_coverages_of(habitats: [Coverage], judged: SurveyType, site: Survey) -> Bool {
  opaque
  covered = site.habitats.filter(habitat => judged.covers(habitat))
  habitats.size == covered.size
    and every i, coverage in habitats { coverage.is_of(covered[i], judged, site) }
}

// The whole site is judged as a habitat is, except that a well-known habitat can't hide a neglected
// one.
spec fn Analysis.has_site_of(self, judged: SurveyType, site: Survey) -> Bool {
  has_open = @habitats.any(coverage => not coverage.verdict.is_settled)
  @site.habitat is none
    and are_figures_for(@site.progress, Scope { type_id: judged.id }, site, judged.species_limit)
    and verdict.judge(@site.progress, site.plan_for(judged)) returns _
    and @site.verdict == held_up(verdict.judge(@site.progress, site.plan_for(judged)), has_open)
}

spec fn held_up(pooled: Verdict, has_open: Bool) -> Verdict {
  if pooled.is_settled and has_open { :habitats_open } else { pooled }
}

pub spec fn Analysis.is_of(self, judged: SurveyType, site: Survey) -> Bool {
  opaque
  @type_id == judged.id
    and @name == judged.name
    and @plan == site.plan_for(judged)
    and @species_limit == judged.species_limit
    and @catalog.is_of(site)
    and are_coverages_of(@habitats, judged, site)
    and @has_site_of(judged, site)
}

pub fn Analysis.of(
  judged: SurveyType,
  all_samples: [Sample],
  site: Survey,
  catalog: Catalog,
) -> Analysis {
  proved require catalog.is_of(site)
  proved require are_samples_of(all_samples, site.visits_by_date(), site, catalog.taxa)
  claim result.is_of(judged, site)
  claim if result.site.verdict.is_settled {
    every coverage in result.habitats { coverage.verdict.is_settled }
  }

  plan = site.plan_for(judged)
  habitats = cover_habitats(judged, all_samples, site, catalog)
  made =
    progress_within(Scope { type_id: judged.id }, all_samples, site, catalog, judged.species_limit)
  pooled = verdict.judge(made, plan)
  is_held_up = pooled.is_settled and habitats.any(coverage => not coverage.verdict.is_settled)
  whole = Coverage {
    habitat: none,
    progress: made,
    verdict: if is_held_up { :habitats_open } else { pooled },
  }

  Analysis {
    type_id: judged.id,
    name: judged.name,
    shown_name: shown_among(site.types.size, judged.name),
    plan,
    species_limit: judged.species_limit,
    catalog,
    site: whole,
    habitats,
  }
}

fn cover_habitats(
  judged: SurveyType,
  all_samples: [Sample],
  site: Survey,
  catalog: Catalog,
) -> List<Coverage> {
  proved require are_samples_of(all_samples, site.visits_by_date(), site, catalog.taxa)
  claim are_coverages_of(result, judged, site)

  covered = site.habitats.filter(habitat => judged.covers(habitat))
  var habitats = List<Coverage>()
  for done, habitat in covered {
    invariant habitats.size == done
    invariant every i, coverage in habitats { coverage.is_of(covered[i], judged, site) }

    scope = Scope { type_id: judged.id, habitat }
    made = progress_within(scope, all_samples, site, catalog, judged.species_limit)
    habitats.push(Coverage {
      habitat,
      verdict: verdict.judge(made, site.plan_for(judged)),
      progress: made,
    })
  }

  habitats
}

pub fn progress_within(
  scope: Scope,
  all_samples: [Sample],
  site: Survey,
  catalog: Catalog,
  limit: SpeciesLimit?,
) -> Progress {
  proved require are_samples_of(all_samples, site.visits_by_date(), site, catalog.taxa)
  claim are_figures_for(result, scope, site, limit)

  own = all_samples.filter(sample => scope.has(sample.visit))
  proof fidelity.scope_has_its_samples(all_samples, scope, site, catalog.taxa)
  proof fidelity.samples_give_true_progress(own, visits_to(scope, site), site, catalog.taxa, limit)
  Progress.of(own, limit)
}

// A habitat's coverage, or the whole site's if there's no such habitat.
pub fn Analysis.coverage_of(self, habitat: Text?) -> Coverage {
  claim if @habitats.any(coverage => coverage.habitat == habitat) {
    result.habitat == habitat and @habitats.any(coverage => identical(coverage, result))
  } else {
    identical(result, @site)
  }

  @habitats.first_where(coverage => coverage.habitat == habitat) else @site
}

// A habitat's verdict, or the whole site's for none. There's none if the type doesn't cover it.
pub fn Analysis.verdict_in(self, habitat: Text?) -> Verdict? {
  if habitat is none { return @site.verdict }
  @habitats.first_where(coverage => coverage.habitat == habitat)?.verdict
}

// The progress of the whole site in just one season.
pub fn Analysis.progress_in(self, season: Season) -> Progress {
  claim result.estimate == Estimate.within(result.tally.counts(), @species_limit)

  own = @site.progress.steps.map(step => step.sample).filter(it => it.season == season)
  Progress.of(own, @species_limit)
}
