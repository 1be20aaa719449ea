// Everything that's worked out from a survey, for the whole site and for each habitat.
import ./estimate { Estimate }
import ./fidelity { are_samples_of, is_true_to }
import ./progress { Progress }
import ./samples { Catalog, Sample }
import ./seasons { Season }
import ./survey { Plan, Survey }
import ./verdict { Verdict }

// `habitat` is none for the whole site.
pub data Coverage { habitat: Text?, progress: Progress, verdict: Verdict }

pub data Analysis { plan: Plan, catalog: Catalog, site: Coverage, habitats: List<Coverage> }

pub fn Coverage.title(self) -> Text { @habitat else "Whole site" }

spec fn Coverage.is_estimate_sound(self) -> Bool {
  if @progress.estimate is some(found) {
    @progress.seen() <= found.total
      and if found.range is some(likely) {
        @progress.seen() <= likely.low < likely.high
      } else {
        true
      }
  } else {
    true
  }
}

// Whether these are the figures for this habitat's visits, or for all of them if it's none.
pub spec fn Coverage.is_of(self, habitat: Text?, site: Survey) -> Bool {
  opaque
  @habitat == habitat
    and is_true_to(@progress, fidelity.visits_to(habitat, site), site)
    and @progress.estimate == Estimate.from(@progress.tally.counts())
}

pub fn Analysis.of(site: Survey) -> Analysis {
  // The effort, the species, the curve and the estimate all come from what was written in the log.
  claim result.plan == site.plan_for(site.types[0]) and result.catalog.is_of(site)
  claim result.site.is_of(none, site) and result.habitats.size == site.habitats.size
  claim every i, habitat in site.habitats { result.habitats[i].is_of(habitat, site) }

  // Every visit that was logged is in the site's effort and in its habitat's, whatever it found.
  claim result.site.progress.tally.visits == site.visits.size
  claim result.site.progress.tally.minutes == site.visits.sum(one => one.minutes)
  claim every i, habitat in site.habitats {
    result.habitats[i].progress.tally.visits == site.visits.count(one => one.habitat == habitat)
      and result.habitats[i].progress.tally.minutes
        == site.visits.filter(one => one.habitat == habitat).sum(one => one.minutes)
  }

  // No estimate or range is below the number of species seen, for the site or for any habitat.
  claim result.site.is_estimate_sound()
  claim every coverage in result.habitats { coverage.is_estimate_sound() }

  // Each verdict comes from its own visits, and from the site's plan.
  claim every coverage in result.habitats {
    coverage.verdict == verdict.judge(coverage.progress, site.plan_for(site.types[0]))
  }

  claim if result.site.verdict != :habitats_open {
    result.site.verdict == verdict.judge(result.site.progress, site.plan_for(site.types[0]))
  }

  claim (result.site.verdict == :habitats_open)
    == (verdict.judge(result.site.progress, site.plan_for(site.types[0])).is_settled
      and result.habitats.any(coverage => not coverage.verdict.is_settled))

  // A well-known habitat can't hide a neglected one.
  claim if result.site.verdict.is_settled {
    every coverage in result.habitats { coverage.verdict.is_settled }
  }

  catalog = Catalog.of(site)
  all_samples = samples.samples_of(site, catalog)
  prove are_samples_of(all_samples, site.visits_by_date(), site, catalog.taxa)

  var habitats = List<Coverage>()
  for done, habitat in site.habitats {
    invariant habitats.size == done
    invariant every i, coverage in habitats { coverage.is_for_habitat(site.habitats[i], site) }
    invariant every i, earlier in site.habitats[..done] { habitats[i].is_of(earlier, site) }

    habitats.push(cover_habitat(habitat, all_samples, site, catalog))
  }

  Analysis {
    plan: site.plan_for(site.types[0]),
    site: cover_site(all_samples, habitats, site, catalog),
    catalog,
    habitats,
  }
}

spec fn Coverage.is_for_habitat(self, habitat: Text, site: Survey) -> Bool {
  @is_of(habitat, site)
    and @is_estimate_sound()
    and @verdict == verdict.judge(@progress, site.plan_for(site.types[0]))
    and @progress.tally.visits == site.visits.count(one => one.habitat == habitat)
    and @progress.tally.minutes
      == site.visits.filter(one => one.habitat == habitat).sum(one => one.minutes)
}

fn cover_habitat(habitat: Str, all_samples: [Sample], site: Survey, catalog: Catalog) -> Coverage {
  proved require are_samples_of(all_samples, site.visits_by_date(), site, catalog.taxa)
  claim result.is_for_habitat(habitat, site)

  own = all_samples.filter(sample => sample.visit.habitat == habitat)
  proof fidelity.habitat_has_its_samples(all_samples, habitat, site, catalog.taxa)
  proof fidelity.samples_give_true_progress(
    own,
    fidelity.visits_to(habitat, site),
    site,
    catalog.taxa,
  )
  made = Progress.of(own)
  Coverage { habitat, verdict: verdict.judge(made, site.plan_for(site.types[0])), progress: made }
}

fn cover_site(
  all_samples: [Sample],
  habitats: [Coverage],
  site: Survey,
  catalog: Catalog,
) -> Coverage {
  proved require are_samples_of(all_samples, site.visits_by_date(), site, catalog.taxa)
  spec pooled_verdict = verdict.judge(result.progress, site.plan_for(site.types[0]))
  claim result.is_of(none, site) and result.is_estimate_sound()
  claim result.progress.tally.visits == site.visits.size
  claim result.progress.tally.minutes == site.visits.sum(one => one.minutes)
  claim result.verdict
    == if pooled_verdict.is_settled and habitats.any(coverage => not coverage.verdict.is_settled) {
      :habitats_open
    } else {
      pooled_verdict
    }

  proof fidelity.samples_give_true_progress(all_samples, site.visits_by_date(), site, catalog.taxa)
  made = Progress.of(all_samples)
  pooled = verdict.judge(made, site.plan_for(site.types[0]))
  is_held_up = pooled.is_settled and habitats.any(coverage => not coverage.verdict.is_settled)
  Coverage {
    habitat: none,
    progress: made,
    verdict: if is_held_up { :habitats_open } else { pooled },
  }
}

// A habitat's coverage, or the whole site's if there's no such habitat.
pub fn Analysis.coverage_of(self, habitat: Text?) -> Coverage {
  claim if @habitats.any(coverage => coverage.habitat == habitat) {
    result.habitat == habitat and @habitats.any(coverage => identical(coverage, result))
  } else {
    identical(result, @site)
  }

  @habitats.first_where(coverage => coverage.habitat == habitat) else @site
}

// The progress of the whole site in just one season.
pub fn Analysis.progress_in(self, season: Season) -> Progress {
  Progress.of(@site.progress.steps.map(step => step.sample).filter(it => it.season == season))
}
