// Everything that's worked out from a survey, for the whole site and for each habitat.
import ./progress { Progress }
import ./samples { Catalog, Sample }
import ./seasons { Season }
import ./survey { Plan, Survey }
import ./verdict { Verdict }

// `habitat` is none for the whole site.
pub data Coverage { habitat: Text?, progress: Progress, verdict: Verdict }

pub data Analysis { plan: Plan, catalog: Catalog, site: Coverage, habitats: List<Coverage> }

pub fn Coverage.title(self) -> Text { @habitat else "Whole site" }

spec fn Coverage.is_estimate_sound(self) -> Bool {
  if @progress.estimate is some(found) {
    @progress.seen() <= found.low <= found.total
  } else {
    true
  }
}

pub fn Analysis.of(site: Survey) -> Analysis {
  // Every visit that was logged is in the site's effort and in its habitat's, whatever it found.
  claim result.site.progress.tally.visits == site.visits.size
  claim result.site.progress.tally.minutes == site.visits.sum(one => one.minutes)
  claim result.habitats.size == site.habitats.size
  claim every i, habitat in site.habitats {
    result.habitats[i].progress.tally.visits == site.visits.count(one => one.habitat == habitat)
  }

  // No estimate is below the number of species seen, for the site or for any habitat.
  claim result.site.is_estimate_sound()
  claim every coverage in result.habitats { coverage.is_estimate_sound() }

  // Each verdict comes from its own visits, and from the site's plan.
  claim every coverage in result.habitats {
    coverage.verdict == verdict.judge(coverage.progress, site.plan)
  }

  claim if result.site.verdict.is_settled {
    result.site.verdict == verdict.judge(result.site.progress, site.plan)
  }

  // A well-known habitat can't hide a neglected one.
  claim if result.site.verdict.is_settled {
    every coverage in result.habitats { coverage.verdict.is_settled }
  }

  catalog = Catalog.of(site)
  all_samples = samples.samples_of(site, catalog)
  prove every habitat in site.habitats {
    all_samples.count(sample => sample.visit.habitat == habitat)
      == site.visits.count(one => one.habitat == habitat)
  }

  habitats = site.habitats.map(habitat => cover_habitat(habitat, all_samples, site.plan))
  Analysis {
    plan: site.plan,
    catalog,
    site: cover_site(all_samples, habitats, site.plan),
    habitats,
  }
}

fn cover_habitat(habitat: Str, all_samples: [Sample], plan: Plan) -> Coverage {
  claim result.progress.tally.visits == all_samples.count(sample => sample.visit.habitat == habitat)

  made = Progress.of(all_samples.filter(sample => sample.visit.habitat == habitat))
  Coverage { habitat, verdict: verdict.judge(made, plan), progress: made }
}

fn cover_site(all_samples: [Sample], habitats: [Coverage], plan: Plan) -> Coverage {
  made = Progress.of(all_samples)
  pooled = verdict.judge(made, plan)
  is_held_up = pooled.is_settled and habitats.any(coverage => not coverage.verdict.is_settled)
  Coverage {
    habitat: none,
    progress: made,
    verdict: if is_held_up { :habitats_open } else { pooled },
  }
}

// A habitat's coverage, or the whole site's if there's no such habitat.
pub fn Analysis.coverage_of(self, habitat: Text?) -> Coverage {
  @habitats.first_where(coverage => coverage.habitat == habitat) else @site
}

// The progress of the whole site in just one season.
pub fn Analysis.progress_in(self, season: Season) -> Progress {
  Progress.of(@site.progress.steps.map(step => step.sample).filter(it => it.season == season))
}
