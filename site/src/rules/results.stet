// The results of all of a site's survey types, side by side.
import ./analysis { Analysis, are_figures_for }
import ./fidelity { are_samples_of }
import ./progress { Progress }
import ./samples { Catalog, Sample }
import ./survey { Survey }
import ./survey_types { SpeciesLimit }
import ./visit { Scope }

pub const all_surveys = "All surveys"

// `pooled` has the totals for these types together. Nothing shows its estimate or is judged by it.
pub data Results {
  title: Text,
  habitats: List<Text>,
  catalog: Catalog,
  types: List<Analysis>,
  pooled: Progress,
  // Unlike `is_combined`, this stays true when the results are narrowed to one type.
  site_has_several_types: Bool,
}

pub fn Results.of(site: Survey) -> Results {
  claim result.habitats == site.habitats and result.catalog.is_of(site)
  claim result.types.size == site.types.size
  claim every i, judged in site.types { result.types[i].is_of(judged, site) }
  spec pooled_limit = if site.types.size == 1 { site.types[0].species_limit } else { none }
  claim are_figures_for(result.pooled, Scope {}, site, pooled_limit)

  catalog = Catalog.of(site)
  all_samples = samples.samples_of(site, catalog)
  prove are_samples_of(all_samples, site.visits_by_date(), site, catalog.taxa)

  types = analyze_each(site, all_samples, catalog)

  // Most sites have one type, whose visits needn't be counted a second time.
  pooled = if types is [only] {
    proof only_type_has_every_visit(only.site.progress, site, only.species_limit)
    only.site.progress
  } else {
    analysis.progress_within(Scope {}, all_samples, site, catalog, none)
  }

  Results {
    title: site.title,
    habitats: site.habitats,
    catalog,
    pooled,
    types,
    site_has_several_types: site.types.size > 1,
  }
}

fn analyze_each(site: Survey, all_samples: [Sample], catalog: Catalog) -> List<Analysis> {
  proved require catalog.is_of(site)
  proved require are_samples_of(all_samples, site.visits_by_date(), site, catalog.taxa)
  claim result.size == site.types.size
  claim every i, judged in site.types { result[i].is_of(judged, site) }

  var types = List<Analysis>()
  for done, judged in site.types {
    invariant types.size == done

    types.push(Analysis.of(judged, all_samples, site, catalog))
  }

  types
}

proof fn only_type_has_every_visit(made: Progress, site: Survey, limit: SpeciesLimit?) {
  require site.types.size == 1,
    are_figures_for(made, Scope { type_id: site.types[0].id }, site, limit)
  claim are_figures_for(made, Scope {}, site, limit)

  own = Scope { type_id: site.types[0].id }
  prove every one in site.visits { own.has(one) }
  prove fidelity.visits_to(own, site) == site.visits_by_date()
  prove fidelity.visits_to(Scope {}, site) == site.visits_by_date()
}

// The results for just this type, or for all of them if there's no such type.
pub fn Results.narrowed_to(self, type_id: Text?) -> Results {
  claim if @types.any(it => it.type_id == type_id) {
    result.types is [only]
      and only.type_id == type_id
      and @types.has(only)
      and result.pooled == only.site.progress
  } else {
    identical(result, self)
  }

  only = @types.first_where(it => it.type_id == type_id) else return self
  Results { ..self, types: [only], pooled: only.site.progress }
}

// Whether these are the results for "All surveys".
pub fn Results.is_combined(self) -> Bool { @types.size > 1 }

// The type that these results are for, unless they're combined.
pub fn Results.only_type(self) -> read Analysis? {
  if @types.size == 1 { @types.first() } else { none }
}

pub fn Results.is_finished(self) -> Bool {
  claim result == every it in @types { it.site.verdict is :enough | :nothing_found }

  @types.all(it => it.site.verdict.is_settled)
}
