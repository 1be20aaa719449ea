// What it means for the figures to be true to the log of visits. Only claims use this.
import ./counting { names_in, names_on, readings_on, species_in }
import ./groups { Taxon, is_classified }
import ./membership
import ./names { Name, Reading }
import ./progress { Progress, Step, species_found, taxa_found }
import ./samples { Sample, are_taxa_of }
import ./seasons { Season }
import ./survey { Survey }
import ./survey_types { SpeciesLimit }
import ./tally
import ./visit { Scope, Visit }

// Some of a site's visits, in order of date.
pub spec fn visits_to(scope: Scope, site: Survey) -> [Visit] {
  site.visits_by_date().filter(one => scope.has(one))
}

pub proof fn visits_are_those_logged(scope: Scope, site: Survey) {
  claim every one in visits_to(scope, site) { site.visits.has(one) and scope.has(one) }
}

// The species that some of a site's visits have found between them.
pub spec fn species_on(visits: [Visit], site: Survey) -> [Name] {
  species_in(names_on(visits), readings_on(site.visits), site.rulings)
}

// Whether the effort, the species and the curve are those of these visits, in this order.
pub spec fn is_true_to(made: Progress, visits: [Visit], site: Survey) -> Bool {
  has_effort_of(made, visits, site)
    and has_species_of(made, visits, site)
    and has_curve_of(made, visits, site)
}

pub spec fn has_effort_of(made: Progress, visits: [Visit], site: Survey) -> Bool {
  opaque
  made.tally.visits == visits.size
    and made.tally.minutes == visits.sum(one => one.minutes)
    and every season: Season {
      made.visits_in(season) == visits.count(one => Season.of(one.date, site.hemisphere) == season)
        and made.minutes_in(season)
          == visits.sum(one => if Season.of(one.date, site.hemisphere) == season {
            one.minutes
          } else {
            0
          })
    }
}

pub spec fn has_species_of(made: Progress, visits: [Visit], site: Survey) -> Bool {
  opaque
  made.seen() == species_on(visits, site).size
    and (every name: Name {
      made.tally.species().any(taxon => taxon.name == name) == species_on(visits, site).has(name)
    })
    and every taxon in made.tally.species() {
      made.tally.visits_with(taxon) == visits.count(one => names_in(one.found).has(taxon.name))
    }
}

pub spec fn has_curve_of(made: Progress, visits: [Visit], site: Survey) -> Bool {
  opaque
  made.steps.size == visits.size and every i, step in made.steps {
    step.sample.visit == visits[i]
      and step.minutes == visits[..i + 1].sum(one => one.minutes)
      and step.seen == species_on(visits[..i + 1], site).size
      and step.gained == step.seen - species_on(visits[..i], site).size
  }
}

// Whether there's a sample for each of these visits, with its names as `taxa` places them.
pub spec fn are_samples_of(
  samples: [Sample],
  visits: [Visit],
  site: Survey,
  taxa: Map<Name, Taxon>,
) -> Bool {
  is_classified(taxa, readings_on(site.visits), site.rulings)
    and samples.size == visits.size
    and every i, sample in samples {
      sample.visit == visits[i]
        and site.visits.has(sample.visit)
        and sample.season == Season.of(sample.visit.date, site.hemisphere)
        and are_taxa_of(sample.found, sample.visit.found, taxa)
    }
}

pub proof fn scope_has_its_samples(
  samples: [Sample],
  scope: Scope,
  site: Survey,
  taxa: Map<Name, Taxon>,
) {
  require are_samples_of(samples, site.visits_by_date(), site, taxa)

  spec own = samples.filter(sample => scope.has(sample.visit))
  claim are_samples_of(own, visits_to(scope, site), site, taxa)
  claim own.size == site.visits.count(one => scope.has(one))
  claim own.sum(sample => sample.visit.minutes)
    == site.visits.filter(one => scope.has(one)).sum(one => one.minutes)

  prove site.visits_by_date() == samples.map(sample => sample.visit)
  prove visits_to(scope, site)
    == samples.filter(sample => scope.has(sample.visit)).map(sample => sample.visit)
  permutation_sum(
    visits_to(scope, site),
    site.visits.filter(one => scope.has(one)),
    one => one.minutes,
  )
}

pub proof fn samples_give_true_progress(
  samples: [Sample],
  visits: [Visit],
  site: Survey,
  taxa: Map<Name, Taxon>,
  limit: SpeciesLimit?,
) {
  require are_samples_of(samples, visits, site, taxa)
  claim is_true_to(Progress.of(samples, limit), visits, site)

  samples_give_effort(samples, visits, site, taxa, limit)
  samples_give_species(samples, visits, site, taxa, limit)
  samples_give_curve(samples, visits, site, taxa, limit)
}

proof fn samples_give_effort(
  samples: [Sample],
  visits: [Visit],
  site: Survey,
  taxa: Map<Name, Taxon>,
  limit: SpeciesLimit?,
) {
  require are_samples_of(samples, visits, site, taxa)
  claim has_effort_of(Progress.of(samples, limit), visits, site)

  made = Progress.of(samples, limit)
  prove visits == samples.map(sample => sample.visit)
  prove samples == made.steps.map(step => step.sample)
  unfold has_effort_of(made, visits, site)
}

proof fn samples_give_species(
  samples: [Sample],
  visits: [Visit],
  site: Survey,
  taxa: Map<Name, Taxon>,
  limit: SpeciesLimit?,
) {
  require are_samples_of(samples, visits, site, taxa)
  claim has_species_of(Progress.of(samples, limit), visits, site)

  made = Progress.of(samples, limit)
  samples_have_the_taxa(samples, visits, site, taxa)
  samples_have_the_species(samples, visits, site, taxa)
  prove visits == samples.map(sample => sample.visit)
  prove every name: Name {
    made.tally.species().any(taxon => taxon.name == name) == species_on(visits, site).has(name)
  }

  prove every taxon in made.tally.species() {
    made.tally.visits_with(taxon) == visits.count(one => names_in(one.found).has(taxon.name))
  } by {
    prove every sample in samples {
      sample.found.has(taxon) == names_in(sample.visit.found).has(taxon.name)
    }
  }
}

proof fn samples_give_curve(
  samples: [Sample],
  visits: [Visit],
  site: Survey,
  taxa: Map<Name, Taxon>,
  limit: SpeciesLimit?,
) {
  require are_samples_of(samples, visits, site, taxa)
  claim has_curve_of(Progress.of(samples, limit), visits, site)

  prove every done in 0..=samples.size {
    species_found(samples[..done]).size == species_on(visits[..done], site).size
  } by {
    samples_have_the_species(samples[..done], visits[..done], site, taxa)
  }

  prove every done in 0..=samples.size {
    samples[..done].sum(sample => sample.visit.minutes) == visits[..done].sum(one => one.minutes)
  }
}

proof fn samples_have_the_taxa(
  samples: [Sample],
  visits: [Visit],
  site: Survey,
  taxa: Map<Name, Taxon>,
) {
  require are_samples_of(samples, visits, site, taxa)
  claim groups.are_taxa_for(taxa_found(samples), names_on(visits), taxa)
  claim every name in names_on(visits) { names_on(site.visits).has(name) }
}

proof fn samples_have_the_species(
  samples: [Sample],
  visits: [Visit],
  site: Survey,
  taxa: Map<Name, Taxon>,
) {
  require are_samples_of(samples, visits, site, taxa)
  claim species_found(samples).size == species_on(visits, site).size
  claim every name: Name {
    species_found(samples).any(taxon => taxon.name == name) == species_on(visits, site).has(name)
  }

  taxa_count_as_names_do(
    species_found(samples),
    taxa_found(samples),
    names_on(visits),
    taxa,
    readings_on(site.visits),
    site.rulings,
  )
}

// Counting taxa by their groups, as the tally does, finds the species that counting.stet defines.
pub proof fn taxa_count_as_names_do(
  species: [Taxon],
  found: [Taxon],
  here: [Name],
  taxa: Map<Name, Taxon>,
  listed: [Reading],
  rulings: [groups.Ruling],
) {
  require is_classified(taxa, listed, rulings), groups.are_taxa_for(found, here, taxa)
  require every name in here { membership.is_listed(name, listed) }
  require species.all_distinct(taxon => taxon)
  require every taxon: Taxon {
    species.has(taxon) == (found.has(taxon) and not tally.is_covered(taxon, found))
  }

  claim every name: Name {
    species.any(taxon => taxon.name == name) == species_in(here, listed, rulings).has(name)
  }

  claim species.size == species_in(here, listed, rulings).size

  prove every name in here { found.has(taxa[name]) and taxa[name].name == name }
  prove every taxon in found {
    tally.is_covered(taxon, found)
      == here.any(member => membership.covers(member, taxon.name, listed, rulings))
  }

  counted = species_in(here, listed, rulings)

  pigeonhole(species, taxon => taxon.name, counted)
  pigeonhole(counted, name => name, species.map(taxon => taxon.name))
}
