// Turns the visits as they were written into samples that can be counted.
import ./counting { names_in, names_on }
import ./groups { Taxon, is_classified }
import ./membership
import ./names { Name }
import ./seasons { Season }
import ./survey { Survey }
import ./visit { Visit }

pub data Sample { visit: Visit, season: Season, found: Set<Taxon> }

// Every name in a survey. `labels` has the spelling in which each was first recorded, less any
// remark.
pub data Catalog { taxa: Map<Name, Taxon>, labels: Map<Name, Text>, readings: Map<Text, Name> }

// Every record on the site has been read, and every name has been placed among its groups.
pub spec fn Catalog.is_of(self, site: Survey) -> Bool {
  is_classified(@taxa, names_on(site.visits), site.rulings)
    and every one in site.visits { @has_read(one.found) }
}

spec fn Catalog.has_read(self, records: [Text]) -> Bool {
  every written in records { @readings.get(written) == Name.read(written) }
}

pub fn Catalog.of(site: Survey) -> Catalog {
  claim result.is_of(site)

  (labels, readings) = read_all(records_of(site))
  prove every name: Name { labels.has(name) == names_on(site.visits).has(name) }

  proof membership.same_names_cover_alike(labels.keys(), names_on(site.visits), site.rulings)
  Catalog { taxa: groups.classify(labels.keys(), site.rulings), labels, readings }
}

// Each way in which a name was written, in order of date.
fn records_of(site: Survey) -> List<Text> {
  claim every one in site.visits {
    every written in one.found { result.has(written) }
  }

  claim every written in result { site.visits.any(one => one.found.has(written)) }

  visits = site.visits_by_date()
  records = visits.flat_map(one => one.found)

  prove every one in site.visits {
    every written in one.found { records.has(written) }
  }

  distinct = Set.of(records).keys()
  distinct
}

fn read_all(records: [Text]) -> (Map<Name, Text>, Map<Text, Name>) {
  claim every name: Name { result.0.has(name) == names_in(records).has(name) }
  claim every written in records { result.1.get(written) == Name.read(written) }

  var labels = Map<Name, Text>(), readings = Map<Text, Name>()
  for done, written in records {
    invariant every earlier in records[..done] { readings.get(earlier) == Name.read(earlier) }
    invariant every other, name in readings { Name.read(other) == name }
    invariant every name: Name {
      labels.has(name) == records[..done].any(earlier => Name.read(earlier) == name)
    }

    name = Name.read(written) else continue
    readings[written] = name
    if not labels.has(name) { labels[name] = names.cut_remark(written).0 }
  }

  (labels, readings)
}

pub fn Catalog.label(self, taxon: Taxon) -> Text { @labels[taxon.name] }

// A sample has the taxon of each name that was written on its visit, and nothing else.
pub spec fn are_taxa_of(found: Set<Taxon>, records: [Text], taxa: Map<Name, Taxon>) -> Bool {
  opaque
  every taxon: Taxon {
    found.has(taxon) == (names_in(records).has(taxon.name) and taxa.get(taxon.name) == taxon)
  }
}

fn Catalog.taxa_in(self, found: [Text]) -> Set<Taxon> {
  proved require @has_read(found) and every name, taxon in @taxa { taxon.name == name }
  claim are_taxa_of(result, found, @taxa)

  Set.of(found.filter_map(written => @readings.get(written).map(name => @taxa[name])))
}

// There's a sample for every visit, in order of date.
pub fn samples_of(site: Survey, catalog: Catalog) -> List<Sample> {
  proved require catalog.is_of(site)
  claim result.map(sample => sample.visit) == site.visits_by_date()
  claim every sample in result { are_taxa_of(sample.found, sample.visit.found, catalog.taxa) }
  claim every sample in result {
    sample.season == Season.of(sample.visit.date, site.plan.hemisphere)
  }

  visits = site.visits_by_date()
  prove every one in visits { catalog.has_read(one.found) }
  var made = List<Sample>()
  for one in visits {
    invariant every sample in made {
      are_taxa_of(sample.found, sample.visit.found, catalog.taxa)
        and sample.season == Season.of(sample.visit.date, site.plan.hemisphere)
    }

    season = Season.of(one.date, site.plan.hemisphere)
    made.push(Sample { visit: one, season, found: catalog.taxa_in(one.found) })
  }

  made
}
