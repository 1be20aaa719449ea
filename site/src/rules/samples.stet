// Turns the visits as they were written into samples that can be counted.
import ./groups { Taxon }
import ./names { Name }
import ./seasons { Season }
import ./survey { Survey }
import ./visit { Visit }

pub data Sample { visit: Visit, season: Season, found: Set<Taxon> }

// Every name in a survey. `labels` has the spelling in which each was first recorded, less any
// remark.
pub data Catalog { taxa: Map<Name, Taxon>, labels: Map<Name, Text>, readings: Map<Text, Name> }

pub fn Catalog.of(site: Survey) -> Catalog {
  var labels = Map<Name, Text>(), readings = Map<Text, Name>()
  for written in Set.of(site.visits_by_date().flat_map(one => one.found)) {
    name = Name.read(written) else continue
    readings[written] = name
    if not labels.has(name) { labels[name] = names.cut_remark(written).0 }
  }

  Catalog { taxa: groups.classify(labels.keys(), site.rulings), labels, readings }
}

pub fn Catalog.label(self, taxon: Taxon) -> Text { @labels[taxon.name] }

fn Catalog.taxa_in(self, found: [Text]) -> Set<Taxon> {
  Set.of(found.filter_map(written => @readings.get(written).map(name => @taxa[name])))
}

// There's a sample for every visit, in order of date.
pub fn samples_of(site: Survey, catalog: Catalog) -> List<Sample> {
  claim result.map(sample => sample.visit) == site.visits_by_date()

  site.visits_by_date().map(one => Sample {
    visit: one,
    season: Season.of(one.date, site.plan.hemisphere),
    found: catalog.taxa_in(one.found),
  })
}
