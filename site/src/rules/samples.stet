// Turns the visits as they were written into samples that can be counted.
import ./counting { names_in, readings_in, readings_on }
import ./groups { Ruling, Taxon, is_classified }
import ./names { Name, Reading }
import ./names/phrases { Words }
import ./names/remarks
import ./seasons { Season }
import ./survey { Survey }
import ./visit { Visit }

pub data Sample { visit: Visit, season: Season, found: Set<Taxon> }

// Every name in a survey. `labels` has the spelling in which each was first recorded, less any
// remark, and `words` has that spelling's words, which put the names in alphabetical order.
pub data Catalog {
  taxa: Map<Name, Taxon>,
  labels: Map<Name, Text>,
  words: Map<Name, Words>,
  readings: Map<Text, Reading>,
}

// Every record on the site has been read, and every name has been placed among its groups.
pub spec fn Catalog.is_of(self, site: Survey) -> Bool {
  is_classified(@taxa, readings_on(site.visits), site.rulings)
    and every one in site.visits { @has_read(one.found) }
}

spec fn Catalog.has_read(self, records: [Text]) -> Bool {
  every written in records { @readings.get(written) == Reading.of(written) }
}

pub fn Catalog.of(site: Survey) -> Catalog {
  claim result.is_of(site)

  (labels, readings) = read_all(records_of(site))
  listed = readings.values()
  proof has_every_reading(readings, site)

  taxa = groups.classify(listed, site.rulings)
  proof groups.same_readings_classify_alike(taxa, listed, readings_on(site.visits), site.rulings)
  words = Map.of(listed.reversed(), reading => (reading.name, reading.words))
  Catalog { taxa, labels, words, readings }
}

pub proof fn has_every_reading(readings: Map<Text, Reading>, site: Survey) {
  require every one in site.visits {
    every written in one.found { readings.get(written) == Reading.of(written) }
  }

  claim every reading in readings_on(site.visits) { readings.values().has(reading) }
}

// Each way in which a name was written, in order of date.
fn records_of(site: Survey) -> List<Text> {
  claim every one in site.visits {
    every written in one.found { result.has(written) }
  }

  claim every written in result { site.visits.any(one => one.found.has(written)) }

  visits = site.visits_by_date()
  records = visits.flat_map(one => one.found)

  prove every one in site.visits {
    every written in one.found { records.has(written) }
  }

  distinct = Set.of(records).keys()
  distinct
}

fn read_all(records: [Text]) -> (Map<Name, Text>, Map<Text, Reading>) {
  claim every name: Name { result.0.has(name) == names_in(records).has(name) }
  claim every written in records { result.1.get(written) == Reading.of(written) }
  claim every _, reading in result.1 { readings_in(records).has(reading) }

  var labels = Map<Name, Text>(), readings = Map<Text, Reading>()
  for done, written in records {
    invariant every earlier in records[..done] { readings.get(earlier) == Reading.of(earlier) }
    invariant every other, reading in readings {
      Reading.of(other) == reading and records.has(other)
    }

    invariant every name: Name {
      labels.has(name) == records[..done].any(earlier => Reading.of(earlier)?.name == name)
    }

    reading = Reading.of(written) else continue
    readings[written] = reading
    if not labels.has(reading.name) { labels[reading.name] = remarks.cut_remark(written).0 }
  }

  (labels, readings)
}

pub fn Catalog.label(self, taxon: Taxon) -> Text { @labels[taxon.name] }

// What each of a name's spellings on the site says.
pub fn Catalog.spellings_of(self, name: Name) -> List<Reading> {
  Set.of(@readings.values().filter(reading => reading.name == name)).keys()
}

// The labels of the names that she's shown as a group's members, and can take out of it.
pub fn Catalog.members_of(self, group: Name, rulings: [Ruling]) -> List<Text> {
  if not group.is_vague { return [] }
  spellings = @spellings_of(group)
  holds_a_group = spellings.any(spelled => spelled.held is not none)
  var members = Set<Name>()
  for _, reading in @readings {
    name = reading.name
    is_held = holds_a_group
      and groups.can_be_held(name, group.key, rulings)
      and @taxa[name].groups.has(group.key)
    is_direct = spellings.any(spelled => groups.is_direct_member(reading, spelled.words, rulings))
    if is_held or is_direct { members.add(name) }
  }

  @labels.filter((name, _) => members.has(name)).values()
}

// A sample has the taxon of each name that was written on its visit, and nothing else.
pub spec fn are_taxa_of(found: Set<Taxon>, records: [Text], taxa: Map<Name, Taxon>) -> Bool {
  opaque
  every taxon: Taxon {
    found.has(taxon) == (names_in(records).has(taxon.name) and taxa.get(taxon.name) == taxon)
  }
}

fn Catalog.taxa_in(self, found: [Text]) -> Set<Taxon> {
  proved require @has_read(found) and every name, taxon in @taxa { taxon.name == name }
  claim are_taxa_of(result, found, @taxa)

  Set.of(found.filter_map(written => (@readings.get(written)?.name).map(name => @taxa[name])))
}

// There's a sample for every visit, in order of date.
pub fn samples_of(site: Survey, catalog: Catalog) -> List<Sample> {
  proved require catalog.is_of(site)
  claim result.map(sample => sample.visit) == site.visits_by_date()
  claim every sample in result { are_taxa_of(sample.found, sample.visit.found, catalog.taxa) }
  claim every sample in result {
    sample.season == Season.of(sample.visit.date, site.hemisphere)
  }

  visits = site.visits_by_date()
  var made = List<Sample>()
  for one in visits {
    season = Season.of(one.date, site.hemisphere)
    made.push(Sample { visit: one, season, found: catalog.taxa_in(one.found) })
  }

  made
}
