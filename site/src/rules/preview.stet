// Tells what each name on a visit would do to its type's count in its habitat, before the visit is
// saved.
import ./counting { names_in, names_on, readings_in, readings_on, species_in }
import ./fidelity
import ./groups { Ruling, Taxon, is_classified }
import ./membership { is_listed }
import ./names { Name, Reading, vague }
import ./names/remarks
import ./samples { Catalog }
import ./survey { Survey }
import ./tally
import ./visit { Scope, Visit }

// `covered` is a vague identification whose group has a member listed in the habitat.
pub type Standing = known | new_to_habitat | new_to_site | covered(by: Text)

pub data Preview { standings: Map<Text, Standing>, gained: Int }

// A visit that's being edited has an `id` that's already in use, and its old records are left out.
pub fn Preview.of(
  catalog: Catalog,
  site: Survey,
  id: Str,
  type_id: Str,
  habitat: Str,
  found: [Text],
) -> Preview {
  // promises.stet shows that this is the difference that saving the visit makes.
  claim if catalog.is_of(site) {
    result.gained == gain_of(visit.distinct_names(found), site, id, Scope {
      type_id: Text(type_id),
      habitat: site.habitat_named(habitat),
    })
  }

  scope = Scope { type_id: Text(type_id), habitat: site.habitat_named(habitat) }
  records = visit.distinct_names(found)
  new = Set.of(records.filter_map(record => Reading.of(record)))

  // Every spelling on the other visits, in this habitat too, since any of them may give a group.
  on_site = recorded(site, catalog, id, Scope {})
  in_habitat = names_recorded(site, catalog, id, scope)
  proof if catalog.is_of(site) {
    sets_give_gain(in_habitat, on_site, new, records, site, id, scope)
    others_are_on_the_site(site, id)
  }

  // An only type has every visit, so the log needn't be gone through a third time.
  in_type = if site.types.size == 1 {
    names_of(on_site)
  } else {
    names_recorded(site, catalog, id, Scope { type_id: Text(type_id) })
  }

  after = Saved.of(in_habitat, on_site, new, site.rulings)
  Preview {
    standings: standings_of(found, labels_with(records, catalog), in_habitat, in_type, after),
    gained: after.seen - seen_without(in_habitat, on_site, site, catalog),
  }
}

// What these records add to the species on the other visits in a scope.
pub spec fn gain_of(records: [Text], site: Survey, id: Str, scope: Scope) -> Int {
  opaque
  here = names_on(other_visits(site, id, scope))
  listed = readings_on(other_visits(site, id, Scope {}))
  species_in(here + names_in(records), listed + readings_in(records), site.rulings).size
    - species_in(here, listed, site.rulings).size
}

// Every visit in the scope but one.
pub spec fn other_visits(site: Survey, left_out: Str, scope: Scope) -> [Visit] {
  site.visits.filter(one => one.id != left_out and scope.has(one))
}

fn recorded(site: Survey, catalog: Catalog, left_out: Str, scope: Scope) -> Set<Reading> {
  claim if catalog.is_of(site) {
    every reading: Reading {
      result.has(reading) == readings_on(other_visits(site, left_out, scope)).has(reading)
    }
  }

  claim every reading: Reading {
    result.has(reading) == site.visits.any(
      one => one.id != left_out
        and scope.has(one)
        and one.found.any(record => catalog.readings.get(record) == reading)
    )
  }

  var listed = Set<Reading>()
  for done, logged in site.visits {
    invariant every reading: Reading {
      listed.has(reading) == site.visits[..done].any(
        one => one.id != left_out
          and scope.has(one)
          and one.found.any(record => catalog.readings.get(record) == reading)
      )
    }

    if logged.id == left_out or not scope.has(logged) { continue }
    add_readings(edit listed, logged.found, catalog)
  }

  proof if catalog.is_of(site) {
    prove every one in site.visits {
      every reading: Reading {
        one.found.any(record => catalog.readings.get(record) == reading)
          == readings_in(one.found).has(reading)
      }
    }
  }

  listed
}

fn add_readings(edit listed: Set<Reading>, records: [Text], catalog: Catalog) {
  claim every reading: Reading {
    listed.has(reading)
      == ((old listed).has(reading)
        or records.any(record => catalog.readings.get(record) == reading))
  }

  for record in records {
    if catalog.readings.get(record) is some(reading) { listed.add(reading) }
  }
}

fn names_recorded(site: Survey, catalog: Catalog, left_out: Str, scope: Scope) -> Set<Name> {
  claim if catalog.is_of(site) {
    every name: Name {
      result.has(name) == names_on(other_visits(site, left_out, scope)).has(name)
    }
  }

  claim every name in result {
    site.visits.any(
      one => one.id != left_out
        and one.found.any(record => catalog.readings.get(record)?.name == name)
    )
  }

  readings = recorded(site, catalog, left_out, scope)
  proof keys_are_members(readings)
  proof if catalog.is_of(site) {
    prove every name: Name {
      is_listed(name, readings.keys())
        == is_listed(name, readings_on(other_visits(site, left_out, scope)))
    }
  }

  names_of(readings)
}

fn names_of(readings: Set<Reading>) -> Set<Name> {
  claim every name: Name { result.has(name) == is_listed(name, readings.keys()) }

  Set.of(readings.keys().map(reading => reading.name))
}

// How things will stand once the new names are saved. `here` and `seen` are for the habitat.
data Saved { taxa: Map<Name, Taxon>, here: List<Taxon>, seen: Int }

fn Saved.of(
  in_habitat: Set<Name>,
  on_site: Set<Reading>,
  new: Set<Reading>,
  rulings: [Ruling],
) -> Saved {
  proved require every name in in_habitat { is_listed(name, on_site.keys()) }
  claim result.seen
    == species_in(
      in_habitat.keys() + names_of(new).keys(),
      on_site.keys() + new.keys(),
      rulings,
    ).size

  listed = on_site.union(new).keys()
  here = in_habitat.union(names_of(new)).keys()
  proof {
    keys_are_members(in_habitat)
    keys_are_members(on_site)
    keys_are_members(new)
    keys_are_members(names_of(new))
    keys_are_members(on_site.union(new))
    keys_are_members(in_habitat.union(names_of(new)))
  }

  taxa = groups.classify(listed, rulings)
  proof counting.same_names_same_species(
    here,
    listed,
    in_habitat.keys() + names_of(new).keys(),
    on_site.keys() + new.keys(),
    rulings,
  )

  seen = count_species(here, taxa, proof_only(listed), rulings)
  Saved { here: here.map(name => taxa[name]), taxa, seen }
}

// The habitat's count without the visit. A group or a spelling that only this visit has may be
// what puts another record in a group, and then the names have to be placed again.
fn seen_without(
  in_habitat: Set<Name>,
  on_site: Set<Reading>,
  site: Survey,
  catalog: Catalog,
) -> Int {
  proved require every name in in_habitat { is_listed(name, on_site.keys()) }
  claim if catalog.is_of(site)
      and every reading in on_site { readings_on(site.visits).has(reading) } {
    result == species_in(in_habitat.keys(), on_site.keys(), site.rulings).size
  }

  (here, listed) = (in_habitat.keys(), on_site.keys())
  proof { keys_are_members(on_site) }

  left_out = catalog.readings.values().filter(reading => not on_site.has(reading))
  if left_out.any(reading => reading.name.is_vague or in_habitat.has(reading.name)) {
    return count_species(
      here,
      groups.classify(listed, site.rulings),
      proof_only(listed),
      site.rulings,
    )
  }

  proof if catalog.is_of(site)
      and every reading in on_site { readings_on(site.visits).has(reading) } {
    samples.has_every_reading(catalog.readings, site)
    counting.same_names_same_species(here, readings_on(site.visits), here, listed, site.rulings)
  }

  count_species(here, catalog.taxa, proof_only(readings_on(site.visits)), site.rulings)
}

// `listed` and `rulings` are what `taxa` was made from, and only the proof reads them.
fn count_species(
  here: [Name],
  taxa: Map<Name, Taxon>,
  listed: ProofOnly<List<Reading>>,
  rulings: [Ruling],
) -> Int {
  proved require here.all_distinct(name => name)
  claim if is_classified(taxa, listed, rulings) { result == species_in(here, listed, rulings).size }

  found = here.map(name => taxa[name])
  species = tally.species_among(found)
  proof if is_classified(taxa, listed, rulings) {
    prove found.all_distinct(taxon => taxon)
    fidelity.taxa_count_as_names_do(species, found, here, taxa, listed, rulings)
  }

  species.size
}

fn labels_with(records: [Text], catalog: Catalog) -> Map<Name, Text> {
  var labels = copy catalog.labels
  for record in records {
    name = Name.read(record) else continue
    if not labels.has(name) { labels[name] = remarks.cut_remark(record).0 }
  }

  labels
}

fn standings_of(
  found: [Text],
  labels: Map<Name, Text>,
  in_habitat: Set<Name>,
  in_type: Set<Name>,
  after: Saved,
) -> Map<Text, Standing> {
  // A vague name isn't new to the site if a member of its group is in some other habitat.
  filled = in_type.keys().flat_map(name => after.taxa[name].groups).map(key => vague(key))
  known_to_type = Set.of(in_type.keys() + filled)

  readings = found.filter_map(written => Name.read(written).map(name => (written, name)))
  Map.of(readings, ((written, name)) => {
    member: read Taxon? =
      after.here.first_where(other => name.is_vague and other.groups.has(name.key))
    (written, standing_of(name, member.map(it => labels[it.name]), in_habitat, known_to_type))
  })
}

fn standing_of(
  name: Name,
  member: Text?,
  in_habitat: Set<Name>,
  known_to_type: Set<Name>,
) -> Standing {
  if member is some(label) { return :covered(label) }
  if in_habitat.has(name) {
    :known
  } else if known_to_type.has(name) {
    :new_to_habitat
  } else {
    :new_to_site
  }
}

// The vague names that will count, which is worth a second look if the page missed a member.
// Each is given once, however many remarks it has.
pub fn Preview.vague_that_count(self) -> List<Text> {
  var first_records = Map<Name, Text>()
  for written, standing in @standings {
    name = Name.read(written) else continue
    if not name.is_vague or standing is :covered(_) { continue }
    if not first_records.has(name) { first_records[name] = written }
  }

  first_records.values()
}

proof fn sets_give_gain(
  in_habitat: Set<Name>,
  on_site: Set<Reading>,
  new: Set<Reading>,
  records: [Text],
  site: Survey,
  id: Str,
  scope: Scope,
) {
  require every name: Name {
    in_habitat.has(name) == names_on(other_visits(site, id, scope)).has(name)
  }

  require every reading: Reading {
    on_site.has(reading) == readings_on(other_visits(site, id, Scope {})).has(reading)
  }

  require every reading: Reading { new.has(reading) == readings_in(records).has(reading) }
  claim gain_of(records, site, id, scope)
    == species_in(
      in_habitat.keys() + names_of(new).keys(),
      on_site.keys() + new.keys(),
      site.rulings,
    ).size - species_in(in_habitat.keys(), on_site.keys(), site.rulings).size

  here = names_on(other_visits(site, id, scope))
  listed = readings_on(other_visits(site, id, Scope {}))
  keys_are_members(in_habitat)
  keys_are_members(on_site)
  keys_are_members(new)
  keys_are_members(names_of(new))
  counting.same_names_same_species(in_habitat.keys(), on_site.keys(), here, listed, site.rulings)
  counting.same_names_same_species(
    in_habitat.keys() + names_of(new).keys(),
    on_site.keys() + new.keys(),
    here + names_in(records),
    listed + readings_in(records),
    site.rulings,
  )
}

proof fn others_are_on_the_site(site: Survey, left_out: Str) {
  claim every reading in readings_on(other_visits(site, left_out, Scope {})) {
    readings_on(site.visits).has(reading)
  }
}

proof fn keys_are_members<T: Key + Copy>(listed: Set<T>) {
  claim every item: T { listed.keys().has(item) == listed.has(item) }
}
