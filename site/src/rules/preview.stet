// Tells what each name on a visit would do to its habitat's count, before the visit is saved.
import ./analysis { Analysis }
import ./groups { Ruling, Taxon }
import ./names { Name }
import ./tally

// `covered` is a vague identification whose group has a member listed in the habitat.
pub type Standing = known | new_to_habitat | new_to_site | covered(by: Text)

pub data Preview { standings: Map<Text, Standing>, gained: Int }

// A visit that's being edited has an `id` that's already in use, and its old records are left out.
pub fn Preview.of(
  results: Analysis,
  rulings: [Ruling],
  id: Str,
  habitat: Str,
  found: [Text],
) -> Preview {
  var labels = copy results.catalog.labels
  readings = found.filter_map(written => Name.read(written).map(name => (written, name)))
  for (written, name) in readings {
    if not labels.has(name) { labels[name] = names.cut_remark(written).0 }
  }

  taxa = groups.classify(labels.keys(), rulings)

  // A vague name isn't new to the site if a member of its group is in some other habitat.
  elsewhere = recorded(results, id, none).keys()
  filled = elsewhere.flat_map(name => taxa[name].groups).map(key => Name { key, is_vague: true })
  on_site = Set.of(elsewhere + filled)

  in_habitat = recorded(results, id, habitat)
  before = in_habitat.map(name => taxa[name])
  after = in_habitat.union(Set.of(readings.map(pair => pair.1))).map(name => taxa[name])

  standings = Map.of(readings, ((written, name)) => {
    member: read Taxon? = after.first_where(other => name.is_vague and other.groups.has(name.key))
    (written, standing_of(name, member.map(it => labels[it.name]), in_habitat, on_site))
  })

  Preview { standings, gained: tally.species_among(after).size - tally.species_among(before).size }
}

// The names on every visit but one, in a habitat or else on the whole site.
fn recorded(results: Analysis, left_out: Str, habitat: Str?) -> Set<Name> {
  var listed = Set<Name>()
  for step in results.site.progress.steps {
    logged = step.sample.visit
    if logged.id == left_out { continue }
    if habitat is some(wanted) and not names.are_alike(logged.habitat, wanted) { continue }
    for taxon in step.sample.found { listed.add(taxon.name) }
  }

  listed
}

fn standing_of(name: Name, member: Text?, in_habitat: Set<Name>, on_site: Set<Name>) -> Standing {
  if member is some(label) { return :covered(label) }
  if in_habitat.has(name) {
    :known
  } else if on_site.has(name) {
    :new_to_habitat
  } else {
    :new_to_site
  }
}

// The vague names that will count, which is worth a second look if the page missed a member.
// Each is given once, however many remarks it has.
pub fn Preview.vague_that_count(self) -> List<Text> {
  var first_records = Map<Name, Text>()
  for written, standing in @standings {
    name = Name.read(written) else continue
    if not name.is_vague or standing is :covered(_) { continue }
    if not first_records.has(name) { first_records[name] = written }
  }

  first_records.values()
}
