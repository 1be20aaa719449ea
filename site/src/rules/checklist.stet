// The site's list of names, with how each one counts.
import time
import ./analysis { Coverage }
import ./groups { Taxon }
import ./names { Name }
import ./results { Results }

// `covered_by` is a listed member of a vague name's group, which stops it from counting.
pub data Entry {
  name: Name,
  label: Text,
  visits: Int,
  surveys: List<Text>,
  habitats: List<Text>,
  first_seen: time.Date,
  covered_by: Text?,
}

// The entries are in alphabetical order.
pub fn entries(results: Results) -> List<Entry> {
  made = results.pooled
  listed = made.tally.recorded.keys().sorted_by(taxon => Str(results.catalog.words[taxon.name]))
  listed.map(taxon => {
    first =
      made.steps.first_where(step => step.sample.found.has(taxon)) else panic("it was recorded")
    Entry {
      name: taxon.name,
      label: results.catalog.label(taxon),
      visits: made.tally.visits_with(taxon),
      surveys: results.types.filter_map(it => if has_recorded(it.site, taxon) {
        it.name
      } else {
        none
      }),
      habitats: results.habitats.filter(habitat => results.types.any(it => {
        it.habitats.any(coverage => coverage.habitat == habitat and has_recorded(coverage, taxon))
      })),
      first_seen: first.sample.visit.date,
      covered_by: member_of(taxon, listed).map(member => results.catalog.label(member)),
    }
  })
}

fn has_recorded(coverage: Coverage, taxon: Taxon) -> Bool {
  coverage.progress.tally.recorded.has(taxon)
}

fn member_of(taxon: Taxon, listed: [Taxon]) -> Taxon? {
  if not taxon.name.is_vague { return none }
  listed.first_where(other => other.groups.has(taxon.name.key))
}

pub fn Entry.counts_as(self) -> Text {
  if @covered_by is some(member) { return "Not counted: covered by {member}" }
  if @name.is_vague { "One species, not named exactly" } else { "One species" }
}
