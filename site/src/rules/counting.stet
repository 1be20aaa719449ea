// How many species a log of visits has, said as plainly as it can be. Only claims use this, and
// it's kept apart from the code that it judges.
import ./groups { Ruling }
import ./membership { covers, is_listed }
import ./names { Name, Reading }
import ./visit { Visit }

pub spec fn names_in(records: [Text]) -> [Name] {
  opaque

  claim every name: Name {
    result.has(name) == records.any(written => Reading.of(written)?.name == name)
  }

  records.filter_map(written => Reading.of(written)?.name)
}

pub spec fn names_on(visits: [Visit]) -> [Name] {
  opaque

  claim every name: Name {
    result.has(name) == visits.any(one => names_in(one.found).has(name))
  }

  visits.flat_map(one => names_in(one.found))
}

pub spec fn readings_in(records: [Text]) -> [Reading] {
  opaque

  claim every reading: Reading {
    result.has(reading) == records.any(written => Reading.of(written) == reading)
  }

  claim every name: Name { is_listed(name, result) == names_in(records).has(name) }

  records.filter_map(written => Reading.of(written))
}

pub spec fn readings_on(visits: [Visit]) -> [Reading] {
  opaque

  claim every reading: Reading {
    result.has(reading) == visits.any(one => readings_in(one.found).has(reading))
  }

  claim every name: Name { is_listed(name, result) == names_on(visits).has(name) }

  visits.flat_map(one => readings_in(one.found))
}

// `here` has the names in the part of the log that's being counted, and `listed` has every spelling
// on the site.
pub spec fn is_species(name: Name, here: [Name], listed: [Reading], rulings: [Ruling]) -> Bool {
  here.has(name) and not here.any(member => covers(member, name, listed, rulings))
}

pub spec fn species_in(here: [Name], listed: [Reading], rulings: [Ruling]) -> [Name] {
  opaque

  claim result.all_distinct(name => name)
  claim every name: Name { result.has(name) == is_species(name, here, listed, rulings) }

  without_repeats(here).filter(name => is_species(name, here, listed, rulings))
}

pub spec fn without_repeats<T: Exact>(items: [T]) -> [T] {
  claim result.all_distinct(item => item)
  claim every item in items { result.has(item) }
  claim every item in result { items.has(item) }

  last = items.last() else return []
  earlier = without_repeats(items[..items.size - 1])
  if earlier.has(last) { earlier } else { earlier + [last] }
}

pub proof fn same_items_same_size<T: Exact>(first: [T], second: [T]) {
  require first.all_distinct(item => item), second.all_distinct(item => item)
  require every item in first { second.has(item) }, every item in second { first.has(item) }
  claim first.size == second.size

  pigeonhole(first, item => item, second)
  pigeonhole(second, item => item, first)
}

pub proof fn same_names_same_species(
  here: [Name],
  listed: [Reading],
  other_here: [Name],
  other_listed: [Reading],
  rulings: [Ruling],
) {
  require every name: Name { here.has(name) == other_here.has(name) }
  require every reading: Reading {
    if reading.name.is_vague or here.has(reading.name) {
      listed.has(reading) == other_listed.has(reading)
    }
  }

  claim species_in(here, listed, rulings).size == species_in(other_here, other_listed, rulings).size

  prove every member in here {
    every group: Name {
      covers(member, group, listed, rulings) == covers(member, group, other_listed, rulings)
    }
  } by {
    membership.same_names_cover_alike(member, listed, other_listed, rulings)
  }

  same_items_same_size(
    species_in(here, listed, rulings),
    species_in(other_here, other_listed, rulings),
  )
}

// The count never rises if each name that's added here is vague, and has a member that was here
// already. The rest of the site may gain any names or spellings at all.
pub proof fn covered_names_add_no_species(
  here: [Name],
  listed: [Reading],
  now_here: [Name],
  now_listed: [Reading],
  rulings: [Ruling],
) {
  require every name in here { now_here.has(name) }
  require every reading in listed { now_listed.has(reading) }
  require every name in now_here {
    here.has(name) or here.any(member => membership.is_inside(member, name, now_listed, rulings))
  }

  claim species_in(now_here, now_listed, rulings).size <= species_in(here, listed, rulings).size

  // Each species is traced to one that counted before, and no two are traced to the same one.
  before = species_in(here, listed, rulings)
  prove every name in now_here { has_source(name, before, now_listed, rulings) } by {
    source_can_be_a_species(name, here, listed, now_listed, rulings)
  }

  no_more_species_than_sources(before, now_here, now_listed, rulings)
}

spec fn has_source(name: Name, sources: [Name], listed: [Reading], rulings: [Ruling]) -> Bool {
  sources.any(source => is_at_or_inside(source, name, listed, rulings))
}

proof fn source_can_be_a_species(
  name: Name,
  here: [Name],
  listed: [Reading],
  now_listed: [Reading],
  rulings: [Ruling],
) {
  require every other in listed { now_listed.has(other) }
  require has_source(name, here, now_listed, rulings)
  claim has_source(name, species_in(here, listed, rulings), now_listed, rulings)

  start = source_of(name, here, now_listed, rulings)
  source = narrowest(start, here, listed, rulings)
  narrowest_is_uncovered(start, here, listed, rulings)
  membership.more_names_keep_members(source, listed, now_listed, rulings)
  membership.inside_is_transitive(source, start, name, now_listed, rulings)
}

proof fn no_more_species_than_sources(
  sources: [Name],
  here: [Name],
  listed: [Reading],
  rulings: [Ruling],
) {
  require every source in sources { here.has(source) }
  require every name in here { has_source(name, sources, listed, rulings) }
  claim species_in(here, listed, rulings).size <= sources.size

  species = species_in(here, listed, rulings)

  prove every first in species {
    every second in species {
      if source_of(first, sources, listed, rulings) == source_of(second, sources, listed, rulings) {
        first == second
      }
    }
  } by {
    species_share_no_member(
      source_of(first, sources, listed, rulings),
      first,
      second,
      here,
      listed,
      rulings,
    )
  }

  pigeonhole(species, name => source_of(name, sources, listed, rulings), sources)
}

spec fn is_at_or_inside(name: Name, group: Name, listed: [Reading], rulings: [Ruling]) -> Bool {
  name == group or membership.is_inside(name, group, listed, rulings)
}

spec fn source_of(name: Name, sources: [Name], listed: [Reading], rulings: [Ruling]) -> Name {
  opaque

  claim if has_source(name, sources, listed, rulings) {
    sources.has(result) and is_at_or_inside(result, name, listed, rulings)
  }

  sources.first_where(source => is_at_or_inside(source, name, listed, rulings)) else name
}

proof fn species_share_no_member(
  member: Name,
  first: Name,
  second: Name,
  here: [Name],
  listed: [Reading],
  rulings: [Ruling],
) {
  require here.has(member),
    is_species(first, here, listed, rulings),
    is_species(second, here, listed, rulings)
  require is_at_or_inside(member, first, listed, rulings),
    is_at_or_inside(member, second, listed, rulings)
  claim first == second

  // Since the member covers neither, each is inside it in turn. So they're inside each other, and
  // if they were two names then one would cover the other.
  prove not covers(member, first, listed, rulings) and not covers(member, second, listed, rulings)

  // The first is inside the second by way of their member.
  membership.inside_is_transitive(first, member, second, listed, rulings)

  // And so is the second inside the first.
  membership.inside_is_transitive(second, member, first, listed, rulings)
}

// Goes down from a name to whichever of the others covers it, and on to whichever covers that.
spec fn narrowest(start: Name, others: [Name], listed: [Reading], rulings: [Ruling]) -> Name {
  last = others.last() else return start
  so_far = narrowest(start, others[..others.size - 1], listed, rulings)
  if covers(last, so_far, listed, rulings) { last } else { so_far }
}

proof fn narrowest_is_uncovered(start: Name, others: [Name], listed: [Reading], rulings: [Ruling]) {
  spec found = narrowest(start, others, listed, rulings)
  claim found == start or (others.has(found) and covers(found, start, listed, rulings))
  claim every other in others { not covers(other, found, listed, rulings) }

  if others.last() is some(last) {
    earlier = others[..others.size - 1]
    narrowest_is_uncovered(start, earlier, listed, rulings)
    so_far = narrowest(start, earlier, listed, rulings)
    membership.covering_is_transitive(last, so_far, start, listed, rulings)
  }
}

// Vague names can never all hide each other, so any record at all makes at least one species.
pub proof fn a_record_makes_a_species(here: [Name], listed: [Reading], rulings: [Ruling]) {
  claim (species_in(here, listed, rulings).size > 0) == (here.size > 0)

  if here.first() is some(first) { narrowest_is_uncovered(first, here, listed, rulings) }
}
