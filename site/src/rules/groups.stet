// Works out which vague groups each name is a member of.
import json { Json }
import ./membership { covers, is_directly_in, is_inside, is_listed }
import ./names { Name, Reading }
import ./spelling

// A name, with the keys of the vague groups that it's a member of.
pub data Taxon { name: Name, groups: List<Text> = [] }

// The surveyor's own word on a membership, which overrides what the spelling suggests.
pub data Ruling { member: Name, group: Text, is_member: Bool }
pub Ruling is Json

// Whether this spelling puts a name in a group itself, and not just by way of a smaller group.
pub fn is_direct_member(reading: Reading, group: Str, rulings: [Ruling]) -> Bool {
  // Her latest word on a name stands, and its spelling only decides if she has said nothing.
  claim if reading.name == vague(group) { not result }
  claim if reading.name != vague(group) {
    every i, said in rulings {
      if is_on(said, reading.name, group)
          and not rulings[i + 1..].any(later => is_on(later, reading.name, group)) {
        result == said.is_member
      }
    }
  }

  claim if reading.name != vague(group)
      and not rulings.any(said => is_on(said, reading.name, group)) {
    result
      == (spelling.suggests(reading.name.key, group)
        or any part in reading.parts { spelling.suggests(part, group) })
  }

  name = reading.name
  if name.is_vague and name.key == group { return false }
  ruling = rulings.last_where(ruling => ruling.member == name and ruling.group == group)
  ruling?.is_member
    else (spelling.suggests(name.key, group)
      or reading.parts.any(part => spelling.suggests(part, group)))
}

spec fn is_on(ruling: Ruling, name: Name, group: Str) -> Bool {
  ruling.member == name and ruling.group == group
}

// A taxon has just the groups that it stops from counting.
pub spec fn is_placed(taxon: Taxon, listed: [Reading], rulings: [Ruling]) -> Bool {
  every key: Text {
    taxon.groups.has(key) == covers(taxon.name, vague(key), listed, rulings)
  }
}

pub spec fn is_classified(taxa: Map<Name, Taxon>, listed: [Reading], rulings: [Ruling]) -> Bool {
  (every name: Name { taxa.has(name) == is_listed(name, listed) })
    and every name, taxon in taxa { taxon.name == name and is_placed(taxon, listed, rulings) }
}

// Whether `found` has the taxon of each of these names, and no other.
pub spec fn are_taxa_for(found: [Taxon], here: [Name], taxa: Map<Name, Taxon>) -> Bool {
  every taxon: Taxon {
    found.has(taxon) == (here.has(taxon.name) and taxa.get(taxon.name) == taxon)
  }
}

// Places each name among the vague ones in the list, by all of its spellings there. A member of a
// group is also a member of every group that that one is in.
pub fn classify(listed: [Reading], rulings: [Ruling]) -> Map<Name, Taxon> {
  claim is_classified(result, listed, rulings)

  reached = groups_reached(listed, rulings)
  var taxa = Map<Name, Taxon>()
  for done, reading in listed {
    invariant every other: Name { taxa.has(other) == is_listed(other, listed[..done]) }
    invariant every other, taxon in taxa {
      taxon.name == other and is_placed(taxon, listed, rulings)
    }

    name = reading.name
    taxon = Taxon { name, groups: reached[name].filter(group => not leads(name, group, reached)) }
    prove every key: Text {
      taxon.groups.has(key)
        == (reached[name].has(key)
          and not (name.is_vague and name.key <= key and reached[vague(key)].has(name.key)))
    }

    prove is_placed(taxon, listed, rulings)
    taxa[name] = taxon
  }

  taxa
}

spec fn are_above(keys: [Text], name: Name, listed: [Reading], rulings: [Ruling]) -> Bool {
  every key: Text {
    keys.has(key) == is_inside(name, vague(key), listed, rulings)
  }
}

fn groups_reached(listed: [Reading], rulings: [Ruling]) -> Map<Name, List<Text>> {
  claim every reading in listed { result.has(reading.name) }
  claim every name, keys in result { are_above(keys, name, listed, rulings) }

  direct = direct_groups(listed, rulings)
  var reached = Map<Name, List<Text>>()
  for reading in listed {
    reached[reading.name] = groups_above(reading.name, direct, listed, rulings)
  }

  reached
}

spec fn are_just_above(keys: [Text], name: Name, listed: [Reading], rulings: [Ruling]) -> Bool {
  every key: Text {
    keys.has(key) == is_directly_in(name, vague(key), listed, rulings)
  }
}

spec fn are_direct(direct: Map<Name, List<Text>>, listed: [Reading], rulings: [Ruling]) -> Bool {
  every reading in listed {
    direct.has(reading.name) and are_just_above(direct[reading.name], reading.name, listed, rulings)
  }
}

fn direct_groups(listed: [Reading], rulings: [Ruling]) -> Map<Name, List<Text>> {
  claim are_direct(result, listed, rulings)

  groups = listed.filter(reading => reading.name.is_vague)
  var direct = Map<Name, List<Text>>()
  for reading in listed {
    edit keys = direct.get_or_insert(reading.name, [])
    for group in groups {
      if is_direct_member(reading, group.name.key, rulings) { keys.push_unique(group.name.key) }
    }
  }

  direct
}

// `listed` and `rulings` are what `direct` was made from, and only the proof reads them.
fn groups_above(
  name: Name,
  direct: Map<Name, List<Text>>,
  listed: [Reading],
  rulings: [Ruling],
) -> List<Text> {
  proved require is_listed(name, listed) and are_direct(direct, listed, rulings)
  claim are_above(result, name, listed, rulings)

  var found = copy direct[name], next = 0
  prove every key in found { is_inside(name, vague(key), listed, rulings) } by {
    membership.direct_member_is_inside(name, vague(key), listed, rulings)
  }

  while next < found.size {
    invariant every key in found { is_inside(name, vague(key), listed, rulings) }
    invariant every key in direct[name] { found.has(key) }
    invariant every i in 0..next {
      every key in direct[vague(found[i])] { found.has(key) }
    }

    between = vague(found[next])
    for done, group in direct[between] {
      invariant every key in direct[between][..done] { found.has(key) }

      proof membership.inside_goes_up(name, between, vague(group), listed, rulings)
      found.push_unique(group)
    }

    next += 1
  }

  proof membership.nothing_more_is_above(name, listed, rulings, group => found.has(group.key))
  found
}

// Groups that are inside each other, as "Sedge sp." and "Carex sp." may be, are one group by two
// names. If each hid the other then neither would count, so the earlier by key leads the later.
fn leads(name: Name, group: Str, reached: Map<Name, List<Text>>) -> Bool {
  name.is_vague and name.key <= group and reached[vague(group)].has(name.key)
}

fn vague(key: Str) -> Name { Name { key, is_vague: true } }
