// Works out which vague groups each name is a member of.
import json { Json }
import ./membership { covers, is_directly_in, is_held_by, is_inside, is_listed, is_step }
import ./names { Name, NameKey, Reading, key_of, vague }
import ./names/phrases { Words }
import ./spelling

// A name, with the keys of the vague groups that it's a member of.
pub data Taxon { name: Name, groups: List<NameKey> = [] }

// The surveyor's own word on a membership, which overrides what the spelling suggests.
pub data Ruling { member: Name, group: NameKey, is_member: Bool }
pub Ruling is Json

// Whether this spelling puts a name in a group itself, and not just by way of a smaller group.
// `words` are those of one of the group's spellings.
pub fn is_direct_member(reading: Reading, words: Words, rulings: [Ruling]) -> Bool {
  // Her latest word on a name stands, and its spelling only decides if she has said nothing.
  claim if reading.name == vague(key_of(words)) { not result }
  claim if reading.name != vague(key_of(words)) {
    every i, said in rulings {
      if is_on(said, reading.name, key_of(words))
          and not rulings[i + 1..].any(later => is_on(later, reading.name, key_of(words))) {
        result == said.is_member
      }
    }
  }

  claim if reading.name != vague(key_of(words))
      and not rulings.any(said => is_on(said, reading.name, key_of(words))) {
    result
      == (spelling.suggests(reading.words, words)
        or any part in reading.parts { spelling.suggests(part, words) })
  }

  (name, group) = (reading.name, key_of(words))
  if name.is_vague and name.key == group { return false }
  word_on(name, group, rulings)
    else (spelling.suggests(reading.words, words)
      or reading.parts.any(part => spelling.suggests(part, words)))
}

// Whether a name may be in a group for being a member of the one in that group's brackets.
pub fn can_be_held(name: Name, group: NameKey, rulings: [Ruling]) -> Bool {
  claim result == (not name.is_vague and not membership.is_taken_out(name, group, rulings))

  not name.is_vague and word_on(name, group, rulings) != false
}

fn word_on(name: Name, group: NameKey, rulings: [Ruling]) -> Bool? {
  rulings.last_where(ruling => ruling.member == name and ruling.group == group)?.is_member
}

spec fn is_on(ruling: Ruling, name: Name, group: NameKey) -> Bool {
  ruling.member == name and ruling.group == group
}

// A taxon has just the groups that it stops from counting.
pub spec fn is_placed(taxon: Taxon, listed: [Reading], rulings: [Ruling]) -> Bool {
  every key: NameKey {
    taxon.groups.has(key) == covers(taxon.name, vague(key), listed, rulings)
  }
}

pub spec fn is_classified(taxa: Map<Name, Taxon>, listed: [Reading], rulings: [Ruling]) -> Bool {
  (every name: Name { taxa.has(name) == is_listed(name, listed) })
    and every name, taxon in taxa { taxon.name == name and is_placed(taxon, listed, rulings) }
}

pub proof fn same_readings_classify_alike(
  taxa: Map<Name, Taxon>,
  listed: [Reading],
  others: [Reading],
  rulings: [Ruling],
) {
  require is_classified(taxa, listed, rulings)
  require every reading in listed { others.has(reading) },
    every reading in others { listed.has(reading) }
  claim is_classified(taxa, others, rulings)

  prove every _, taxon in taxa { is_placed(taxon, others, rulings) } by {
    membership.same_names_cover_alike(taxon.name, listed, others, rulings)
  }
}

// Whether `found` has the taxon of each of these names, and no other.
pub spec fn are_taxa_for(found: [Taxon], here: [Name], taxa: Map<Name, Taxon>) -> Bool {
  every taxon: Taxon {
    found.has(taxon) == (here.has(taxon.name) and taxa.get(taxon.name) == taxon)
  }
}

// Places each name among the vague ones in the list, by all of its spellings there. A member of a
// group is also a member of every group that that one is in.
pub fn classify(listed: [Reading], rulings: [Ruling]) -> Map<Name, Taxon> {
  claim is_classified(result, listed, rulings)

  reached = groups_reached(listed, rulings)
  var taxa = Map<Name, Taxon>()
  for done, reading in listed {
    invariant every other: Name { taxa.has(other) == is_listed(other, listed[..done]) }
    invariant every other, taxon in taxa {
      taxon.name == other and is_placed(taxon, listed, rulings)
    }

    name = reading.name
    taxon = Taxon { name, groups: reached[name].filter(group => not leads(name, group, reached)) }
    prove every key: NameKey {
      taxon.groups.has(key)
        == (reached[name].has(key)
          and not (name.is_vague and name.key <= key and reached[vague(key)].has(name.key)))
    }

    prove is_placed(taxon, listed, rulings)
    taxa[name] = taxon
  }

  taxa
}

spec fn are_above(keys: [NameKey], name: Name, listed: [Reading], rulings: [Ruling]) -> Bool {
  every key: NameKey {
    keys.has(key) == is_inside(name, vague(key), listed, rulings)
  }
}

fn groups_reached(listed: [Reading], rulings: [Ruling]) -> Map<Name, List<NameKey>> {
  claim every reading in listed { result.has(reading.name) }
  claim every name, keys in result { are_above(keys, name, listed, rulings) }

  steps = steps_among(listed, rulings)
  var reached = Map<Name, List<NameKey>>()
  for reading in listed {
    reached[reading.name] = groups_above(reading.name, steps, listed, rulings)
  }

  reached
}

// A way up from a name to a group. If `is_held`, it's by way of the group in that one's brackets.
data Step { group: NameKey, is_held: Bool }

spec fn is_step_from(name: Name, step: Step, listed: [Reading], rulings: [Ruling]) -> Bool {
  if step.is_held { return is_held_by(name, vague(step.group), listed, rulings) }
  is_directly_in(name, vague(step.group), listed, rulings)
}

spec fn are_steps(steps: Map<Name, List<Step>>, listed: [Reading], rulings: [Ruling]) -> Bool {
  opaque
  (every reading in listed { steps.has(reading.name) }) and every name, own in steps {
    every step: Step { own.has(step) == is_step_from(name, step, listed, rulings) }
  }
}

fn steps_among(listed: [Reading], rulings: [Ruling]) -> Map<Name, List<Step>> {
  claim are_steps(result, listed, rulings)

  groups = listed.filter(reading => reading.name.is_vague)
  var steps = Map<Name, List<Step>>()
  for done, reading in listed {
    invariant every name: Name { steps.has(name) == is_listed(name, listed[..done]) }
    invariant every name, own in steps {
      every step: Step {
        own.has(step) == listed[..done].any(
          earlier => earlier.name == name and is_offered(step, earlier, groups, rulings)
        )
      }
    }

    steps.get_or_insert(reading.name, []).append(steps_from(reading, groups, rulings))
  }

  prove every name, own in steps {
    every step: Step { own.has(step) == is_step_from(name, step, listed, rulings) }
  } by {
    offered_steps_are_all(name, step, groups, listed, rulings)
  }

  steps
}

proof fn offered_steps_are_all(
  name: Name,
  step: Step,
  groups: [Reading],
  listed: [Reading],
  rulings: [Ruling],
) {
  require is_listed(name, listed)
  require every reading: Reading {
    groups.has(reading) == (listed.has(reading) and reading.name.is_vague)
  }

  claim is_step_from(name, step, listed, rulings)
    == listed.any(reading => reading.name == name and is_offered(step, reading, groups, rulings))
}

// Whether one spelling of a name has this step to one of these groups.
spec fn is_offered(step: Step, reading: Reading, groups: [Reading], rulings: [Ruling]) -> Bool {
  opaque
  any group in groups {
    group.name.key == step.group
      and if step.is_held {
        group.held is some(words)
          and (reading.name == vague(key_of(words)) or membership.puts_in(reading, words, rulings))
      } else {
        membership.puts_in(reading, group.words, rulings)
      }
  }
}

fn steps_from(reading: Reading, groups: [Reading], rulings: [Ruling]) -> List<Step> {
  claim every step: Step {
    result.has(step) == is_offered(step, reading, groups, rulings)
  }

  var steps = List<Step>()
  for group in groups {
    if is_direct_member(reading, group.words, rulings) {
      steps.push(Step { group: group.name.key, is_held: false })
    }

    held = group.held else continue
    if reading.name == vague(key_of(held)) or is_direct_member(reading, held, rulings) {
      steps.push(Step { group: group.name.key, is_held: true })
    }
  }

  steps
}

// The groups that a name is in for being at or inside `from`, which is one step below each.
fn groups_from(
  name: Name,
  from: Name,
  steps: Map<Name, List<Step>>,
  listed: [Reading],
  rulings: [Ruling],
) -> List<NameKey> {
  proved require is_listed(from, listed) and are_steps(steps, listed, rulings)
  claim every key: NameKey {
    result.has(key) == is_step(name, from, vague(key), listed, rulings)
  }

  var keys = List<NameKey>()
  for done, step in steps[from] {
    invariant every key: NameKey {
      keys.has(key)
        == (steps[from][..done].has(Step { group: key, is_held: false })
          or (steps[from][..done].has(Step { group: key, is_held: true })
            and not name.is_vague
            and not membership.is_taken_out(name, key, rulings)))
    }

    if not step.is_held or can_be_held(name, step.group, rulings) { keys.push_unique(step.group) }
  }

  keys
}

// `listed` is what `steps` was made from, and only the proof reads it.
fn groups_above(
  name: Name,
  steps: Map<Name, List<Step>>,
  listed: [Reading],
  rulings: [Ruling],
) -> List<NameKey> {
  proved require is_listed(name, listed) and are_steps(steps, listed, rulings)
  claim are_above(result, name, listed, rulings)

  var found = groups_from(name, name, steps, listed, rulings), next = 0

  while next < found.size {
    invariant every key in found { is_inside(name, vague(key), listed, rulings) }
    invariant every key: NameKey {
      if is_step(name, name, vague(key), listed, rulings) { found.has(key) }
    }

    invariant every i in 0..next {
      every key: NameKey {
        if is_step(name, vague(found[i]), vague(key), listed, rulings) { found.has(key) }
      }
    }

    between = vague(found[next])
    above = groups_from(name, between, steps, listed, rulings)
    for done, group in above {
      invariant every key in above[..done] { found.has(key) }

      proof membership.inside_goes_up(name, between, vague(group), listed, rulings)
      found.push_unique(group)
    }

    next += 1
  }

  proof membership.nothing_more_is_above(name, listed, rulings, group => found.has(group.key))
  found
}

// Groups that are inside each other, as "Sedge sp." and "Carex sp." may be, are one group by two
// names. If each hid the other then neither would count, so the earlier by key leads the later.
fn leads(name: Name, group: NameKey, reached: Map<Name, List<NameKey>>) -> Bool {
  name.is_vague and name.key <= group and reached[vague(group)].has(name.key)
}
