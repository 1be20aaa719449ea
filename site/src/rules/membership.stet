// What it means for a name to be in a vague group. Only claims use this, and it's kept apart from
// the code in groups.stet that it judges. `listed` is always every spelling on the site.
import ./groups { Ruling, is_direct_member }
import ./names { Name, NameKey, Reading }
import ./names/phrases { Words }

pub spec fn is_listed(name: Name, listed: [Reading]) -> Bool {
  listed.any(reading => reading.name == name)
}

pub spec fn puts_in(reading: Reading, group: Words, rulings: [Ruling]) -> Bool {
  is_direct_member(reading, group, rulings) returns _ and is_direct_member(reading, group, rulings)
}

// Whether any of a name's spellings puts it in the group with these words, which needn't be listed.
pub spec fn is_member(name: Name, group: Words, listed: [Reading], rulings: [Ruling]) -> Bool {
  listed.any(reading => reading.name == name and puts_in(reading, group, rulings))
}

pub spec fn is_directly_in(name: Name, group: Name, listed: [Reading], rulings: [Ruling]) -> Bool {
  group.is_vague and any spelled in listed {
    spelled.name == group and is_member(name, spelled.words, listed, rulings)
  }
}

// Whether a name is the group in this one's brackets, or a member of it. "Carex sp." and "Carex
// nigra" are both held by "Sedge (Carex sp.)".
pub spec fn is_held_by(name: Name, group: Name, listed: [Reading], rulings: [Ruling]) -> Bool {
  group.is_vague and any holder in listed {
    holder.name == group
      and holder.held is some(words)
      and ((name.is_vague and name.key == names.key_of(words))
        or is_member(name, words, listed, rulings))
  }
}

// Whether her latest word on a name is that it isn't in the group.
pub spec fn is_taken_out(name: Name, group: NameKey, rulings: [Ruling]) -> Bool {
  rulings.last_where(said => said.member == name and said.group == group)?.is_member == false
}

// Whether a name that's at or inside `from` is thereby in the group. Only a properly identified one
// gets there by being held.
pub spec fn is_step(
  name: Name,
  from: Name,
  group: Name,
  listed: [Reading],
  rulings: [Ruling],
) -> Bool {
  opaque
  is_directly_in(from, group, listed, rulings)
    or (not name.is_vague
      and is_held_by(from, group, listed, rulings)
      and not is_taken_out(name, group.key, rulings))
}

// Whether a name is in a listed group, in one step or by way of up to `links` other listed groups.
spec fn is_linked(
  name: Name,
  group: Name,
  listed: [Reading],
  rulings: [Ruling],
  links: Int,
) -> Bool {
  decreases links

  if is_step(name, name, group, listed, rulings) { return true }
  links > 0 and any between in listed {
    is_linked(name, between.name, listed, rulings, links - 1)
      and is_step(name, between.name, group, listed, rulings)
  }
}

// Unlike a plain Int, this has no limit.
spec data Links { count: Int }

pub spec fn is_inside(name: Name, group: Name, listed: [Reading], rulings: [Ruling]) -> Bool {
  opaque
  any links: Links { is_linked(name, group, listed, rulings, links.count) }
}

// Whether recording `member` stops `group` from counting. Groups that are inside each other are one
// group by two names, and the last by key stands for it.
pub spec fn covers(member: Name, group: Name, listed: [Reading], rulings: [Ruling]) -> Bool {
  is_inside(member, group, listed, rulings)
    and (not is_inside(group, member, listed, rulings) or member.key > group.key)
}

pub proof fn only_listed_groups_have_members(
  name: Name,
  group: Name,
  listed: [Reading],
  rulings: [Ruling],
) {
  about is_inside(name, group, listed, rulings)
  claim if is_inside(name, group, listed, rulings) { group.is_vague and is_listed(group, listed) }
}

pub proof fn direct_member_is_inside(
  name: Name,
  group: Name,
  listed: [Reading],
  rulings: [Ruling],
) {
  require is_step(name, name, group, listed, rulings)
  claim is_inside(name, group, listed, rulings)
}

pub proof fn inside_goes_up(
  name: Name,
  between: Name,
  group: Name,
  listed: [Reading],
  rulings: [Ruling],
) {
  require is_inside(name, between, listed, rulings)
  require is_step(name, between, group, listed, rulings)
  claim is_inside(name, group, listed, rulings)

  prove every links: Links {
    if is_linked(name, between, listed, rulings, links.count) {
      is_inside(name, group, listed, rulings)
    }
  } by {
    more = Links { count: max(links.count, 0) + 1 }
    prove is_linked(name, group, listed, rulings, more.count)
  }
}

// Whether `is_above` takes in a name's own groups, and each group that one of its groups is in.
spec fn is_closed_above(
  name: Name,
  listed: [Reading],
  rulings: [Ruling],
  is_above: fn(Name) -> Bool,
) -> Bool {
  every group: Name {
    (if is_step(name, name, group, listed, rulings) { is_above(group) }) and every between: Name {
      if between.is_vague and is_above(between) and is_step(name, between, group, listed, rulings) {
        is_above(group)
      }
    }
  }
}

pub proof fn nothing_more_is_above(
  name: Name,
  listed: [Reading],
  rulings: [Ruling],
  is_above: fn(Name) -> Bool,
) {
  require is_closed_above(name, listed, rulings, is_above)
  claim every group: Name {
    if is_inside(name, group, listed, rulings) { is_above(group) }
  }

  prove every links: Links {
    every group: Name {
      if is_linked(name, group, listed, rulings, links.count) { is_above(group) }
    }
  } by {
    nothing_more_is_linked(name, listed, rulings, is_above, links.count)
  }
}

proof fn nothing_more_is_linked(
  name: Name,
  listed: [Reading],
  rulings: [Ruling],
  is_above: fn(Name) -> Bool,
  links: Int,
) {
  require is_closed_above(name, listed, rulings, is_above)
  decreases links
  claim every group: Name {
    if is_linked(name, group, listed, rulings, links) { is_above(group) }
  }

  if links > 0 {
    nothing_more_is_linked(name, listed, rulings, is_above, links - 1)
  }
}

pub proof fn inside_is_transitive(
  name: Name,
  between: Name,
  group: Name,
  listed: [Reading],
  rulings: [Ruling],
) {
  claim if is_inside(name, between, listed, rulings)
      and is_inside(between, group, listed, rulings) {
    is_inside(name, group, listed, rulings)
  }

  if is_inside(name, between, listed, rulings) {
    inside_is_closed(name, listed, rulings)
    nothing_more_is_above(
      between,
      listed,
      rulings,
      above => is_inside(name, above, listed, rulings),
    )
  }
}

proof fn inside_is_closed(name: Name, listed: [Reading], rulings: [Ruling]) {
  claim is_closed_above(name, listed, rulings, group => is_inside(name, group, listed, rulings))

  prove every group: Name {
    every between: Name {
      if is_inside(name, between, listed, rulings)
          and is_step(name, between, group, listed, rulings) {
        is_inside(name, group, listed, rulings)
      }
    }
  } by {
    inside_goes_up(name, between, group, listed, rulings)
  }
}

pub proof fn covering_is_transitive(
  name: Name,
  between: Name,
  group: Name,
  listed: [Reading],
  rulings: [Ruling],
) {
  claim if covers(name, between, listed, rulings) and covers(between, group, listed, rulings) {
    covers(name, group, listed, rulings)
  }

  inside_is_transitive(name, between, group, listed, rulings)
}

// Listing more names or spellings never takes a name out of a group.
pub proof fn more_names_keep_members(
  name: Name,
  listed: [Reading],
  longer: [Reading],
  rulings: [Ruling],
) {
  require every other in listed {
    if other.name.is_vague or other.name == name { longer.has(other) }
  }

  claim every group: Name {
    if is_inside(name, group, listed, rulings) { is_inside(name, group, longer, rulings) }
  }

  inside_is_closed(name, longer, rulings)
  nothing_more_is_above(name, listed, rulings, group => is_inside(name, group, longer, rulings))
}

// Only the spellings of a member and of the vague names make a difference to what it covers, and
// not their order or any repeats.
pub proof fn same_names_cover_alike(
  member: Name,
  listed: [Reading],
  others: [Reading],
  rulings: [Ruling],
) {
  require every reading: Reading {
    if reading.name.is_vague or reading.name == member {
      listed.has(reading) == others.has(reading)
    }
  }

  claim every group: Name {
    covers(member, group, listed, rulings) == covers(member, group, others, rulings)
  }

  prove every name: Name {
    if name.is_vague or name == member {
      every group: Name {
        is_inside(name, group, listed, rulings) == is_inside(name, group, others, rulings)
      }
    }
  } by {
    more_names_keep_members(name, listed, others, rulings)
    more_names_keep_members(name, others, listed, rulings)
  }
}
