// The README's rules about species, from what's written in the log to the figures on the page.
// Results.of claims that each of its figures `is_drawn_from` its own visits, so these hold for all
// of them.
import ./analysis { is_drawn_from }
import ./counting { names_in, names_on, readings_in, readings_on }
import ./fidelity { has_species_of, species_on, visits_to }
import ./groups
import ./membership { is_inside }
import ./names { Name, Reading, vague }
import ./names/phrases { Words }
import ./preview { Preview, other_visits }
import ./progress { Progress }
import ./samples { Catalog }
import ./spelling
import ./survey { Survey, are_saved }
import ./visit { Scope, Visit }

// Whether the name is written on a visit in this scope. Another type's records are outside it.
pub spec fn is_recorded(name: Name, scope: Scope, site: Survey) -> Bool {
  opaque
  site.visits.any(one => {
    scope.has(one) and one.found.any(written => Reading.of(written)?.name == name)
  })
}

pub spec fn is_counted(name: Name, shown: Progress) -> Bool {
  shown.tally.species().any(taxon => taxon.name == name)
}

// A properly identified species counts just where it's recorded, whatever else is there.
pub proof fn no_species_is_lost_or_invented(
  shown: Progress,
  scope: Scope,
  site: Survey,
  name: Name,
) {
  require is_drawn_from(shown, scope, site)
  claim if is_counted(name, shown) { is_recorded(name, scope, site) }
  claim if is_recorded(name, scope, site) and not name.is_vague { is_counted(name, shown) }

  shown_is_the_log(shown, scope, site)
}

// Until a member of its group is recorded there too, a vague name counts.
pub proof fn vague_alone_counts(shown: Progress, scope: Scope, site: Survey, name: Name) {
  require is_drawn_from(shown, scope, site), is_recorded(name, scope, site)
  require every member: Name {
    if is_recorded(member, scope, site) {
      not is_inside(member, name, readings_on(site.visits), site.rulings)
    }
  }

  claim is_counted(name, shown)

  shown_is_the_log(shown, scope, site)
  prove every member in names_on(visits_to(scope, site)) {
    not is_inside(member, name, readings_on(site.visits), site.rulings)
  }
}

// Once a properly identified member is, it doesn't.
pub proof fn vague_with_member_is_not_counted(
  shown: Progress,
  scope: Scope,
  site: Survey,
  name: Name,
  member: Name,
) {
  require is_drawn_from(shown, scope, site), is_recorded(member, scope, site), not member.is_vague
  require is_inside(member, name, readings_on(site.visits), site.rulings)
  claim not is_counted(name, shown)

  shown_is_the_log(shown, scope, site)
}

// A species covers a group that any part of its name would be in, in any of the ways that either is
// spelled on the site, unless she has said that it isn't a member.
pub proof fn a_part_of_a_name_covers_its_group(
  shown: Progress,
  scope: Scope,
  site: Survey,
  group: Reading,
  spelled: Reading,
  part: Words,
) {
  require is_drawn_from(shown, scope, site), is_recorded(spelled.name, scope, site)
  require readings_on(site.visits).has(spelled), not spelled.name.is_vague
  require part == spelled.words or spelled.parts.has(part)
  require readings_on(site.visits).has(group), group.name.is_vague
  require spelling.suggests(part, group.words)
  require not membership.is_taken_out(spelled.name, group.name.key, site.rulings)
  claim if groups.is_direct_member(spelled, group.words, site.rulings) returns _ {
    not is_counted(group.name, shown)
  }

  shown_is_the_log(shown, scope, site)
  if is_counted(group.name, shown)
      and groups.is_direct_member(spelled, group.words, site.rulings) returns _ {
    membership.direct_member_is_inside(
      spelled.name,
      group.name,
      readings_on(site.visits),
      site.rulings,
    )
    vague_with_member_is_not_counted(shown, scope, site, group.name, spelled.name)
  }
}

// A name like "Sedge (Carex sp.)" is covered by any species that's a member of "Carex sp.", whether
// or not that's recorded, unless she has taken the species out of it.
pub proof fn a_held_member_covers_its_holder(
  shown: Progress,
  scope: Scope,
  site: Survey,
  holder: Reading,
  held_words: Words,
  member: Name,
) {
  spec listed = readings_on(site.visits)
  spec held = vague(names.key_of(held_words))

  require is_drawn_from(shown, scope, site), is_recorded(member, scope, site), not member.is_vague
  require listed.has(holder), holder.name.is_vague, holder.held == held_words
  require membership.is_member(member, held_words, listed, site.rulings)
    or is_inside(member, held, listed, site.rulings)
  require not membership.is_taken_out(member, holder.name.key, site.rulings)

  claim not is_counted(holder.name, shown)

  if is_inside(member, held, listed, site.rulings) {
    membership.inside_goes_up(member, held, holder.name, listed, site.rulings)
  } else {
    membership.direct_member_is_inside(member, holder.name, listed, site.rulings)
  }

  vague_with_member_is_not_counted(shown, scope, site, holder.name, member)
}

// Two logs have the same count in a habitat if they have the same records there and on the whole
// site, in any order and on any visits.
pub proof fn order_changes_no_count(
  shown: Progress,
  other_shown: Progress,
  scope: Scope,
  site: Survey,
  other: Survey,
) {
  require is_drawn_from(shown, scope, site),
    is_drawn_from(other_shown, scope, other),
    other.rulings == site.rulings
  require every name: Name {
    is_recorded(name, scope, site) == is_recorded(name, scope, other)
  }

  require every reading: Reading {
    readings_on(site.visits).has(reading) == readings_on(other.visits).has(reading)
  }

  claim other_shown.seen() == shown.seen()

  shown_is_the_log(shown, scope, site)

  // So is the other count that of its log, and a log's count only depends on which records it has.
  shown_is_the_log(other_shown, scope, other)
  counting.same_names_same_species(
    names_on(visits_to(scope, site)),
    readings_on(site.visits),
    names_on(visits_to(scope, other)),
    readings_on(other.visits),
    site.rulings,
  )
}

// Say that records are added to a site, on any visits, and that each name that's new to a habitat
// is vague and has a member there already. Then the count that's shown for the habitat doesn't
// rise.
pub proof fn vague_never_raises_the_count(
  shown: Progress,
  now_shown: Progress,
  scope: Scope,
  site: Survey,
  changed: Survey,
) {
  require is_drawn_from(shown, scope, site),
    is_drawn_from(now_shown, scope, changed),
    changed.rulings == site.rulings
  require every reading in readings_on(site.visits) { readings_on(changed.visits).has(reading) }

  require every name: Name {
    if is_recorded(name, scope, site) { is_recorded(name, scope, changed) }
  }

  require every name: Name {
    if is_recorded(name, scope, changed) and not is_recorded(name, scope, site) {
      any member: Name {
        is_recorded(member, scope, site)
          and is_inside(member, name, readings_on(changed.visits), site.rulings)
      }
    }
  }

  claim now_shown.seen() <= shown.seen()

  shown_is_the_log(shown, scope, site)

  // The later count is that of its log too, so it's enough to compare the logs.
  shown_is_the_log(now_shown, scope, changed)
  counting.covered_names_add_no_species(
    names_on(visits_to(scope, site)),
    readings_on(site.visits),
    names_on(visits_to(scope, changed)),
    readings_on(changed.visits),
    site.rulings,
  )
}

// A place is never shown with no species, and so never as "Nothing found", if it has any record.
pub proof fn any_record_is_a_find(shown: Progress, scope: Scope, site: Survey, name: Name) {
  require is_drawn_from(shown, scope, site), is_recorded(name, scope, site)
  claim shown.seen() > 0

  shown_is_the_log(shown, scope, site)
  counting.a_record_makes_a_species(
    names_on(visits_to(scope, site)),
    readings_on(site.visits),
    site.rulings,
  )
}

// The form says that a visit adds just the difference between its habitat's count once it's
// `saved`, and the count `without` it. Those two sites are as save_visit and remove_visit claim to
// leave them.
pub proof fn form_foretells_the_count(
  catalog: Catalog,
  site: Survey,
  given: Visit,
  saved: Survey,
  without: Survey,
  shown: Progress,
) {
  spec scope = Scope { type_id: given.type_id, habitat: site.habitat_named(given.habitat) }

  require catalog.is_of(site), site.visits.all_distinct(one => one.id)
  require are_saved(saved.visits, site.visits, site.as_kept(given)), saved.rulings == site.rulings
  require without.visits == site.visits.filter(one => one.id != given.id),
    without.rulings == site.rulings
  require is_drawn_from(shown, scope, saved)

  claim if Preview.of(
    catalog, site, given.id, given.type_id, given.habitat, given.found,
  ) returns said {
    shown.seen() == species_on(visits_to(scope, without), without).size + said.gained
  }

  gain_is_the_difference(site, site.as_kept(given), scope, saved, without, shown)
}

proof fn gain_is_the_difference(
  site: Survey,
  kept: Visit,
  scope: Scope,
  saved: Survey,
  without: Survey,
  shown: Progress,
) {
  require site.visits.all_distinct(one => one.id),
    scope.has(kept),
    is_drawn_from(shown, scope, saved)
  require are_saved(saved.visits, site.visits, kept), saved.rulings == site.rulings
  require without.visits == site.visits.filter(one => one.id != kept.id),
    without.rulings == site.rulings
  claim shown.seen()
    == species_on(visits_to(scope, without), without).size
      + preview.gain_of(kept.found, site, kept.id, scope)

  here = names_on(other_visits(site, kept.id, scope))
  listed = readings_on(other_visits(site, kept.id, Scope {}))

  // The count that's shown is that of the saved log.
  shown_is_the_log(shown, scope, saved)
  saving_adds_its_names(site, kept, saved, scope)
  counting.same_names_same_species(
    names_on(visits_to(scope, saved)),
    readings_on(saved.visits),
    here + names_in(kept.found),
    listed + readings_in(kept.found),
    site.rulings,
  )
  deleting_leaves_the_others(site, kept.id, without, scope)
  counting.same_names_same_species(
    names_on(visits_to(scope, without)),
    readings_on(without.visits),
    here,
    listed,
    site.rulings,
  )
}

proof fn saving_adds_its_names(site: Survey, kept: Visit, saved: Survey, scope: Scope) {
  require site.visits.all_distinct(one => one.id), are_saved(saved.visits, site.visits, kept)
  require scope.has(kept)
  claim every name: Name {
    is_recorded(name, scope, saved)
      == (names_on(other_visits(site, kept.id, scope)).has(name) or names_in(kept.found).has(name))
  }

  claim every reading: Reading {
    readings_on(saved.visits).has(reading)
      == (readings_on(other_visits(site, kept.id, Scope {})).has(reading)
        or readings_in(kept.found).has(reading))
  }

  prove saved.visits.has(kept)
  prove every one in saved.visits { one == kept or (site.visits.has(one) and one.id != kept.id) }
}

proof fn deleting_leaves_the_others(site: Survey, id: Text, without: Survey, scope: Scope) {
  require without.visits == site.visits.filter(one => one.id != id)
  claim every name: Name {
    names_on(visits_to(scope, without)).has(name)
      == names_on(other_visits(site, id, scope)).has(name)
  }

  claim without.visits == other_visits(site, id, Scope {})

  prove every name: Name {
    names_on(visits_to(scope, without)).has(name) == is_recorded(name, scope, without)
  } by {
    names_are_recorded(name, scope, without)
  }
}

proof fn shown_is_the_log(shown: Progress, scope: Scope, site: Survey) {
  require is_drawn_from(shown, scope, site)

  spec visits = visits_to(scope, site)
  claim shown.seen() == species_on(visits, site).size
  claim every name: Name {
    is_counted(name, shown) == species_on(visits, site).has(name)
  }

  claim every name: Name { names_on(visits).has(name) == is_recorded(name, scope, site) }

  claim every name: Name {
    names_on(site.visits).has(name) == is_recorded(name, Scope {}, site)
  }

  prove every name: Name {
    names_on(visits_to(scope, site)).has(name) == is_recorded(name, scope, site)
  } by {
    names_are_recorded(name, scope, site)
  }
}

proof fn names_are_recorded(name: Name, scope: Scope, site: Survey) {
  claim names_on(visits_to(scope, site)).has(name) == is_recorded(name, scope, site)

  prove every one in visits_to(scope, site) { site.visits.has(one) and scope.has(one) }
}
