// A ruling is saved under the names that its records had. Hedges, slashes and remarks inside
// brackets have since changed some of those, so an older site's rulings are carried over.
import ./groups { Ruling }
import ./names { Name }

// A ruling that needed no change outranks any that were moved to the same names.
pub fn carried_over(rulings: [Ruling], records: [Text]) -> List<Ruling> {
  // Whatever she said of two records is still said of them.
  claim every ruling in rulings {
    every member in names_now(ruling.member, renamings_in(records)) {
      every group in names_now(Name { key: ruling.group, is_vague: true }, renamings_in(records)) {
        result.has(Ruling { member, group: group.key, is_member: ruling.is_member })
      }
    }
  }

  renamings = renamings_in(records)
  var moved = List<Ruling>(), kept = List<Ruling>()
  for ruling in rulings {
    for current in versions_of(ruling, renamings) {
      if current == ruling { kept.push(current) } else { moved.push(current) }
    }
  }

  moved + kept
}

data Renaming { was: Name, now: Name }

fn renamings_in(records: [Text]) -> List<Renaming> {
  Set.of(records.filter_map(record => Renaming {
    was: try Name.read_formerly(record),
    now: try Name.read(record),
  })).keys()
}

fn versions_of(ruling: Ruling, renamings: [Renaming]) -> List<Ruling> {
  groups = names_now(Name { key: ruling.group, is_vague: true }, renamings)
  names_now(ruling.member, renamings).flat_map(member => {
    groups.map(group => Ruling { member, group: group.key, is_member: ruling.is_member })
  })
}

// There may be several, since "Mallard (female?)" and "Mallard female?" used to be one name.
fn names_now(name: Name, renamings: [Renaming]) -> List<Name> {
  found = renamings.filter(it => it.was == name).map(it => it.now)
  if found.is_empty() { [name] } else { found }
}
