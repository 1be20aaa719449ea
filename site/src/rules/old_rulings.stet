// A ruling is saved under the names that its records had. Hedges, slashes and remarks inside
// brackets have since changed some of those, so an older site's rulings are carried over.
import ./groups { Ruling }
import ./names { Name }

// The name that a record had, and the one that it has today.
data Rereading { was: Name, now: Name }

pub fn carried_over(rulings: [Ruling], records: [Text]) -> List<Ruling> {
  rereadings = records.filter_map(record => Rereading {
    was: try Name.read_formerly(record),
    now: try Name.read(record),
  })

  moved_by(rulings, Set.of(rereadings).keys())
}

// Whether what a ruling said of any two records is said of the names that they have today.
spec fn is_carried(ruling: Ruling, rereadings: [Rereading], current: [Ruling]) -> Bool {
  every member in rereadings {
    every group in rereadings {
      if member.was == ruling.member and group.was == Name { key: ruling.group, is_vague: true } {
        current.has(Ruling { ..ruling, member: member.now, group: group.now.key })
      }
    }
  }
}

// A ruling that needed no change comes last, so it outranks any that were moved to the same names.
fn moved_by(rulings: [Ruling], rereadings: [Rereading]) -> List<Ruling> {
  claim every ruling in rulings { is_carried(ruling, rereadings, result) }

  var moved = List<Ruling>(), kept = List<Ruling>()
  for done, ruling in rulings {
    invariant every earlier in rulings[..done] { is_carried(earlier, rereadings, moved + kept) }

    versions = versions_of(ruling, rereadings)
    moved.append(versions.filter(version => version != ruling))
    if versions.has(ruling) { kept.push(ruling) }
  }

  moved + kept
}

fn versions_of(ruling: Ruling, rereadings: [Rereading]) -> List<Ruling> {
  claim is_carried(ruling, rereadings, result)

  groups = names_now(Name { key: ruling.group, is_vague: true }, rereadings)
  names_now(ruling.member, rereadings).flat_map(member => {
    groups.map(group => Ruling { ..ruling, member, group: group.key })
  })
}

// There may be several, since "Mallard (female?)" and "Mallard female?" used to be one name.
fn names_now(name: Name, rereadings: [Rereading]) -> List<Name> {
  claim every rereading in rereadings { rereading.was != name or result.has(rereading.now) }

  found = rereadings.filter(it => it.was == name).map(it => it.now)
  if found.is_empty() { [name] } else { found }
}
