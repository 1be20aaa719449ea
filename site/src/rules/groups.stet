// Works out which vague groups each name is a member of.
import json { Json }
import ./names { Name }
import ./spelling

// A name, with the keys of the vague groups that it's a member of.
pub data Taxon { name: Name, groups: List<Text> = [] }

// The surveyor's own word on a membership, which overrides what the spelling suggests.
pub data Ruling { member: Name, group: Text, is_member: Bool }
pub Ruling is Json

// Whether a name is in a group itself, and not just by way of a smaller group.
pub fn is_direct_member(name: Name, group: Str, rulings: [Ruling]) -> Bool {
  if name.is_vague and name.key == group { return false }
  ruling = rulings.last_where(ruling => ruling.member == name and ruling.group == group)
  ruling?.is_member else spelling.suggests(name.key, group)
}

// Places each name among the vague ones in the list. A member of a group is also a member of every
// group that that one is in.
pub fn classify(listed: [Name], rulings: [Ruling]) -> Map<Name, Taxon> {
  groups = listed.filter(name => name.is_vague).map(name => name.key)
  direct = Map.of(listed, name => {
    (name, groups.filter(group => is_direct_member(name, group, rulings)))
  })

  reached = Map.of(listed, name => (name, groups_above(name, direct)))
  Map.of(listed, name => {
    (name, Taxon { name, groups: reached[name].filter(group => not leads(name, group, reached)) })
  })
}

fn groups_above(name: Name, direct: Map<Name, List<Text>>) -> List<Text> {
  var found = copy direct[name], next = 0
  while next < found.size {
    for group in direct[vague(found[next])] { found.push_unique(group) }
    next += 1
  }

  found
}

// Groups that are inside each other, as "Sedge sp." and "Carex sp." may be, are one group by two
// names. If each hid the other then neither would count, so the earlier by key leads the later.
fn leads(name: Name, group: Str, reached: Map<Name, List<Text>>) -> Bool {
  name.is_vague and name.key <= group and reached[vague(group)].has(name.key)
}

fn vague(key: Str) -> Name { Name { key, is_vague: true } }
