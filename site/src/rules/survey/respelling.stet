// Respells a name on every visit. A spelling may be what puts its name in a group, as "Hover fly"
// is a fly and "Hoverfly" isn't, so the first two functions here say which spellings are left
// alone.
part of survey

// Whether saving a name just as it's listed leaves its records as she wrote them. A group's always
// stay, since she may only be choosing its members. An exact name's stay if rewriting them could
// take away a space or some brackets.
fn survives_saving(name: Name, spellings: [Reading]) -> Bool {
  name.is_vague or spellings.size > 1 or spellings.any(it => not it.parts.is_empty())
}

// Whether a record stays as she wrote it when another name is merged into its own, which it does if
// it may give groups that the new spelling doesn't.
fn survives_merging(record: Str, spelling: Str) -> Bool {
  reading = Reading.of(record) else return false
  respelled = Reading.of(spelling)
  reading.words != respelled?.words or (not reading.parts.is_empty() and reading != respelled)
}

// Saves what's written in the form for a name. `label` is how the name was listed, and `spellings`
// are all that it has on the site.
pub fn Survey.save_name(edit self, name: Name, written: Str, label: Str, spellings: [Reading]) {
  claim identical(self, Survey { ..old self, visits: @visits, rulings: @rulings })
  claim @visits.size == old @visits.size
  claim every i, was in old @visits { is_respelled(@visits[i], was, name, Name.read(written)) }

  if written == label and survives_saving(name, spellings) { return }
  @rename_species(name, written)
}

// Respells a name on every visit. If the new name is already recorded, the two become one.
pub fn Survey.rename_species(edit self, name: Name, written: Str) {
  claim fails == (Name.read(written) is none)
  claim if fails { identical(self, old self) }
  claim identical(self, Survey { ..old self, visits: @visits, rulings: @rulings })
  claim @visits.size == old @visits.size
  claim if succeeds {
    every i, was in old @visits { is_respelled(@visits[i], was, name, Name.read(written)) }
  }

  renamed = Name.read(written) else fail Refusal.blank
  var respelled = List<Visit>()
  for done, one in @visits {
    invariant respelled.size == done
      and every i, now in respelled { is_respelled(now, @visits[i], name, renamed) }

    respelled.push(respell(one, name, renamed, written))
  }

  @visits = respelled
  for edit ruling in @rulings {
    if ruling.member == name { ruling.member = renamed }
    if name.is_vague and renamed.is_vague and ruling.group == name.key {
      ruling.group = renamed.key
    }
  }
}

// Respelling a name leaves a visit's date, habitat, effort and weather alone, and its other
// species.
spec fn is_respelled(now: Visit, was: Visit, name: Name, renamed: Name?) -> Bool {
  now == Visit { ..was, found: now.found, notes: now.notes } and every record in was.found {
    Name.read(record) == name
      or Name.read(record) == renamed
      or now.found.has(record)
      or visit.is_kept(record, now.found)
  }
}

// Each record keeps its remark. If the new name can't have one, the old record goes in the visit's
// notes.
fn respell(logged: Visit, name: Name, renamed: Name, written: Str) -> Visit {
  claim is_respelled(result, logged, name, renamed)
  claim if logged.found.all(record => Name.read(record) != name and Name.read(record) != renamed) {
    result == logged
  }

  if not logged.found.any(record => [name, renamed].any(either => Name.read(record) == either)) {
    return logged
  }

  var found = List<Text>(), notes = logged.notes
  for done, record in logged.found {
    invariant every earlier in logged.found[..done] {
      Name.read(earlier) == name or Name.read(earlier) == renamed or found.has(earlier)
    }

    reading = Name.read(record)
    if reading != name and (reading != renamed or survives_merging(record, written)) {
      found.push(record)
      continue
    }

    // A remark that comes with the new spelling is only about the records that are being renamed.
    spelling = if reading == name { Text(written) } else { remarks.cut_remark(written).0 }
    remarked = remarks.with_remark(spelling, remarks.cut_remark(record).1)
    if remarked is none {
      notes = "{notes} {spelling} was logged as “{record}”.".trim()
    }

    found.push(remarked else spelling)
  }

  Visit { ..logged, found: visit.distinct_names(found), notes }
}
