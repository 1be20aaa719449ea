// Respells a name on every visit.
part of survey

// Respells a name on every visit. If the new name is already recorded, the two become one.
pub fn Survey.rename_species(edit self, name: Name, written: Str) {
  claim fails == (Name.read(written) is none)
  claim if fails { identical(self, old self) }
  claim identical(self, Survey { ..old self, visits: @visits, rulings: @rulings })
  claim @visits.size == old @visits.size
  claim if succeeds {
    every i, was in old @visits { is_respelled(@visits[i], was, name, Name.read(written)) }
  }

  renamed = Name.read(written) else fail Refusal.blank
  var respelled = List<Visit>()
  for done, one in @visits {
    invariant respelled.size == done
      and every i, now in respelled { is_respelled(now, @visits[i], name, renamed) }

    respelled.push(respell(one, name, renamed, written))
  }

  @visits = respelled
  for edit ruling in @rulings {
    if ruling.member == name { ruling.member = renamed }
    if name.is_vague and renamed.is_vague and ruling.group == name.key {
      ruling.group = renamed.key
    }
  }
}

// Respelling a name leaves a visit's date, habitat, effort and weather alone, and its other
// species.
spec fn is_respelled(now: Visit, was: Visit, name: Name, renamed: Name?) -> Bool {
  now == Visit { ..was, found: now.found, notes: now.notes } and every record in was.found {
    Name.read(record) == name
      or Name.read(record) == renamed
      or now.found.has(record)
      or visit.is_kept(record, now.found)
  }
}

// Each record keeps its remark. If the new name can't have one, the old record goes in the visit's
// notes.
fn respell(logged: Visit, name: Name, renamed: Name, written: Str) -> Visit {
  claim is_respelled(result, logged, name, renamed)
  claim if logged.found.all(record => Name.read(record) != name and Name.read(record) != renamed) {
    result == logged
  }

  if not logged.found.any(record => [name, renamed].any(either => Name.read(record) == either)) {
    return logged
  }

  var found = List<Text>(), notes = logged.notes
  for done, record in logged.found {
    invariant every earlier in logged.found[..done] {
      Name.read(earlier) == name or Name.read(earlier) == renamed or found.has(earlier)
    }

    reading = Name.read(record)
    if reading != name and (reading != renamed or may_give_other_groups(record, written)) {
      found.push(record)
      continue
    }

    // A remark that comes with the new spelling is only about the records that are being renamed.
    spelling = if reading == name { Text(written) } else { names.cut_remark(written).0 }
    remarked = names.with_remark(spelling, names.cut_remark(record).1)
    if remarked is none {
      notes = "{notes} {spelling} was logged as “{record}”.".trim()
    }

    found.push(remarked else spelling)
  }

  Visit { ..logged, found: visit.distinct_names(found), notes }
}

// Such a record may be what puts its name in a group, so merging another name into it leaves it be.
fn may_give_other_groups(record: Str, spelling: Str) -> Bool {
  reading = Reading.of(record) else return false
  respelled = Reading.of(spelling)
  reading.words != respelled?.words or (not reading.parts.is_empty() and reading != respelled)
}
