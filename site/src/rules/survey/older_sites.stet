// Brings a site that an earlier build saved up to date. There are four older forms, and a site may
// be in several at once. They're dealt with in this order:
// 1. Before survey types, a site had just one plan. It's given its first type as its JSON is read.
// 2. Before spellings were joined, a ruling's keys had spaces in them.
// 3. Before doubts, "Possible otter" and "Stoat/Weasel" were exact names.
// 4. Before remarks, "Bird? (heard)" was a name of its own.
// The last three are the steps of `up_to_date`, and only change the rulings, since those are saved
// under names and a visit's records are saved as text. Any other field that's newer has a default.
part of survey

// A site as it was saved before there were survey types.
type SurveyV1 {
  plan: Plan,
  habitats: List<Text> = [],
  visits: List<Visit> = [],
  rulings: List<Ruling> = [],
  renamings: List<HabitatRenaming> = [],
  has_current_rulings: Bool = false,
  has_rulings_for_doubts: Bool = false,
}
  // allow(slow-guard): A site has only a handful of habitats.
  claim every one in @visits { @habitats.has(one.habitat) }

pub SurveyV1 is Json

fn SurveyV1.with_first_type(self) -> Survey {
  // One type has every visit and habitat, and is judged against the plan that the site had.
  claim result.types == [first_type(@plan)] and result.plan_for(result.types[0]) == @plan
  claim result.types[0].left_out.is_empty() and result.habitats == @habitats
  claim result.visits == @visits.map(one => Visit { ..one, type_id: result.types[0].id })
  claim result.rulings == @rulings
    and result.has_rulings_for_remarks == @has_current_rulings
    and result.has_rulings_for_doubts == @has_rulings_for_doubts

  Survey {
    title: @plan.title,
    hemisphere: @plan.hemisphere,
    types: [first_type(@plan)],
    habitats: @habitats,
    visits: @visits.map(one => Visit { ..one, type_id: first_type_id }),
    rulings: @rulings,
    renamings: @renamings,
    has_rulings_for_remarks: @has_current_rulings,
    has_rulings_for_doubts: @has_rulings_for_doubts,
  }
}

// The names that records have today, by the name that they used to have.
type Successors = Map<Name, List<Name>>

// A site that has come from storage or a backup, made ready for use.
pub fn Survey.up_to_date(take self) -> Survey {
  claim identical(result, Survey {
    ..old self,
    rulings: result.rulings,
    has_rulings_for_remarks: true,
    has_rulings_for_doubts: true,
  })

  // The keys come first, since the other steps look names up by them. Remarks are older than
  // doubts, but come last. Their step would take the old name of "Bird (heard?)" for one that had a
  // remark, and forget the members that she took out of it.
  @with_joined_keys().with_rulings_for_doubts().with_rulings_for_remarks()
}

// This needs no flag, since it leaves today's keys as they are. Rulings on two spellings that are
// now one name stay in their order, so the later one stands.
fn Survey.with_joined_keys(take self) -> Survey {
  claim identical(result, Survey { ..old self, rulings: result.rulings })

  for edit ruling in @rulings {
    ruling.member = with_joined_key(ruling.member)
    ruling.group = with_joined_key(vague(ruling.group)).key
  }

  self
}

// A saved key may have spaces in it, or marks that were once taken for letters, such as square
// brackets.
fn with_joined_key(saved: Name) -> Name {
  phrase = Phrase.of_side(saved.key) else return saved

  // The key of "Small Diptera" is one word with an order's ending, but that doesn't make it vague.
  has_new_doubt = phrase.is_vague and Str(phrase.words) != saved.key
  Name { key: names.key_of(phrase.words), is_vague: saved.is_vague or has_new_doubt }
}

// This and the next step are each done only once, since a ruling that's made today can look just
// like an older one while its visit is deleted.
fn Survey.with_rulings_for_doubts(take self) -> Survey {
  claim identical(result, Survey {
    ..old self,
    rulings: result.rulings,
    has_rulings_for_doubts: true,
  })

  claim if old @has_rulings_for_doubts { identical(result, old self) }

  if not @has_rulings_for_doubts and not @rulings.is_empty() {
    @rulings = carried_over(@rulings, successors_for_doubts(distinct_records(@visits)))
  }

  @has_rulings_for_doubts = true
  self
}

// A name may have several successors, since "Mallard (female?)" and "Mallard female?" used to be
// one.
fn successors_for_doubts(records: [Text]) -> Successors {
  claim every record in records {
    if name_before_doubts(record) is some(was) and Name.read(record) is some(now) {
      result.get(was) is some(found) and found.has(now)
    }
  }

  var successors = Successors()
  for record in records {
    was = name_before_doubts(record) else continue
    now = Name.read(record) else continue
    successors.get_or_insert(was, []).push_unique(now)
  }

  successors
}

// Before doubts, a hedge was no doubt, a slash was a letter, and a remark never began with the
// doubt or inside brackets.
fn name_before_doubts(record: Str) -> Name? {
  text = plain_text.tidy(record)
  head = text[..remarks.end_of_sp(text) else text.size]
  remark = final_brackets(head)
    .first_where(it => Phrase.doubted_by(head[..it.start], plain_doubts)?.is_vague == true)
  was = try Phrase.doubted_by(head[..remark?.start else head.size], plain_doubts)

  // Its key was just its words, spaces and all.
  with_joined_key(Name { key: Text(was.words), is_vague: was.is_vague })
}

fn Survey.with_rulings_for_remarks(take self) -> Survey {
  claim identical(result, Survey {
    ..old self,
    rulings: result.rulings,
    has_rulings_for_remarks: true,
  })

  // So running this again changes nothing, and nor does it change a site that was started today.
  claim if old @has_rulings_for_remarks { identical(result, old self) }

  // Even on an older site, a ruling stays if its member and its group are both recorded.
  claim every ruling in old @rulings {
    if is_about(ruling, names_on(old @visits)) { result.rulings.has(ruling) }
  }

  if not @has_rulings_for_remarks and not @rulings.is_empty() {
    records = distinct_records(@visits)
    prove every name in names_on(@visits) { names_in(records).has(name) }
    successors = successors_for_remarks(records)

    // A group with a remark began with no members, so taking one out only undid putting it in.
    meant = @rulings.filter(ruling => ruling.is_member or not successors.has(vague(ruling.group)))
    @rulings = carried_over(meant, successors)
  }

  @has_rulings_for_remarks = true
  self
}

spec fn is_about(ruling: Ruling, recorded: [Name]) -> Bool {
  recorded.has(ruling.member) and recorded.has(vague(ruling.group))
}

// A name that some record still has today keeps its own rulings, and so has no successors.
fn successors_for_remarks(records: [Text]) -> Successors {
  claim every name in names_in(records) { not result.has(name) }

  listed = Set.of(records.filter_map(record => Reading.of(record)?.name))
  prove every name in names_in(records) { listed.has(name) }
  var successors = Successors()
  for record in records {
    was = name_before_remarks(record) else continue
    now = Name.read(record) else continue
    if not listed.has(was) { successors[was] = [now] }
  }

  successors
}

// Every word was part of the name.
fn name_before_remarks(record: Str) -> Name? { Phrase.of_side(record).map(Name.of) }

fn distinct_records(visits: [Visit]) -> List<Text> {
  claim every one in visits {
    every record in one.found { result.has(record) }
  }

  records = visits.flat_map(one => one.found)
  prove every one in visits {
    every record in one.found { records.has(record) }
  }

  Set.of(records).keys()
}

// A name that has no successors stays as it is.
spec fn becomes(was: Name, now: Name, successors: Successors) -> Bool {
  if successors.get(was) is some(found) { found.has(now) } else { now == was }
}

// Whether what a ruling said of its member and its group is said of all that they've become.
spec fn is_carried(ruling: Ruling, successors: Successors, current: [Ruling]) -> Bool {
  every member: Name {
    every group: Name {
      if becomes(ruling.member, member, successors)
          and becomes(vague(ruling.group), group, successors) {
        current.has(Ruling { ..ruling, member, group: group.key })
      }
    }
  }
}

// A ruling that needed no change comes last, so it outranks any that were moved to the same names.
fn carried_over(rulings: [Ruling], successors: Successors) -> List<Ruling> {
  claim every ruling in rulings { is_carried(ruling, successors, result) }
  claim every ruling in rulings {
    successors.has(ruling.member) or successors.has(vague(ruling.group)) or result.has(ruling)
  }

  var moved = List<Ruling>(), kept = List<Ruling>()
  for done, ruling in rulings {
    invariant every earlier in rulings[..done] { is_carried(earlier, successors, moved + kept) }

    versions = versions_of(ruling, successors)
    moved.append(versions.filter(version => version != ruling))
    if versions.has(ruling) { kept.push(ruling) }
  }

  moved + kept
}

fn versions_of(ruling: Ruling, successors: Successors) -> List<Ruling> {
  claim is_carried(ruling, successors, result)

  groups_now = names_now(vague(ruling.group), successors)
  names_now(ruling.member, successors).flat_map(member => {
    groups_now.map(group => Ruling { ..ruling, member, group: group.key })
  })
}

fn names_now(was: Name, successors: Successors) -> List<Name> {
  claim every now: Name { result.has(now) == becomes(was, now, successors) }

  successors.get(was) else [was]
}
