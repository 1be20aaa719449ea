// Brings a site that an earlier build saved up to date.
part of survey

// A site as it was saved before there were survey types.
type SurveyV1 {
  plan: Plan,
  habitats: List<Text> = [],
  visits: List<Visit> = [],
  rulings: List<Ruling> = [],
  renamings: List<HabitatRenaming> = [],
  has_current_rulings: Bool = false,
  has_rulings_for_doubts: Bool = false,
}
  // allow(slow-guard): A site has only a handful of habitats.
  claim every one in @visits { @habitats.has(one.habitat) }

pub SurveyV1 is Json

fn SurveyV1.with_first_type(self) -> Survey {
  // One type has every visit and habitat, and is judged against the plan that the site had.
  claim result.types == [first_type(@plan)] and result.plan_for(result.types[0]) == @plan
  claim result.types[0].left_out.is_empty() and result.habitats == @habitats
  claim result.visits == @visits.map(one => Visit { ..one, type_id: result.types[0].id })
  claim result.rulings == @rulings
    and result.has_current_rulings == @has_current_rulings
    and result.has_rulings_for_doubts == @has_rulings_for_doubts

  Survey {
    title: @plan.title,
    hemisphere: @plan.hemisphere,
    types: [first_type(@plan)],
    habitats: @habitats,
    visits: @visits.map(one => Visit { ..one, type_id: first_type_id }),
    rulings: @rulings,
    renamings: @renamings,
    has_current_rulings: @has_current_rulings,
    has_rulings_for_doubts: @has_rulings_for_doubts,
  }
}

// A site that has come from storage or a backup, made ready for use. Rulings on two spellings that
// are now one name stay in their order, so the later one stands.
pub fn Survey.up_to_date(take self) -> Survey {
  claim identical(result, Survey {
    ..old self,
    rulings: result.rulings,
    has_current_rulings: true,
    has_rulings_for_doubts: true,
  })

  for edit ruling in @rulings {
    ruling.member = ruling.member.read_again()
    ruling.group = Name { key: ruling.group, is_vague: true }.read_again().key
  }

  @with_rulings_for_doubts().with_current_rulings()
}

// Like the move below, this is only done once.
fn Survey.with_rulings_for_doubts(take self) -> Survey {
  claim identical(result, Survey {
    ..old self,
    rulings: result.rulings,
    has_rulings_for_doubts: true,
  })

  claim if old @has_rulings_for_doubts { identical(result, old self) }

  if not @has_rulings_for_doubts and not @rulings.is_empty() {
    records = Set.of(@visits.flat_map(one => one.found)).keys()
    @rulings = old_rulings.carried_over(@rulings, records)
  }

  @has_rulings_for_doubts = true
  self
}

// An older site's ruling may be about a name that was read whole, remark and all, and that no
// record has now. This moves it to the record's name. One that was made for that name itself
// outranks it. It's only done once, since a ruling made today looks just the same while its visit
// is deleted.
fn Survey.with_current_rulings(take self) -> Survey {
  claim identical(result, Survey { ..old self, rulings: result.rulings, has_current_rulings: true })

  // So running this again changes nothing, and nor does it change a site that was started today.
  claim if old @has_current_rulings { identical(result, old self) }

  // Even on an older site, a ruling stays if its member and its group are both recorded.
  claim every ruling in old @rulings {
    if is_about(ruling, names_on(old @visits)) { result.rulings.has(ruling) }
  }

  if not @has_current_rulings and not @rulings.is_empty() {
    @rulings = moved_on(@rulings, successors_in(@visits))
  }

  @has_current_rulings = true
  self
}

spec fn is_about(ruling: Ruling, recorded: [Name]) -> Bool {
  recorded.has(ruling.member) and recorded.has(Name { key: ruling.group, is_vague: true })
}

// The name that each record has now, by the name that it had when it was read whole.
fn successors_in(visits: [Visit]) -> Map<Name, Name> {
  claim every name in names_on(visits) { not result.has(name) }

  records = Set.of(visits.flat_map(one => one.found)).keys()
  prove every one in visits {
    every record in one.found {
      visits.flat_map(other => other.found).has(record) and records.has(record)
    }
  }

  listed = Set.of(records.filter_map(record => Reading.of(record)?.name))
  prove every name in names_on(visits) { listed.has(name) }
  var successors = Map<Name, Name>()
  for record in records {
    whole = Name.read_whole(record) else continue
    if not listed.has(whole) { successors[whole] = Name.read(record) else continue }
  }

  successors
}

fn moved_on(rulings: [Ruling], successors: Map<Name, Name>) -> List<Ruling> {
  claim every ruling in rulings {
    successors.has(ruling.member)
      or successors.has(Name { key: ruling.group, is_vague: true })
      or result.has(ruling)
  }

  var moved = List<Ruling>(), kept = List<Ruling>()
  for done, ruling in rulings {
    invariant every earlier in rulings[..done] {
      successors.has(earlier.member)
        or successors.has(Name { key: earlier.group, is_vague: true })
        or kept.has(earlier)
    }

    group = successors.get(Name { key: ruling.group, is_vague: true })

    // Such a group began with no members, so taking one out only undid putting it in.
    if group is not none and not ruling.is_member { continue }
    member = successors.get(ruling.member) else ruling.member
    current = Ruling { ..ruling, member, group: group?.key else ruling.group }
    if current == ruling { kept.push(current) } else { moved.push(current) }
  }

  moved + kept
}
