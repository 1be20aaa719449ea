// All that's known about one site, and the ways in which it can be changed.
import json { Json }
import ./counting { names_on }
import ./groups { Ruling }
import ./names { Name, Reading }
import ./old_rulings
import ./seasons { Hemisphere, Season }
import ./survey_types { SurveyType, Target, have_own_ids, with_place_for }
import ./visit { Visit, first_type_id }

// What one survey type is judged against, on the site that has this title.
pub data Plan {
  title: Text,
  target: Target = 90,
  hemisphere: Hemisphere = :northern,
  seasons: List<Season> = [:spring, :summer, :autumn, :winter],
} where seasons.size > 0

pub data HabitatRenaming { was: Text, now: Text }

// A type as it was when the site's habitats had had this many renamings.
pub data FormerType { was: SurveyType, renamings: Size }

// What Undo needs. The type is here as well, since resetting the example leaves no other trace of
// it.
pub data Deletion { visit: Visit, of_type: FormerType }

pub type Survey {
  pub title: Text,
  pub hemisphere: Hemisphere,
  pub readonly types: List<SurveyType>,
  pub readonly habitats: List<Text> = [],
  pub readonly visits: List<Visit> = [],
  pub readonly rulings: List<Ruling> = [],
  // These are in order, so that a deleted visit can find its habitat, whichever tab renamed it.
  pub readonly renamings: List<HabitatRenaming> = [],
  // These are in order too, so that it can bring back its type as she last had it.
  pub readonly removed_types: List<FormerType> = [],
  // Each of these is false in a site that was saved before it was added. See `up_to_date`.
  pub readonly has_current_rulings: Bool = false,
  pub readonly has_rulings_for_doubts: Bool = false,
}
  // No visit's effort goes missing from the habitats' figures.
  // allow(slow-guard): A site has only a handful of habitats.
  claim every one in @visits { @habitats.has(one.habitat) }
  // Nor from the types' figures, and it's in no more than one type's.
  // allow(slow-guard): A site has only a handful of types.
  claim every one in @visits { @types.any(it => it.takes_in(one)) }
  claim @types.size > 0 and have_own_ids(@types)
  // A habitat that's new is in every type, even if an earlier one had its name.
  // allow(slow-guard): A site has only a handful of types and habitats.
  claim every it in @types { it.left_out.all(habitat => @habitats.has(habitat)) }
  // No change can have the rulings moved a second time, or spare an older site's from being moved.
  claim every method { @has_current_rulings == old @has_current_rulings }
  claim every method { @has_rulings_for_doubts == old @has_rulings_for_doubts }
  // No change can make a visit count twice, by a second copy of it or of its habitat.
  claim every method {
    if has_no_repeats(old @visits, old @habitats) { has_no_repeats(@visits, @habitats) }
  }

pub Survey is Json {
  is_saved = true
  version = 2
  fn upgrade(take old: SurveyV1) -> Survey { old.with_first_type() }
}

// A site as it was saved before there were survey types.
type SurveyV1 {
  plan: Plan,
  habitats: List<Text> = [],
  visits: List<Visit> = [],
  rulings: List<Ruling> = [],
  renamings: List<HabitatRenaming> = [],
  has_current_rulings: Bool = false,
  has_rulings_for_doubts: Bool = false,
}
  // allow(slow-guard): A site has only a handful of habitats.
  claim every one in @visits { @habitats.has(one.habitat) }

pub SurveyV1 is Json

fn SurveyV1.with_first_type(self) -> Survey {
  // One type has every visit and habitat, and is judged against the plan that the site had.
  claim result.types == [first_type(@plan)] and result.plan_for(result.types[0]) == @plan
  claim result.types[0].left_out.is_empty() and result.habitats == @habitats
  claim result.visits == @visits.map(one => Visit { ..one, type_id: result.types[0].id })
  claim result.rulings == @rulings
    and result.has_current_rulings == @has_current_rulings
    and result.has_rulings_for_doubts == @has_rulings_for_doubts

  Survey {
    title: @plan.title,
    hemisphere: @plan.hemisphere,
    types: [first_type(@plan)],
    habitats: @habitats,
    visits: @visits.map(one => Visit { ..one, type_id: first_type_id }),
    rulings: @rulings,
    renamings: @renamings,
    has_current_rulings: @has_current_rulings,
    has_rulings_for_doubts: @has_rulings_for_doubts,
  }
}

fn first_type(plan: Plan) -> SurveyType {
  SurveyType { id: first_type_id, name: "General", target: plan.target, seasons: plan.seasons }
}

pub type Refusal = blank | name_taken | has_visits

pub spec fn has_no_repeats(visits: [Visit], habitats: [Text]) -> Bool {
  visits.all_distinct(one => one.id) and habitats.all_distinct(habitat => habitat)
}

pub fn Survey.new(plan: Plan) -> Survey {
  claim identical(result, Survey {
    title: plan.title,
    hemisphere: plan.hemisphere,
    types: [first_type(plan)],
    has_current_rulings: true,
    has_rulings_for_doubts: true,
  })

  SurveyV1 { plan, has_current_rulings: true, has_rulings_for_doubts: true }.with_first_type()
}

pub fn Survey.plan_for(self, judged: SurveyType) -> Plan {
  claim result.title == @title and result.hemisphere == @hemisphere
  claim result.target == judged.target and result.seasons == judged.seasons

  Plan { title: @title, target: judged.target, hemisphere: @hemisphere, seasons: judged.seasons }
}

pub fn Survey.has_type(self, id: Str) -> Bool { @types.any(it => it.id == id) }

// Adds, changes and removes types all at once, since the steps between might not be allowed.
pub fn Survey.set_types(edit self, take types: List<SurveyType>) {
  require have_own_ids(types)
  require types.all(it => it.left_out.all(habitat => @habitats.has(habitat)))
  claim succeeds == survey_types.are_fit_for(old types, @habitats, @visits)
  claim if fails { identical(self, old self) } else { @types == old types }
  claim identical(self, Survey { ..old self, types: @types, removed_types: @removed_types })

  survey_types.check(types, @types, @habitats, @visits)
  removed = @types.filter(was => not types.any(it => it.id == was.id))
  @removed_types += removed.map(was => FormerType { was, renamings: @renamings.size })
  @types = types
}

// Visits on the same day stay in the order in which they were logged.
pub fn Survey.visits_by_date(self) -> List<Visit> {
  claim is_permutation(result, @visits)
  claim every i in 1..result.size { result[i - 1].date <= result[i].date }

  @visits.sorted_by(one => one.date)
}

// The survey's own spelling of a habitat, which is a new one unless one is spelled much like it.
pub fn Survey.habitat_named(self, written: Str) -> Text {
  claim if @habitats.any(habitat => names.are_alike(habitat, written)) {
    @habitats.has(result) and names.are_alike(result, written)
  } else {
    result == names.tidy(written)
  }

  @habitats.first_where(habitat => names.are_alike(habitat, written)) else names.tidy(written)
}

// Adds the habitat if it's new, and returns the survey's own spelling.
pub fn Survey.add_habitat(edit self, written: Str) -> Text {
  claim result == (old self).habitat_named(written)
  claim @habitats
    == if (old @habitats).has(result) { old @habitats } else { old @habitats + [result] }
  claim @habitats.has(result) and identical(self, Survey { ..old self, habitats: @habitats })

  habitat = @habitat_named(written)
  @habitats.push_unique(habitat)
  habitat
}

pub fn Survey.rename_habitat(edit self, habitat: Str, written: Str) {
  spec spelling = names.tidy(written)
  claim fails
    == (spelling.is_empty()
      or (old @habitats).any(other => other != habitat and names.are_alike(other, spelling)))
  claim if fails { identical(self, old self) }
  claim identical(self, Survey {
    ..old self,
    types: @types,
    habitats: @habitats,
    visits: @visits,
    renamings: @renamings,
  })

  claim if succeeds and spelling != habitat and (old @habitats).has(habitat) {
    @renamings == old @renamings + [HabitatRenaming { was: habitat, now: spelling }]
  } else {
    @renamings == old @renamings
  }

  // Each visit is kept whole, and those to this habitat go with it.
  claim @visits.size == old @visits.size
  claim if succeeds {
    every i, was in old @visits {
      @visits[i] == if was.habitat == habitat { Visit { ..was, habitat: spelling } } else { was }
    }
  }

  claim if succeeds {
    @habitats == (old @habitats).map(other => if other == habitat { spelling } else { other })
  }

  // The types that had taken it out still have, and no others.
  claim if succeeds {
    @types == (old @types).map(it => SurveyType {
      ..it,
      left_out: it.left_out.map(other => if other == habitat { spelling } else { other }),
    })
  }

  renamed = names.tidy(written)
  if renamed.is_empty() { fail Refusal.blank }
  if @habitats.any(other => other != habitat and names.are_alike(other, renamed)) {
    fail Refusal.name_taken
  }

  if renamed != habitat and @habitats.has(habitat) {
    @renamings.push(HabitatRenaming { was: habitat, now: renamed })
  }

  @habitats = @habitats.map(other => if other == habitat { renamed } else { other })
  @types = @types.map(it => SurveyType {
    ..it,
    left_out: it.left_out.map(other => if other == habitat { renamed } else { other }),
  })

  @visits =
    @visits.map(one => if one.habitat == habitat { Visit { ..one, habitat: renamed } } else { one })
}

// Today's name for the habitat that had this one when the site had had `since` renamings. There are
// fewer than that now if the example has been reset.
pub fn Survey.habitat_now(self, habitat: Str, since: Size) -> Text {
  var name = Text(habitat)
  for position, renaming in @renamings {
    if position >= since and renaming.was == name { name = renaming.now }
  }

  name
}

pub fn Survey.remove_habitat(edit self, habitat: Str) {
  claim fails == (old @visits).any(one => one.habitat == habitat)
  claim identical(self, Survey { ..old self, types: @types, habitats: @habitats })
  claim @habitats
    == if fails { old @habitats } else { (old @habitats).filter(other => other != habitat) }

  if @visits.any(one => one.habitat == habitat) { fail Refusal.has_visits }
  @habitats.retain(other => other != habitat)
  @types = @types.map(it => it.covering([Text(habitat)]))
}

// A visit as it's kept. All but the spelling of its habitat and its records is as it was given.
pub spec fn Survey.as_kept(self, given: Visit) -> Visit {
  Visit {
    ..given,
    habitat: @habitat_named(given.habitat),
    found: visit.distinct_names(given.found),
  }
}

// Whether these are the visits after one has been saved. Every other stays as and where it was.
pub spec fn are_saved(now: [Visit], was: [Visit], kept: Visit) -> Bool {
  match was.find_where(one => one.id == kept.id) {
    some(position) => now == was.with_item_at(position, kept)
    none => now == was + [kept]
  }
}

// Adds the visit, or replaces the one that has its id.
pub fn Survey.save_visit(edit self, take saved: Visit) {
  require @has_type(saved.type_id)
  claim @visits.any(one => one.id == old saved.id and one.minutes == old saved.minutes)
  claim every other in old @visits { other.id == old saved.id or @visits.has(other) }
  claim are_saved(@visits, old @visits, (old self).as_kept(old saved))
  claim identical(self, Survey { ..old self, types: @types, habitats: @habitats, visits: @visits })
  claim @types
    == with_place_for(old @types, old saved.type_id, [(old self).habitat_named(old saved.habitat)])
  claim every habitat in old @habitats { @habitats.has(habitat) }

  saved.found = visit.distinct_names(saved.found)
  @restore_visit(saved)
}

// Puts back a visit that was saved before. Its records stay as she wrote them, even any that would
// be left out today.
pub fn Survey.restore_visit(edit self, take saved: Visit) {
  require @has_type(saved.type_id)
  spec kept = Visit { ..old saved, habitat: (old self).habitat_named(old saved.habitat) }
  claim are_saved(@visits, old @visits, kept)
  claim identical(self, Survey { ..old self, types: @types, habitats: @habitats, visits: @visits })
  claim @types
    == with_place_for(old @types, old saved.type_id, [(old self).habitat_named(old saved.habitat)])
  claim every habitat in old @habitats { @habitats.has(habitat) }

  saved.habitat = @add_habitat(saved.habitat)
  @types = with_place_for(@types, saved.type_id, [saved.habitat])
  match @visits.find_where(one => one.id == saved.id) {
    some(position) => @visits[position] = saved
    none => @visits.push(saved)
  }
}

// Gives these visits another type, and changes nothing else about any visit.
pub fn Survey.move_visits(edit self, ids: [Text], type_id: Str) {
  require @has_type(type_id)
  claim @visits == (old @visits).map(one => if ids.has(one.id) {
    Visit { ..one, type_id: Text(type_id) }
  } else {
    one
  })

  claim identical(self, Survey { ..old self, types: @types, visits: @visits })

  // A habitat is put back just if one of them arrives there.
  claim @types.size == old @types.size and every i, was in old @types {
    @types[i] == SurveyType { ..was, left_out: @types[i].left_out } and every habitat: Text {
      @types[i].covers(habitat)
        == (was.covers(habitat)
          or (was.id == type_id and @visits.any(one => ids.has(one.id) and one.habitat == habitat)))
    }
  }

  arrivals = @visits.filter(one => ids.has(one.id)).map(one => one.habitat)
  @types = with_place_for(@types, type_id, arrivals)
  @visits =
    @visits.map(one => if ids.has(one.id) { Visit { ..one, type_id: Text(type_id) } } else { one })
}

pub fn Survey.remove_visit(edit self, id: Str) {
  claim @visits == (old @visits).filter(one => one.id != id)
  claim identical(self, Survey { ..old self, visits: @visits })

  @visits.retain(one => one.id != id)
}

pub fn Survey.deletion_of(self, id: Str) -> Deletion? {
  claim result?.visit == @visits.first_where(one => one.id == id)
  claim if result is some(found) { found.of_type.was.id == found.visit.type_id }

  one = try @visits.first_where(one => one.id == id)
  was = @types.first_where(it => it.id == one.type_id) else panic("every visit has a type")
  Deletion { visit: one, of_type: FormerType { was, renamings: @renamings.size } }
}

pub fn Survey.undo(edit self, deletion: Deletion) {
  // The visit is back as it was written, and in its own type if the site still has that.
  claim @visits.any(one => {
    one == Visit { ..deletion.visit, habitat: one.habitat, type_id: one.type_id }
      and (one.type_id == deletion.of_type.was.id
        or not (old self).has_type(deletion.of_type.was.id))
  })

  claim every other in old @visits { other.id == deletion.visit.id or @visits.has(other) }

  habitat = @habitat_now(deletion.visit.habitat, deletion.of_type.renamings)
  type_id = @restore_type(deletion.of_type)
  @restore_visit(Visit { ..deletion.visit, habitat, type_id })
}

// Brings the type back if it has been removed, and returns its id. If another has taken its name
// meanwhile, that one stands in for it.
fn Survey.restore_type(edit self, known: FormerType) -> Text {
  claim @has_type(result) and identical(self, Survey { ..old self, types: @types })
  claim if (old self).has_type(known.was.id) { result == known.was.id and @types == old @types }

  if @has_type(known.was.id) { return known.was.id }
  latest = copy (@removed_types.last_where(it => it.was.id == known.was.id) else known)
  if @types.first_where(it => names.are_alike(it.name, latest.was.name)) is some(namesake) {
    return namesake.id
  }

  taken_out = latest.was.left_out.map(habitat => @habitat_now(habitat, latest.renamings))
  @types.push(SurveyType { ..latest.was, left_out: @habitats.filter(it => taken_out.has(it)) })
  latest.was.id
}

// Respells a name on every visit. If the new name is already recorded, the two become one.
pub fn Survey.rename_species(edit self, name: Name, written: Str) {
  claim fails == (Name.read(written) is none)
  claim if fails { identical(self, old self) }
  claim identical(self, Survey { ..old self, visits: @visits, rulings: @rulings })
  claim @visits.size == old @visits.size
  claim if succeeds {
    every i, was in old @visits { is_respelled(@visits[i], was, name, Name.read(written)) }
  }

  renamed = Name.read(written) else fail Refusal.blank
  var respelled = List<Visit>()
  for done, one in @visits {
    invariant respelled.size == done
      and every i, now in respelled { is_respelled(now, @visits[i], name, renamed) }

    respelled.push(respell(one, name, renamed, written))
  }

  @visits = respelled
  for edit ruling in @rulings {
    if ruling.member == name { ruling.member = renamed }
    if name.is_vague and renamed.is_vague and ruling.group == name.key {
      ruling.group = renamed.key
    }
  }
}

// Respelling a name leaves a visit's date, habitat, effort and weather alone, and its other
// species.
spec fn is_respelled(now: Visit, was: Visit, name: Name, renamed: Name?) -> Bool {
  now == Visit { ..was, found: now.found, notes: now.notes } and every record in was.found {
    Name.read(record) == name
      or Name.read(record) == renamed
      or now.found.has(record)
      or visit.is_kept(record, now.found)
  }
}

// Each record keeps its remark. If the new name can't have one, the old record goes in the visit's
// notes.
fn respell(logged: Visit, name: Name, renamed: Name, written: Str) -> Visit {
  claim is_respelled(result, logged, name, renamed)
  claim if logged.found.all(record => Name.read(record) != name and Name.read(record) != renamed) {
    result == logged
  }

  if not logged.found.any(record => [name, renamed].any(either => Name.read(record) == either)) {
    return logged
  }

  var found = List<Text>(), notes = logged.notes
  for done, record in logged.found {
    invariant every earlier in logged.found[..done] {
      Name.read(earlier) == name or Name.read(earlier) == renamed or found.has(earlier)
    }

    reading = Name.read(record)
    if reading != name and (reading != renamed or may_give_other_groups(record, written)) {
      found.push(record)
      continue
    }

    // A remark that comes with the new spelling is only about the records that are being renamed.
    spelling = if reading == name { Text(written) } else { names.cut_remark(written).0 }
    remarked = names.with_remark(spelling, names.cut_remark(record).1)
    if remarked is none {
      notes = "{notes} {spelling} was logged as “{record}”.".trim()
    }

    found.push(remarked else spelling)
  }

  Visit { ..logged, found: visit.distinct_names(found), notes }
}

// Such a record may be what puts its name in a group, so merging another name into it leaves it be.
fn may_give_other_groups(record: Str, spelling: Str) -> Bool {
  reading = Reading.of(record) else return false
  respelled = Reading.of(spelling)
  reading.words != respelled?.words or (not reading.parts.is_empty() and reading != respelled)
}

// Says whether a name is a member of a vague group, whatever its spelling suggests.
pub fn Survey.rule(edit self, take ruling: Ruling) {
  claim identical(self, Survey { ..old self, rulings: @rulings })
  claim @rulings.last() == old ruling
  claim every other in old @rulings {
    (other.member == old ruling.member and other.group == old ruling.group) or @rulings.has(other)
  }

  @rulings.retain(other => other.member != ruling.member or other.group != ruling.group)
  @rulings.push(ruling)
}

// A site that has come from storage or a backup, made ready for use. Rulings on two spellings that
// are now one name stay in their order, so the later one stands.
pub fn Survey.up_to_date(take self) -> Survey {
  claim identical(result, Survey {
    ..old self,
    rulings: result.rulings,
    has_current_rulings: true,
    has_rulings_for_doubts: true,
  })

  for edit ruling in @rulings {
    ruling.member = ruling.member.read_again()
    ruling.group = Name { key: ruling.group, is_vague: true }.read_again().key
  }

  @with_rulings_for_doubts().with_current_rulings()
}

// Like the move below, this is only done once.
fn Survey.with_rulings_for_doubts(take self) -> Survey {
  claim identical(result, Survey {
    ..old self,
    rulings: result.rulings,
    has_rulings_for_doubts: true,
  })

  claim if old @has_rulings_for_doubts { identical(result, old self) }

  if not @has_rulings_for_doubts and not @rulings.is_empty() {
    records = Set.of(@visits.flat_map(one => one.found)).keys()
    @rulings = old_rulings.carried_over(@rulings, records)
  }

  @has_rulings_for_doubts = true
  self
}

// An older site's ruling may be about a name that was read whole, remark and all, and that no
// record has now. This moves it to the record's name. One that was made for that name itself
// outranks it. It's only done once, since a ruling made today looks just the same while its visit
// is deleted.
fn Survey.with_current_rulings(take self) -> Survey {
  claim identical(result, Survey { ..old self, rulings: result.rulings, has_current_rulings: true })

  // So running this again changes nothing, and nor does it change a site that was started today.
  claim if old @has_current_rulings { identical(result, old self) }

  // Even on an older site, a ruling stays if its member and its group are both recorded.
  claim every ruling in old @rulings {
    if is_about(ruling, names_on(old @visits)) { result.rulings.has(ruling) }
  }

  if not @has_current_rulings and not @rulings.is_empty() {
    @rulings = moved_on(@rulings, successors_in(@visits))
  }

  @has_current_rulings = true
  self
}

spec fn is_about(ruling: Ruling, recorded: [Name]) -> Bool {
  recorded.has(ruling.member) and recorded.has(Name { key: ruling.group, is_vague: true })
}

// The name that each record has now, by the name that it had when it was read whole.
fn successors_in(visits: [Visit]) -> Map<Name, Name> {
  claim every name in names_on(visits) { not result.has(name) }

  records = Set.of(visits.flat_map(one => one.found)).keys()
  prove every one in visits {
    every record in one.found {
      visits.flat_map(other => other.found).has(record) and records.has(record)
    }
  }

  listed = Set.of(records.filter_map(record => Reading.of(record)?.name))
  prove every name in names_on(visits) { listed.has(name) }
  var successors = Map<Name, Name>()
  for record in records {
    whole = Name.read_whole(record) else continue
    if not listed.has(whole) { successors[whole] = Name.read(record) else continue }
  }

  successors
}

fn moved_on(rulings: [Ruling], successors: Map<Name, Name>) -> List<Ruling> {
  claim every ruling in rulings {
    successors.has(ruling.member)
      or successors.has(Name { key: ruling.group, is_vague: true })
      or result.has(ruling)
  }

  var moved = List<Ruling>(), kept = List<Ruling>()
  for done, ruling in rulings {
    invariant every earlier in rulings[..done] {
      successors.has(earlier.member)
        or successors.has(Name { key: earlier.group, is_vague: true })
        or kept.has(earlier)
    }

    group = successors.get(Name { key: ruling.group, is_vague: true })

    // Such a group began with no members, so taking one out only undid putting it in.
    if group is not none and not ruling.is_member { continue }
    member = successors.get(ruling.member) else ruling.member
    current = Ruling { ..ruling, member, group: group?.key else ruling.group }
    if current == ruling { kept.push(current) } else { moved.push(current) }
  }

  moved + kept
}
