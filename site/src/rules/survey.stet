// All that's known about one site, and the ways in which it can be changed.
import json { Json }
import ./counting { names_in, names_on }
import ./groups { Ruling }
import ./names { Name, Reading, vague }
import ./names/brackets { final_brackets }
import ./names/phrases { Phrase, plain_doubts }
import ./names/remarks
import ./seasons { Hemisphere, Season }
import ./survey_types { SurveyType, Target, have_own_ids, with_place_for }
import ./visit { Visit, first_type_id }

part survey/habitats, survey/older_sites, survey/respelling, survey/undo

// What one survey type is judged against, on the site that has this title.
pub data Plan {
  title: Text,
  target: Target = 90,
  hemisphere: Hemisphere = :northern,
  seasons: List<Season> = [:spring, :summer, :autumn, :winter],
} where seasons.size > 0

pub type Survey {
  pub title: Text,
  pub hemisphere: Hemisphere,
  pub readonly types: List<SurveyType>,
  pub readonly habitats: List<Text> = [],
  pub readonly visits: List<Visit> = [],
  pub readonly rulings: List<Ruling> = [],
  // These are in order, so that a deleted visit can find its habitat, whichever tab renamed it.
  pub readonly renamings: List<HabitatRenaming> = [],
  // These are in order too, so that it can bring back its type as she last had it.
  pub readonly removed_types: List<FormerType> = [],
  // Each of these is false in a site that was saved before it was added. See
  // survey/older_sites.stet.
  pub readonly has_rulings_for_remarks: Bool = false,
  pub readonly has_rulings_for_doubts: Bool = false,
}
  // No visit's effort goes missing from the habitats' figures.
  // allow(slow-guard): A site has only a handful of habitats.
  claim every one in @visits { @habitats.has(one.habitat) }
  // Nor from the types' figures, and it's in no more than one type's.
  // allow(slow-guard): A site has only a handful of types.
  claim every one in @visits { @types.any(it => it.takes_in(one)) }
  claim @types.size > 0 and have_own_ids(@types)
  // A habitat that's new is in every type, even if an earlier one had its name.
  // allow(slow-guard): A site has only a handful of types and habitats.
  claim every it in @types { it.left_out.all(habitat => @habitats.has(habitat)) }
  // No change can have the rulings moved a second time, or spare an older site's from being moved.
  claim every method { @has_rulings_for_remarks == old @has_rulings_for_remarks }
  claim every method { @has_rulings_for_doubts == old @has_rulings_for_doubts }
  // No change can make a visit count twice, by a second copy of it or of its habitat.
  claim every method {
    if has_no_repeats(old @visits, old @habitats) { has_no_repeats(@visits, @habitats) }
  }

pub Survey is Json {
  is_saved = true
  version = 2
  has_rulings_for_remarks as "has_current_rulings"
  fn upgrade(take old: SurveyV1) -> Survey { old.with_first_type() }
}

fn first_type(plan: Plan) -> SurveyType {
  SurveyType { id: first_type_id, name: "General", target: plan.target, seasons: plan.seasons }
}

pub type Refusal = blank | name_taken | has_visits

pub spec fn has_no_repeats(visits: [Visit], habitats: [Text]) -> Bool {
  visits.all_distinct(one => one.id) and habitats.all_distinct(habitat => habitat)
}

pub fn Survey.new(plan: Plan) -> Survey {
  claim identical(result, Survey {
    title: plan.title,
    hemisphere: plan.hemisphere,
    types: [first_type(plan)],
    has_rulings_for_remarks: true,
    has_rulings_for_doubts: true,
  })

  Survey {
    title: plan.title,
    hemisphere: plan.hemisphere,
    types: [first_type(plan)],
    has_rulings_for_remarks: true,
    has_rulings_for_doubts: true,
  }
}

pub fn Survey.plan_for(self, judged: SurveyType) -> Plan {
  claim result.title == @title and result.hemisphere == @hemisphere
  claim result.target == judged.target and result.seasons == judged.seasons

  Plan { title: @title, target: judged.target, hemisphere: @hemisphere, seasons: judged.seasons }
}

pub fn Survey.has_type(self, id: Str) -> Bool { @types.any(it => it.id == id) }

// Adds, changes and removes types all at once, since the steps between might not be allowed.
pub fn Survey.set_types(edit self, take types: List<SurveyType>) {
  require have_own_ids(types)
  require types.all(it => it.left_out.all(habitat => @habitats.has(habitat)))
  claim succeeds == survey_types.are_fit_for(old types, @habitats, @visits)
  claim if fails { identical(self, old self) } else { @types == old types }
  claim identical(self, Survey { ..old self, types: @types, removed_types: @removed_types })

  survey_types.check(types, @types, @habitats, @visits)
  removed = @types.filter(was => not types.any(it => it.id == was.id))
  @removed_types += removed.map(was => FormerType { was, renamings: @renamings.size })
  @types = types
}

// Visits on the same day stay in the order in which they were logged.
pub fn Survey.visits_by_date(self) -> List<Visit> {
  claim is_permutation(result, @visits)
  claim every i in 1..result.size { result[i - 1].date <= result[i].date }

  @visits.sorted_by(one => one.date)
}

// A visit as it's kept. All but the spelling of its habitat and its records is as it was given.
pub spec fn Survey.as_kept(self, given: Visit) -> Visit {
  Visit {
    ..given,
    habitat: @habitat_named(given.habitat),
    found: visit.distinct_names(given.found),
  }
}

// Whether these are the visits after one has been saved. Every other stays as and where it was.
pub spec fn are_saved(now: [Visit], was: [Visit], kept: Visit) -> Bool {
  match was.find_where(one => one.id == kept.id) {
    some(position) => now == was.with_item_at(position, kept)
    none => now == was + [kept]
  }
}

// Saves a visit from the form, without its repeats or any record that names nothing.
pub fn Survey.save_visit(edit self, take saved: Visit) {
  require @has_type(saved.type_id)
  claim @visits.any(one => one.id == old saved.id and one.minutes == old saved.minutes)
  claim every other in old @visits { other.id == old saved.id or @visits.has(other) }
  claim are_saved(@visits, old @visits, (old self).as_kept(old saved))
  claim identical(self, Survey { ..old self, types: @types, habitats: @habitats, visits: @visits })
  claim @types
    == with_place_for(old @types, old saved.type_id, [(old self).habitat_named(old saved.habitat)])
  claim every habitat in old @habitats { @habitats.has(habitat) }

  saved.found = visit.distinct_names(saved.found)
  @put_visit(saved)
}

// Every visit gets into the log this way, and it replaces any that has its id. Its records aren't
// tidied, so one that comes from Undo or a backup keeps even those that would be left out today.
pub fn Survey.put_visit(edit self, take saved: Visit) {
  require @has_type(saved.type_id)
  spec kept = Visit { ..old saved, habitat: (old self).habitat_named(old saved.habitat) }
  claim are_saved(@visits, old @visits, kept)
  claim identical(self, Survey { ..old self, types: @types, habitats: @habitats, visits: @visits })
  claim @types
    == with_place_for(old @types, old saved.type_id, [(old self).habitat_named(old saved.habitat)])
  claim every habitat in old @habitats { @habitats.has(habitat) }

  saved.habitat = @add_habitat(saved.habitat)
  @types = with_place_for(@types, saved.type_id, [saved.habitat])
  match @visits.find_where(one => one.id == saved.id) {
    some(position) => @visits[position] = saved
    none => @visits.push(saved)
  }
}

// Gives these visits another type, and changes nothing else about any visit.
pub fn Survey.move_visits(edit self, ids: [Text], type_id: Str) {
  require @has_type(type_id)
  claim @visits == (old @visits).map(one => if ids.has(one.id) {
    Visit { ..one, type_id: Text(type_id) }
  } else {
    one
  })

  claim identical(self, Survey { ..old self, types: @types, visits: @visits })

  // A habitat is put back just if one of them arrives there.
  claim @types.size == old @types.size and every i, was in old @types {
    @types[i] == SurveyType { ..was, left_out: @types[i].left_out } and every habitat: Text {
      @types[i].covers(habitat)
        == (was.covers(habitat)
          or (was.id == type_id and @visits.any(one => ids.has(one.id) and one.habitat == habitat)))
    }
  }

  arrivals = @visits.filter(one => ids.has(one.id)).map(one => one.habitat)
  @types = with_place_for(@types, type_id, arrivals)
  @visits =
    @visits.map(one => if ids.has(one.id) { Visit { ..one, type_id: Text(type_id) } } else { one })
}

pub fn Survey.remove_visit(edit self, id: Str) {
  claim @visits == (old @visits).filter(one => one.id != id)
  claim identical(self, Survey { ..old self, visits: @visits })

  @visits.retain(one => one.id != id)
}

// Says whether a name is a member of a vague group, whatever its spelling suggests.
pub fn Survey.rule(edit self, take ruling: Ruling) {
  claim identical(self, Survey { ..old self, rulings: @rulings })
  claim @rulings.last() == old ruling
  claim every other in old @rulings {
    (other.member == old ruling.member and other.group == old ruling.group) or @rulings.has(other)
  }

  @rulings.retain(other => other.member != ruling.member or other.group != ruling.group)
  @rulings.push(ruling)
}
