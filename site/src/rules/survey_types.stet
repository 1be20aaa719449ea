// The kinds of survey that a site has, such as birds and bats, each of which is judged by itself.
import json { Json }
import ./seasons { Season }
import ./visit { Visit }
import ./plain_text

// The percentage of the estimated total that she wants to have seen.
pub type Target = Int where 50 <= it <= 99

// The most species that there could be, such as seven for Britain's amphibians.
pub type SpeciesLimit = Int where 1 <= it <= 9999

// The id outlasts any renaming. `seasons` are those in which each habitat should be visited, and
// `left_out` has the habitats that she has taken out, so that a new one is in every type.
pub data SurveyType {
  key id: Text,
  name: Text,
  target: Target = 90,
  seasons: List<Season> = [:spring, :summer, :autumn, :winter],
  left_out: List<Text> = [],
  species_limit: SpeciesLimit? = none,
} where seasons.size > 0

pub SurveyType is Json

pub fn SurveyType.covers(self, habitat: Str) -> Bool {
  claim result == @left_out.all(other => other != habitat)

  not @left_out.has(habitat)
}

pub fn SurveyType.covering(self, habitats: [Text]) -> SurveyType {
  SurveyType { ..self, left_out: @left_out.filter(other => not habitats.has(other)) }
}

// A type's name is only shown where there are several to tell apart. Those may be the site's, the
// ones that are being viewed, or the lines in the site's form.
pub fn shown_among(type_count: Int, name: Str) -> Text? {
  if type_count > 1 { Text(name) } else { none }
}

// A visit that arrives in a habitat that was taken out of its type puts it back.
pub fn with_place_for(types: [SurveyType], type_id: Str, habitats: [Text]) -> List<SurveyType> {
  claim result.size == types.size and every i, was in types {
    result[i] == SurveyType { ..was, left_out: result[i].left_out } and every other: Text {
      result[i].covers(other) == (was.covers(other) or (was.id == type_id and habitats.has(other)))
    }
  }

  types.map(it => if it.id == type_id { it.covering(habitats) } else { it })
}

// Whether the visit is of this type, and to a habitat that it covers.
pub spec fn SurveyType.takes_in(self, one: Visit) -> Bool {
  @id == one.type_id and not @left_out.has(one.habitat)
}

pub fn have_own_ids(types: [SurveyType]) -> Bool {
  every later in 0..types.size {
    every earlier in 0..later { types[earlier].id != types[later].id }
  }
}

// Why a site can't have some list of types.
pub type Fault =
  | none_left
  | blank_name
  | same_name(name: Text)
  | has_visits(name: Text)
  | visited_there(name: Text, habitat: Text)
  | in_no_type(habitat: Text)
  | no_habitat(name: Text)

pub fn Fault.message(self) -> Text {
  match self {
    :none_left => "The last survey type can't be removed."
    :blank_name => "A survey type can't be left without a name."
    :same_name(name) => "Two survey types can't have the same name, “{name}”."
    :has_visits(name) => "{name} has visits, so it can't be removed."
    :visited_there(name, habitat) =>
      "{habitat} can't be taken out of {name}, which has visits there."
    :in_no_type(habitat) => "{habitat} has to be in at least one survey type."
    :no_habitat(name) => "{name} has to cover at least one habitat."
  }
}

// Whether a site that has these habitats and visits can have these types.
pub spec fn are_fit_for(types: [SurveyType], habitats: [Text], visits: [Visit]) -> Bool {
  types.size > 0
    and types.all(it => not plain_text.tidy(it.name).is_empty())
    and types.all(
      it => types.all(other => other.id == it.id or not plain_text.are_alike(other.name, it.name))
    )
    and visits.all(one => types.any(it => it.takes_in(one)))
    and habitats.all(habitat => types.any(it => not it.left_out.has(habitat)))
    and (habitats.is_empty()
      or types.all(it => habitats.any(habitat => not it.left_out.has(habitat))))
}

// Fails with the first fault. `former` has the types as they are, and so names any that's removed.
pub fn check(types: [SurveyType], former: [SurveyType], habitats: [Text], visits: [Visit]) {
  proved require have_own_ids(types)
  proved require every one in visits { former.any(it => it.id == one.type_id) }
  claim succeeds == are_fit_for(types, habitats, visits)

  if types.is_empty() { fail Fault.none_left }
  if former.first_where(was => is_dropped_with_visits(was, types, visits)) is some(was) {
    fail Fault.has_visits(was.name)
  }

  if types.any(it => plain_text.tidy(it.name).is_empty()) { fail Fault.blank_name }
  for done, it in types {
    invariant every earlier in types[..done] {
      types.all(
        other => other.id == earlier.id or not plain_text.are_alike(other.name, earlier.name)
      ) and visits.all(one => one.type_id != earlier.id or earlier.takes_in(one))
    }

    if types.any(other => other.id != it.id and plain_text.are_alike(other.name, it.name)) {
      fail Fault.same_name(it.name)
    }

    if visits.first_where(one => one.type_id == it.id and not it.covers(one.habitat)) is some(one) {
      fail Fault.visited_there(it.name, one.habitat)
    }
  }

  for habitat in habitats {
    if not types.any(it => it.covers(habitat)) { fail Fault.in_no_type(habitat) }
  }

  if habitats.is_empty() { return }
  for it in types {
    if not habitats.any(habitat => it.covers(habitat)) { fail Fault.no_habitat(it.name) }
  }
}

fn is_dropped_with_visits(was: SurveyType, types: [SurveyType], visits: [Visit]) -> Bool {
  not types.any(it => it.id == was.id) and visits.any(one => one.type_id == was.id)
}
