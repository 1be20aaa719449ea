// All that's known about one site, and the ways in which it can be changed.
import json { Json }
import ./groups { Ruling }
import ./names { Name }
import ./seasons { Hemisphere, Season }
import ./visit { Visit }

// The percentage of the estimated total that she wants to have seen.
pub type Target = Int where 50 <= it <= 99

// `seasons` are those in which each habitat should be visited.
pub data Plan {
  title: Text,
  target: Target = 90,
  hemisphere: Hemisphere = :northern,
  seasons: List<Season> = [:spring, :summer, :autumn, :winter],
} where seasons.size > 0

pub type Survey {
  pub plan: Plan,
  pub readonly habitats: List<Text> = [],
  pub readonly visits: List<Visit> = [],
  pub readonly rulings: List<Ruling> = [],
}
  // No visit's effort goes missing from the habitats' figures.
  // allow(slow-guard): A site has only a handful of habitats.
  claim every one in @visits { @habitats.has(one.habitat) }

pub Survey is Json

pub type Refusal = blank | name_taken | has_visits

pub fn Survey.new(take plan: Plan) -> Survey { Survey { plan } }

// Visits on the same day stay in the order in which they were logged.
pub fn Survey.visits_by_date(self) -> List<Visit> {
  claim is_permutation(result, @visits)
  claim every i in 1..result.size { result[i - 1].date <= result[i].date }

  @visits.sorted_by(one => one.date)
}

// Adds the habitat unless one is spelled much like it, and returns the survey's own spelling.
pub fn Survey.add_habitat(edit self, written: Str) -> Text {
  claim @habitats.has(result) and identical(@visits, old @visits)

  if @habitats.first_where(habitat => names.are_alike(habitat, written)) is some(known) {
    return known
  }

  habitat = names.tidy(written)
  @habitats.push(habitat)
  habitat
}

pub fn Survey.rename_habitat(edit self, habitat: Str, written: Str) {
  renamed = names.tidy(written)
  if renamed.is_empty() { fail Refusal.blank }
  if @habitats.any(other => other != habitat and names.are_alike(other, renamed)) {
    fail Refusal.name_taken
  }

  @habitats = @habitats.map(other => if other == habitat { renamed } else { other })
  @visits =
    @visits.map(one => if one.habitat == habitat { Visit { ..one, habitat: renamed } } else { one })
}

pub fn Survey.remove_habitat(edit self, habitat: Str) {
  claim fails == (old @visits).any(one => one.habitat == habitat)

  if @visits.any(one => one.habitat == habitat) { fail Refusal.has_visits }
  @habitats.retain(other => other != habitat)
}

// Adds the visit, or replaces the one that has its id.
pub fn Survey.save_visit(edit self, take saved: Visit) {
  claim @visits.any(one => one.id == old saved.id and one.minutes == old saved.minutes)
  claim every other in old @visits { other.id == old saved.id or @visits.has(other) }

  saved.habitat = @add_habitat(saved.habitat)
  saved.found = visit.distinct_names(saved.found)
  match @visits.find_where(one => one.id == saved.id) {
    some(position) => @visits[position] = saved
    none => @visits.push(saved)
  }
}

pub fn Survey.remove_visit(edit self, id: Str) {
  claim @visits == (old @visits).filter(one => one.id != id)

  @visits.retain(one => one.id != id)
}

// Respells a name on every visit. If the new name is already recorded, the two become one.
pub fn Survey.rename_species(edit self, name: Name, written: Str) {
  renamed = Name.read(written) else fail Refusal.blank
  @visits = @visits.map(one => respell(one, name, renamed, written))
  for edit ruling in @rulings {
    if ruling.member == name { ruling.member = renamed }
    if name.is_vague and renamed.is_vague and ruling.group == name.key {
      ruling.group = renamed.key
    }
  }
}

// Each record keeps its remark. An exact name can't have one, so then the old record goes in the
// visit's notes.
fn respell(logged: Visit, name: Name, renamed: Name, written: Str) -> Visit {
  var found = List<Text>(), notes = logged.notes
  for record in logged.found {
    reading = Name.read(record)
    if reading != name and reading != renamed {
      found.push(record)
      continue
    }

    // A remark that comes with the new spelling is only about the records that are being renamed.
    spelling = if reading == name { Text(written) } else { names.cut_remark(written).0 }
    remarked = names.with_remark(spelling, names.cut_remark(record).1)
    if remarked is none {
      notes = "{notes} {spelling} was logged as “{record}”.".trim()
    }

    found.push(remarked else spelling)
  }

  Visit { ..logged, found: visit.distinct_names(found), notes }
}

// Says whether a name is a member of a vague group, whatever its spelling suggests.
pub fn Survey.rule(edit self, take ruling: Ruling) {
  @rulings.retain(other => other.member != ruling.member or other.group != ruling.group)
  @rulings.push(ruling)
}

// A saved ruling may be about a name that was read whole, remark and all, and that no record has
// now. This moves it to the record's name. One that was made for that name itself outranks it.
pub fn Survey.with_current_rulings(take self) -> Survey {
  claim identical(result.visits, old @visits)

  if @rulings.is_empty() { return self }
  records = Set.of(@visits.flat_map(one => one.found)).keys()
  listed = Set.of(records.filter_map(record => Name.read(record)))
  var successors = Map<Name, Name>()
  for record in records {
    whole = names.read_whole(record) else continue
    if not listed.has(whole) { successors[whole] = Name.read(record) else continue }
  }

  var moved = List<Ruling>(), kept = List<Ruling>()
  for ruling in @rulings {
    group = successors.get(Name { key: ruling.group, is_vague: true })

    // Such a group began with no members, so taking one out only undid putting it in.
    if group is not none and not ruling.is_member { continue }
    member = successors.get(ruling.member) else ruling.member
    current = Ruling { ..ruling, member, group: group?.key else ruling.group }
    if current == ruling { kept.push(current) } else { moved.push(current) }
  }

  Survey { ..self, rulings: moved + kept }
}
