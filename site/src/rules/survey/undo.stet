// Puts back a deleted visit, whatever has become of its habitat and its type meanwhile.
part of survey

import ../plain_text

// A type as it was when the site's habitats had had this many renamings.
pub data FormerType { was: SurveyType, renamings: Size }

// What Undo needs. The type is here as well, since resetting the example leaves no other trace of
// it.
pub data Deletion { visit: Visit, of_type: FormerType }

pub fn Survey.deletion_of(self, id: Str) -> Deletion? {
  claim result?.visit == @visits.first_where(one => one.id == id)
  claim if result is some(found) { found.of_type.was.id == found.visit.type_id }

  one = try @visits.first_where(one => one.id == id)
  was = @types.first_where(it => it.id == one.type_id) else panic("every visit has a type")
  Deletion { visit: one, of_type: FormerType { was, renamings: @renamings.size } }
}

pub fn Survey.undo(edit self, deletion: Deletion) {
  // The visit is back as it was written, and in its own type if the site still has that.
  claim @visits.any(one => {
    one == Visit { ..deletion.visit, habitat: one.habitat, type_id: one.type_id }
      and (one.type_id == deletion.of_type.was.id
        or not (old self).has_type(deletion.of_type.was.id))
  })

  claim every other in old @visits { other.id == deletion.visit.id or @visits.has(other) }

  habitat = @habitat_now(deletion.visit.habitat, deletion.of_type.renamings)
  type_id = @restore_type(deletion.of_type)
  @put_visit(Visit { ..deletion.visit, habitat, type_id })
}

// Brings the type back if it has been removed, and returns its id. If another has taken its name
// meanwhile, that one stands in for it.
fn Survey.restore_type(edit self, known: FormerType) -> Text {
  claim @has_type(result) and identical(self, Survey { ..old self, types: @types })
  claim if (old self).has_type(known.was.id) { result == known.was.id and @types == old @types }

  if @has_type(known.was.id) { return known.was.id }
  latest = copy (@removed_types.last_where(it => it.was.id == known.was.id) else known)
  if @types.first_where(it => plain_text.are_alike(it.name, latest.was.name)) is some(namesake) {
    return namesake.id
  }

  taken_out = latest.was.left_out.map(habitat => @habitat_now(habitat, latest.renamings))
  @types.push(SurveyType { ..latest.was, left_out: @habitats.filter(it => taken_out.has(it)) })
  latest.was.id
}
