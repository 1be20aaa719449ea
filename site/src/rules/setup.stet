// A site's name, habitats and survey types as they stand in the form.
import ./edits
import ./seasons { Hemisphere, Season }
import ./survey { Survey }
import ./survey_types { Fault, SpeciesLimit, SurveyType, Target, shown_among }
import ./visit { Visit }
import ./wording
import ./plain_text

// `was` is the habitat's saved name, or none if it's being added.
pub data HabitatLine { key id: Int, was: Text?, name: Text }

// `left_out` has the ids of the habitats' lines that are unticked, and `was_left_out` has those
// that were when the form was opened.
pub data TypeLine {
  key id: Text,
  name: Text,
  target: Int,
  seasons: List<Season>,
  species_limit: Text,
  left_out: List<Int> = [],
  was_left_out: List<Int> = [],
}

// `renamings` is how many the site's habitats had had when the form was opened.
pub data Setup {
  title: Text,
  hemisphere: Hemisphere,
  habitats: List<HabitatLine>,
  removed: List<Text> = [],
  renamings: Size,
  types: List<TypeLine>,
}

pub type Problem =
  | no_title
  | bad_target
  | no_seasons(shown_name: Text?)
  | bad_limit(shown_name: Text?)
  | blank_habitat
  | same_habitat
  | habitat_in_use
  | unfit_types(Fault)

pub fn Problem.message(self) -> Text {
  match self {
    :no_title => "Give the site a name."
    :bad_target => "Choose a target from 50% to 99%."
    :no_seasons(name) => "Choose at least one season{wording.for_type(name)}."
    :bad_limit(name) => "Give the most species possible{wording.for_type(name)} as a whole number from 1 to 9999, or leave it blank."
    :blank_habitat => "A habitat can't be left without a name."
    :same_habitat => "Two habitats can't have the same name."
    :habitat_in_use => "A habitat that has visits can't be removed."
    :unfit_types(fault) => fault.message()
  }
}

pub fn Setup.of(site: Survey) -> Setup {
  // The form opens with the site's own name and hemisphere, and each type's own plan.
  claim result.title == site.title and result.hemisphere == site.hemisphere
  claim result.types.size == site.types.size and every i, line in result.types {
    line.has_plan_of(site.types[i]) and line.name == site.types[i].name
  }

  habitats = List.filled_by(site.habitats.size, i => HabitatLine {
    id: i,
    was: site.habitats[i],
    name: site.habitats[i],
  })

  Setup {
    title: site.title,
    hemisphere: site.hemisphere,
    renamings: site.renamings.size,
    types: site.types.map(saved => {
      left_out = habitats.filter(line => not saved.covers(line.name)).map(line => line.id)
      TypeLine { ..TypeLine.of(saved), left_out, was_left_out: left_out }
    }),
    habitats,
  }
}

spec fn TypeLine.has_plan_of(self, saved: SurveyType) -> Bool {
  has_its_limit = match saved.species_limit {
    some(limit) => @species_limit.trim().to_int() == limit
    none => @species_limit.is_blank()
  }

  @id == saved.id and @target == saved.target and @seasons == saved.seasons and has_its_limit
}

// Such a line says nothing about habitats, so saving it leaves those as they are.
fn TypeLine.of(saved: SurveyType) -> TypeLine {
  TypeLine {
    id: saved.id,
    name: saved.name,
    target: saved.target,
    seasons: saved.seasons,
    species_limit: saved.species_limit.map(limit => "{limit}") else "",
  }
}

// Returns the id of the new, blank line.
pub fn Setup.add_line(edit self) -> Int {
  id = (@habitats.map(line => line.id).max() else -1) + 1
  @habitats.push(HabitatLine { id, was: none, name: "" })
  id
}

pub fn Setup.remove_line(edit self, line: HabitatLine) {
  @habitats.retain(other => other.id != line.id)
  if line.was is some(saved) { @removed.push(saved) }

  // A later line may get the same id.
  for edit other in @types {
    other.left_out.retain(id => id != line.id)
    other.was_left_out.retain(id => id != line.id)
  }
}

pub fn Setup.add_type(edit self, id: Str) { @types.push(TypeLine.of(SurveyType { id, name: "" })) }

// This is refused at once, since she couldn't put the line back if saving refused it.
pub fn Setup.remove_type(edit self, line: TypeLine, site: Survey) {
  if @types.size == 1 { fail Fault.none_left }
  if site.visits.any(one => one.type_id == line.id) { fail Fault.has_visits(line.title()) }
  @types.retain(other => other.id != line.id)
}

pub fn TypeLine.title(self) -> Text {
  if @name.is_blank() { "This survey type" } else { plain_text.tidy(@name) }
}

pub fn TypeLine.choose_season(edit self, season: Season, is_chosen: Bool) {
  @seasons =
    Season.all.filter(other => if other == season { is_chosen } else { @seasons.has(other) })
}

pub fn TypeLine.choose_habitat(edit self, line_id: Int, is_chosen: Bool) {
  @left_out.retain(id => id != line_id)
  if not is_chosen { @left_out.push(line_id) }
  @left_out.sort()
}

// Takes in whatever another tab has saved since the form was opened. A type that either removed
// stays removed.
pub fn Setup.caught_up(self, opened: Setup, site: Survey) -> Setup {
  kept = site.types.filter_map(saved => {
    was = opened.types.first_where(line => line.id == saved.id) else return TypeLine.of(saved)
    entered = try @types.first_where(line => line.id == saved.id)
    TypeLine {
      ..entered,
      name: edits.value(was.name, entered.name, saved.name),
      target: edits.value(was.target, entered.target, saved.target),
      seasons: edits.value(was.seasons, entered.seasons, saved.seasons),
      species_limit: edits.value(
        was.species_limit,
        entered.species_limit,
        TypeLine.of(saved).species_limit,
      ),
    }
  })

  added = @types.filter(line => not opened.types.any(was => was.id == line.id))
  Setup {
    ..self,
    title: edits.value(opened.title, @title, site.title),
    hemisphere: edits.value(opened.hemisphere, @hemisphere, site.hemisphere),
    types: kept + added,
  }
}

// The site as it would be with this setup. A new habitat's line that's still blank is ignored.
pub fn Setup.applied_to(self, take site: Survey) -> Survey {
  claim if succeeds { are_same_but_for_habitats(result.visits, old site.visits) }
  claim if succeeds {
    result.rulings == old site.rulings and result.hemisphere == @hemisphere
  }

  claim if succeeds {
    result.types.size == @types.size and every i, line in @types {
      line.has_plan_of(result.types[i]) and result.types[i].name == plain_text.tidy(line.name)
    }
  }

  // However it was reached, by unticking or by removing, no habitat or type is left stranded.
  claim if succeeds {
    survey_types.are_fit_for(result.types, result.habitats, result.visits)
  }

  site.title = plain_text.tidy(@title)
  if site.title.is_empty() { fail Problem.no_title }
  site.hemisphere = @hemisphere

  @change_habitats(edit site) catch refusal {
    fail match refusal {
      :blank => Problem.blank_habitat
      :name_taken => Problem.same_habitat
      :has_visits => Problem.habitat_in_use
    }
  }

  var types = List<SurveyType>()
  for line in @types { types.push(@type_for(line, site)) }
  site.set_types(types) catch fault { fail Problem.unfit_types(fault) }
  site
}

fn Setup.type_for(self, line: TypeLine, site: Survey) -> SurveyType {
  claim if succeeds {
    line.has_plan_of(result) and result.name == plain_text.tidy(line.name)
  }

  spec has_fair_limit = line.species_limit.is_blank()
    or (line.species_limit.trim().to_int() is some(limit) and 1 <= limit <= 9999)
  claim succeeds
    == (has_fair_limit
      and not plain_text.tidy(line.name).is_empty()
      and 50 <= line.target <= 99
      and not line.seasons.is_empty())

  name = plain_text.tidy(line.name)
  if name.is_empty() { fail Problem.unfit_types(:blank_name) }
  target = Target.of(line.target) else fail Problem.bad_target
  shown_name = shown_among(@types.size, name)
  if line.seasons.is_empty() { fail Problem.no_seasons(shown_name) }

  var species_limit: SpeciesLimit? = none
  if not line.species_limit.is_blank() {
    number = line.species_limit.trim().to_int() else fail Problem.bad_limit(shown_name)
    species_limit = SpeciesLimit.of(number) else fail Problem.bad_limit(shown_name)
  }

  SurveyType {
    id: line.id,
    name,
    target,
    seasons: line.seasons,
    left_out: @left_out_of(line, site),
    species_limit,
  }
}

// Only the boxes that she changed count, so the others keep what another tab did.
fn Setup.left_out_of(self, line: TypeLine, site: Survey) -> List<Text> {
  changed = @habitats.filter(it => line.left_out.has(it.id) != line.was_left_out.has(it.id))
  site.habitats.filter(habitat => match changed.last_where(it => @saved_name(it, site) == habitat) {
    some(box) => line.left_out.has(box.id)
    none => site.types.any(saved => saved.id == line.id and not saved.covers(habitat))
  })
}

// A line's habitat, once the site has this form's habitats.
fn Setup.saved_name(self, line: HabitatLine, site: Survey) -> Text {
  site.habitat_now(line.was else return site.habitat_named(line.name), @renamings)
}

spec fn are_same_but_for_habitats(now: [Visit], was: [Visit]) -> Bool {
  now.size == was.size and every i, one in now { one == Visit { ..was[i], habitat: one.habitat } }
}

fn Setup.change_habitats(self, edit site: Survey) {
  claim if succeeds { are_same_but_for_habitats(site.visits, old site.visits) }
  claim site.hemisphere == old site.hemisphere and site.rulings == old site.rulings

  for habitat in @removed { site.remove_habitat(habitat) }
  for line in @habitats {
    if line.was is some(saved) {
      site.rename_habitat(saved, line.name)
    } else if not line.name.is_blank() {
      _ = site.add_habitat(line.name)
    }
  }
}
