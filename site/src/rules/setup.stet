// A site's plan and habitats as they stand in the form.
import ./edits
import ./names
import ./seasons { Hemisphere, Season }
import ./survey { Plan, Survey }
import ./survey_types { SurveyType, Target }
import ./visit { Visit }

// `was` is the habitat's saved name, or none if it's being added.
pub data HabitatLine { key id: Int, was: Text?, name: Text }

pub data Setup {
  title: Text,
  target: Int,
  hemisphere: Hemisphere,
  seasons: List<Season>,
  habitats: List<HabitatLine>,
  removed: List<Text> = [],
}

pub table Problem | message: Str {
  no_title        | "Give the site a name."
  bad_target      | "Choose a target from 50% to 99%."
  no_seasons      | "Choose at least one season."
  blank_habitat   | "A habitat can't be left without a name."
  same_habitat    | "Two habitats can't have the same name."
  habitat_in_use  | "A habitat that has visits can't be removed."
}

pub fn Setup.of(site: Survey) -> Setup {
  // The form opens with the site's own plan.
  claim result.title == site.title and result.target == site.types[0].target
  claim result.hemisphere == site.hemisphere and result.seasons == site.types[0].seasons

  Setup {
    title: site.title,
    target: site.types[0].target,
    hemisphere: site.hemisphere,
    seasons: site.types[0].seasons,
    habitats: List.filled_by(site.habitats.size, i => HabitatLine {
      id: i,
      was: site.habitats[i],
      name: site.habitats[i],
    }),
  }
}

// Returns the id of the new, blank line.
pub fn Setup.add_line(edit self) -> Int {
  id = (@habitats.map(line => line.id).max() else -1) + 1
  @habitats.push(HabitatLine { id, was: none, name: "" })
  id
}

pub fn Setup.remove_line(edit self, line: HabitatLine) {
  @habitats.retain(other => other.id != line.id)
  if line.was is some(saved) { @removed.push(saved) }
}

pub fn Setup.choose_season(edit self, season: Season, is_chosen: Bool) {
  @seasons =
    Season.all.filter(other => if other == season { is_chosen } else { @seasons.has(other) })
}

// Takes in whatever another tab has saved of the plan since the form was opened.
pub fn Setup.caught_up(self, opened: Setup, saved: Plan) -> Setup {
  Setup {
    ..self,
    title: edits.value(opened.title, @title, saved.title),
    target: edits.value(opened.target, @target, saved.target),
    hemisphere: edits.value(opened.hemisphere, @hemisphere, saved.hemisphere),
    seasons: edits.value(opened.seasons, @seasons, saved.seasons),
  }
}

// The site as it would be with this setup. A new line that's still blank is ignored.
pub fn Setup.applied_to(self, take site: Survey) -> Survey {
  claim if succeeds { are_same_but_for_habitats(result.visits, old site.visits) }
  claim if succeeds { result.rulings == old site.rulings }
  claim if succeeds {
    result.types[0].target == @target
      and result.hemisphere == @hemisphere
      and result.types[0].seasons == @seasons
  }

  title = names.tidy(@title)
  if title.is_empty() { fail Problem.no_title }
  target = Target.of(@target) else fail Problem.bad_target
  if @seasons.is_empty() { fail Problem.no_seasons }
  site.title = title
  site.hemisphere = @hemisphere
  first = SurveyType { ..site.types[0], target, seasons: @seasons }
  site.set_types([first] + site.types[1..]) catch _ { panic("only its plan has changed") }

  @change_habitats(edit site) catch refusal {
    fail match refusal {
      :blank => Problem.blank_habitat
      :name_taken => Problem.same_habitat
      :has_visits => Problem.habitat_in_use
    }
  }

  site
}

spec fn are_same_but_for_habitats(now: [Visit], was: [Visit]) -> Bool {
  now.size == was.size and every i, one in now { one == Visit { ..was[i], habitat: one.habitat } }
}

fn Setup.change_habitats(self, edit site: Survey) {
  claim if succeeds { are_same_but_for_habitats(site.visits, old site.visits) }
  claim site.hemisphere == old site.hemisphere and site.rulings == old site.rulings

  for habitat in @removed { site.remove_habitat(habitat) }
  for line in @habitats {
    if line.was is some(saved) {
      site.rename_habitat(saved, line.name)
    } else if not line.name.is_blank() {
      _ = site.add_habitat(line.name)
    }
  }
}
