// Finds, adds, renames and removes a site's habitats.
part of survey

import ../plain_text

pub data HabitatRenaming { was: Text, now: Text }

// The survey's own spelling of a habitat, which is a new one unless one is spelled much like it.
pub fn Survey.habitat_named(self, written: Str) -> Text {
  claim if @habitats.any(habitat => plain_text.are_alike(habitat, written)) {
    @habitats.has(result) and plain_text.are_alike(result, written)
  } else {
    result == plain_text.tidy(written)
  }

  @habitats.first_where(habitat => plain_text.are_alike(habitat, written))
    else plain_text.tidy(written)
}

// Adds the habitat if it's new, and returns the survey's own spelling.
pub fn Survey.add_habitat(edit self, written: Str) -> Text {
  claim result == (old self).habitat_named(written)
  claim @habitats
    == if (old @habitats).has(result) { old @habitats } else { old @habitats + [result] }
  claim @habitats.has(result) and identical(self, Survey { ..old self, habitats: @habitats })

  habitat = @habitat_named(written)
  @habitats.push_unique(habitat)
  habitat
}

pub fn Survey.rename_habitat(edit self, habitat: Str, written: Str) {
  spec spelling = plain_text.tidy(written)
  claim fails
    == (spelling.is_empty()
      or (old @habitats).any(other => other != habitat and plain_text.are_alike(other, spelling)))
  claim if fails { identical(self, old self) }
  claim identical(self, Survey {
    ..old self,
    types: @types,
    habitats: @habitats,
    visits: @visits,
    renamings: @renamings,
  })

  claim if succeeds and spelling != habitat and (old @habitats).has(habitat) {
    @renamings == old @renamings + [HabitatRenaming { was: habitat, now: spelling }]
  } else {
    @renamings == old @renamings
  }

  // Each visit is kept whole, and those to this habitat go with it.
  claim @visits.size == old @visits.size
  claim if succeeds {
    every i, was in old @visits {
      @visits[i] == if was.habitat == habitat { Visit { ..was, habitat: spelling } } else { was }
    }
  }

  claim if succeeds {
    @habitats == (old @habitats).map(other => if other == habitat { spelling } else { other })
  }

  // The types that had taken it out still have, and no others.
  claim if succeeds {
    @types == (old @types).map(it => SurveyType {
      ..it,
      left_out: it.left_out.map(other => if other == habitat { spelling } else { other }),
    })
  }

  renamed = plain_text.tidy(written)
  if renamed.is_empty() { fail Refusal.blank }
  if @habitats.any(other => other != habitat and plain_text.are_alike(other, renamed)) {
    fail Refusal.name_taken
  }

  if renamed != habitat and @habitats.has(habitat) {
    @renamings.push(HabitatRenaming { was: habitat, now: renamed })
  }

  @habitats = @habitats.map(other => if other == habitat { renamed } else { other })
  @types = @types.map(it => SurveyType {
    ..it,
    left_out: it.left_out.map(other => if other == habitat { renamed } else { other }),
  })

  @visits =
    @visits.map(one => if one.habitat == habitat { Visit { ..one, habitat: renamed } } else { one })
}

// Today's name for the habitat that had this one when the site had had `since` renamings. There are
// fewer than that now if the example has been reset.
pub fn Survey.habitat_now(self, habitat: Str, since: Size) -> Text {
  var name = Text(habitat)
  for position, renaming in @renamings {
    if position >= since and renaming.was == name { name = renaming.now }
  }

  name
}

pub fn Survey.remove_habitat(edit self, habitat: Str) {
  claim fails == (old @visits).any(one => one.habitat == habitat)
  claim identical(self, Survey { ..old self, types: @types, habitats: @habitats })
  claim @habitats
    == if fails { old @habitats } else { (old @habitats).filter(other => other != habitat) }

  if @visits.any(one => one.habitat == habitat) { fail Refusal.has_visits }
  @habitats.retain(other => other != habitat)
  @types = @types.map(it => it.covering([Text(habitat)]))
}
