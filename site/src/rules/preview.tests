import ./helpers { analysis_of, preview_of, survey_of, visit_to }
import ./survey { Survey }
import ./visit { Visit }

fn site() -> Survey {
  survey_of([
    visit_to("Wood", "2026-04-01", "Wren, Warbler sp., Great tit"),
    visit_to("Pond", "2026-04-02", "Coot, Herring gull"),
  ])
}

test "each name is known, new here, new to the site, or covered" {
  found: List<Text> = ["wren", "Coot", "Jay", "Tit sp.", "Gull sp.", "Reed warbler"]
  seen = preview_of(site(), "new", "wood", found)
  expect seen.standings.values()
    == [:known, :new_to_habitat, :new_to_site, :covered("Great tit"), :new_to_habitat, :new_to_site]
  expect seen.gained == 3  // The reed warbler only takes the place of "Warbler sp.".
}

test "a visit that's being edited isn't compared with itself" {
  seen = preview_of(site(), "Wood 2026-04-01", "Wood", ["Wren"])
  expect seen.standings.values() == [:new_to_site] and seen.gained == 1
}

type Find = wren | coot | tit_sp | blue_tit | warbler_sp | reed_warbler | gull_sp

test "the preview's gain is what saving the visit then adds" (finds: List<Find>) {
  var changed = site()
  logged = visit_to("Wood", "2026-05-01", finds.map(it => it.name.replace("_", " ")).join(","))
  promised = preview_of(changed, logged.id, "Wood", logged.found).gained
  changed.save_visit(logged)
  expect analysis_of(changed).habitats[0].progress.gained_in_last(1) == promised
}

fn pipistrelle_and_bat() -> Visit { visit_to("Wood", "2026-04-01", "Pipistrelle 45 kHz,Bat sp.") }

test "a vague name that links a species to a wider group offsets another find" {
  var wood = survey_of([pipistrelle_and_bat()])
  logged = visit_to("Wood", "2026-05-01", "Pipistrelle sp., Wren")
  expect preview_of(wood, logged.id, "Wood", logged.found).gained == 0
  expect analysis_of(wood).site.progress.seen() == 2
  wood.save_visit(logged)
  expect analysis_of(wood).site.progress.seen() == 2
}

test "a vague name that's being edited out no longer links a species to a wider group" {
  edited = pipistrelle_and_bat()
  wood = survey_of([Visit { ..edited, found: edited.found + ["Pipistrelle sp."] }])
  seen = preview_of(wood, edited.id, "Wood", edited.found)
  expect seen.gained == 2 and seen.vague_that_count() == ["Bat sp."]
}

test "a spelling that's being edited out no longer puts its name in a group" {
  edited = visit_to("Wood", "2026-05-01", "Pipistrelle (45 kHz)")
  wood = survey_of([pipistrelle_and_bat(), edited])
  seen = preview_of(wood, edited.id, "Wood", ["Bat sp."])
  expect seen.gained == 0 and seen.vague_that_count() == ["Bat sp."]
}
