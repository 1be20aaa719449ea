import ./helpers { bats, birds, birds_and_bats, for_bats, ruling, survey_of, visit_to }

fn two_visits() -> Survey {
  survey_of([
    visit_to("Wood", "2026-04-01", "Noctule, Bat sp."),
    visit_to("Pond", "2026-04-02", ""),
  ])
}

test "a backup restores everything" {
  var site = birds_and_bats(two_visits().visits + [for_bats(visit_to("Wood", "2026-06-01", ""))])
  site.rule(ruling("Noctule", "Bat sp."))
  site.hemisphere = :southern
  _ = site.add_habitat("Heath")
  site.set_types([
    SurveyType { ..bats(), target: 75, left_out: ["Pond", "Heath"], species_limit: 18 },
    birds(),
  ])
  expect restore(write(site)) == site
}

test "a damaged backup is refused" {
  text = write(two_visits())
  expect restore(text.first_bytes(text.size - 1)) is none and restore("\{}") is none
  expect restore(text.replace(`"minutes":60`, `"minutes":-5`)) is none
  expect restore(text.replace("Pond 2026-04-02", "Wood 2026-04-01")) is none
}

test "a habitat that a backup lists twice is restored once" {
  text = write(two_visits()).replace(`["Wood","Pond"]`, `["Wood","Pond","wood"]`)
  expect text.contains("wood") and restore(text) == two_visits()
}

test "a backup is refused if the site's form would refuse its types" {
  text = write(birds_and_bats(two_visits().visits))
  expect restore(text) is not none
  for (right, wrong) in [
    (`"name":"Bats"`, `"name":"birds"`),
    (`"name":"Bats"`, `"name":" "`),
    (`"id":"bats"`, `"id":"general"`),
    (`"type_id":"general"`, `"type_id":"moths"`),
    (`["summer","autumn"]`, "[]"),
    (`"autumn"],"left_out":[]`, `"autumn"],"left_out":["Wood","Pond"]`),
  ] {
    expect restore(text.replace(right, wrong)) is none
  }
}

test "a backup is refused if a limit in it is out of range" {
  var site = two_visits()
  site.set_types([SurveyType { ..birds(), species_limit: 7 }])
  text = write(site)
  expect restore(text) == site
  for wrong in ["0", "10000", "7.5"] {
    expect restore(text.replace(`"species_limit":7`, `"species_limit":` + wrong)) is none
  }
}
