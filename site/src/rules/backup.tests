import ./helpers { ruling, survey_of, visit_to }

fn two_visits() -> Survey {
  survey_of([
    visit_to("Wood", "2026-04-01", "Noctule, Bat sp."),
    visit_to("Pond", "2026-04-02", ""),
  ])
}

test "a backup restores everything" {
  var site = two_visits()
  site.rule(ruling("Noctule", "Bat sp."))
  site.plan.target = 75
  _ = site.add_habitat("Heath")
  expect restore(write(site)) == site
}

test "a damaged backup is refused" {
  text = write(two_visits())
  expect restore(text.first_bytes(text.size - 1)) is none and restore("\{}") is none
  expect restore(text.replace(`"minutes":60`, `"minutes":-5`)) is none
  expect restore(text.replace("Pond 2026-04-02", "Wood 2026-04-01")) is none
}

test "a habitat that a backup lists twice is restored once" {
  text = write(two_visits()).replace(`["Wood","Pond"]`, `["Wood","Pond","wood"]`)
  expect text.contains("wood") and restore(text) == two_visits()
}
