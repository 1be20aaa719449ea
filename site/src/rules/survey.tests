import ./helpers { survey_of, visit_to }

test "a habitat is added by its first visit, and found again however it's typed" {
  site =
    survey_of([visit_to(" Mill  pond", "2026-05-01", ""), visit_to("mill POND", "2026-05-02", "")])
  expect site.habitats == ["Mill pond"]
  expect site.visits.map(one => one.habitat) == ["Mill pond", "Mill pond"]
}

test "a visit keeps each name once, and saving it again replaces it" {
  var site = survey_of([visit_to("Wood", "2026-05-01", "Wren, wren , sp.,, Jay")])
  expect site.visits[0].found == ["Wren", "Jay"]
  site.save_visit(visit_to("Wood", "2026-05-01", "Robin"))
  expect site.visits.map(one => one.found) == [["Robin"]]
}

test "a visit keeps a name's spellings with and without brackets, whichever came first" {
  (plain, bracketed) = ("Mallard female", "Mallard (female)")
  for found in [[plain, bracketed], [bracketed, plain]] {
    site = survey_of([visit_to("Pond", "2026-05-01", "{found.join(",")}, mallard(Female)")])
    expect site.visits[0].found.join(",") == found.join(",")
  }
}

test "a habitat is renamed on its visits, but not to a name that's blank or taken" {
  var site = survey_of([visit_to("Wood", "2026-05-01", ""), visit_to("Pond", "2026-05-02", "")])
  expect site.rename_habitat("Wood", " pond") fails Refusal.name_taken
  expect site.rename_habitat("Wood", " ") fails Refusal.blank
  site.rename_habitat("Wood", "WOOD")
  expect site.habitats == ["WOOD", "Pond"] and site.visits.map(one => one.habitat) == site.habitats
}

test "a habitat can be removed only once it has no visits" {
  var site = survey_of([visit_to("Wood", "2026-05-01", "")])
  expect site.remove_habitat("Wood") fails Refusal.has_visits
  site.remove_visit("Wood 2026-05-01")
  site.remove_habitat("Wood")
  expect site.habitats.is_empty()
}

test "a survey reads back, unless a visit's habitat isn't listed" {
  site = survey_of([visit_to("Wood", "2026-05-01", "Wren")])
  saved = json.encode(site)
  expect json.try_decode<Survey>(saved) == site
  expect json.try_decode<Survey>(saved.replace(`["Wood"]`, "[]")) is none
}
