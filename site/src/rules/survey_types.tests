import json
import ./helpers { bats, birds, birds_and_bats, for_bats, visit_to }
import ./survey { Plan, Survey }

// Birds has visited the wood and the pond, and Bats just the wood.
fn wood_and_pond() -> Survey {
  wood = visit_to("Wood", "2026-06-01", "")
  birds_and_bats([wood, for_bats(wood), visit_to("Pond", "2026-06-02", "")])
}

fn without(kept: SurveyType, habitats: List<Text>) -> SurveyType {
  SurveyType { ..kept, left_out: habitats }
}

fn left_out(site: Survey) -> List<List<Text>> { site.types.map(it => it.left_out) }

test "a site from before there were types has one, with its plan and all of its visits" {
  site = json.decode<Survey>(
    `{"plan": {"title": "Cape", "target": 75, "hemisphere": "southern", "seasons": ["summer"]}, "habitats": ["Fen"], "visits": [{"id": "a", "date": "2026-01-10", "habitat": "Fen", "minutes": 5, "conditions": {"sky": "fog", "wind": "calm"}, "found": []}]}`
  )
  plan = Plan { title: "Cape", target: 75, hemisphere: :southern, seasons: [:summer] }
  expect site.types.map(it => (it.name, site.plan_for(it))) == [("General", plan)]
  expect site.types == Survey(plan).types and site.types[0].id == site.visits[0].type_id
  expect json.decode<Survey>(json.encode(site)) == site
}

test "each fault in a list of types is refused, and changes nothing" {
  var site = wood_and_pond()
  _ = site.add_habitat("Heath")
  before = copy site
  moths = SurveyType { id: "moths", name: "Moths" }
  (types, fault): (List<SurveyType>, Fault) = each(
    ([], :none_left),
    ([birds()], :has_visits("Bats")),
    ([birds(), bats(), SurveyType { ..moths, name: " " }], :blank_name),
    ([birds(), bats(), SurveyType { ..moths, name: " BÂTS" }], :same_name("Bats")),
    ([birds(), without(bats(), ["Wood"])], :visited_there("Bats", "Wood")),
    ([without(birds(), ["Heath"]), without(bats(), ["Heath"])], :in_no_type("Heath")),
    ([birds(), bats(), without(moths, ["Wood", "Pond", "Heath"])], :no_habitat("Moths")),
  )
  site.set_types(types) catch found {
    expect found == fault and site == before
    return
  }

  panic("those types were taken")
}

test "a habitat stays out under a new name, until a visit of that type arrives there" {
  var site = wood_and_pond()
  site.set_types([birds(), without(bats(), ["Pond"])])
  site.rename_habitat("Pond", "Lake")
  site.save_visit(visit_to("Lake", "2026-07-01", ""))
  expect left_out(site) == [[], ["Lake"]]
  site.save_visit(for_bats(visit_to("lake", "2026-07-01", "")))
  expect left_out(site) == [[], []]
}

test "a habitat that's removed and added again is in every type" {
  var site = wood_and_pond()
  site.set_types([birds(), without(bats(), ["Pond"])])
  site.remove_visit("Pond 2026-06-02")
  site.remove_habitat("Pond")
  _ = site.add_habitat("Pond")
  expect left_out(site) == [[], []]
}
