import ./helpers { name, ruling }

// The groups of the first name, in a survey that has all of them.
fn groups_of(written: [Str], rulings: [Ruling] = []) -> List<Text> {
  classify(written.map(name), rulings)[name(written[0])].groups.sorted()
}

test "a Latin name is in its genus, and an English name in the group that it ends with" {
  expect groups_of(["Carex nigra", "Carex sp.", "Juncus sp."]) == ["carex"]
  expect groups_of(["Common pipistrelle", "Pipistrelle sp."]) == ["pipistrelle"]
  expect groups_of(["Rough meadow-grass", "Grass sp."]) == ["grass"]
  expect groups_of(["Rubus fruticosus", "Rubus fruticosus agg."]) == ["rubus fruticosus"]
}

test "a name that only shares letters or a first word with an English group isn't in it" {
  expect groups_of(["Sedge warbler", "Sedge sp.", "Warbler sp."]) == ["warbler"]
  expect groups_of(["Grass snake", "Grass sp."]).is_empty()
  expect groups_of(["Hoverfly", "Fly sp."]).is_empty()
  expect groups_of(["Poaceae", "Poa sp."]).is_empty()
}

test "common groups know the members whose names don't mention them" {
  expect groups_of(["Common pipistrelle", "Bat sp.", "Duck sp."]) == ["bat"]
  expect groups_of(["Mallard", "Bat sp.", "Duck sp."]) == ["duck"]
  expect groups_of(["Carex nigra", "Sedge sp."]) == ["sedge"]
  expect groups_of(["Magpie moth", "Corvid sp."]).is_empty()
  expect groups_of(["Gull-billed tern", "Gull sp."]).is_empty()
}

test "a vague name can be in a wider group, but never in its own" {
  expect groups_of(["Large gull sp.", "Gull sp."]) == ["gull"]
  expect groups_of(["Gull sp.", "Large gull sp."]).is_empty()
}

test "a ruling overrides the spelling either way" {
  expect groups_of(["Kalong", "Bat sp."], [ruling("Kalong", "Bat sp.")]) == ["bat"]
  not_a_frog = ruling("Cuckoo spit frog", "Frog sp.", is_member: false)
  expect groups_of(["Cuckoo spit frog", "Frog sp."], [not_a_frog]).is_empty()
}

test "membership passes up through a group" {
  rulings = [ruling("Eristalis sp.", "Syrphidae")]
  listed = ["Eristalis tenax", "Eristalis sp.", "Syrphidae"]
  expect groups_of(listed, rulings) == ["eristalis", "syrphidae"]
}

test "of two groups that are inside each other, just one is a member of the other" {
  rulings = [ruling("Sedge sp.", "Carex sp."), ruling("Carex sp.", "Sedge sp.")]
  expect groups_of(["Carex sp.", "Sedge sp."], rulings).is_empty()
  expect groups_of(["Sedge sp.", "Carex sp."], rulings) == ["carex"]
}
