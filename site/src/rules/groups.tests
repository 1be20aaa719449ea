import ./helpers { name, reading, ruling }

// The words of the first name's groups, in a survey that has all of them.
fn groups_of(written: [Str], rulings: [Ruling] = []) -> List<Words> {
  listed = written.map(reading)
  classify(listed, rulings)[name(written[0])].groups
    .filter_map(key => listed.first_where(it => it.name == vague(key))?.words)
    .sorted()
}

test "a Latin name is in its genus, and an English name in the group that it ends with" {
  expect groups_of(["Carex nigra", "Carex sp.", "Juncus sp."]) == ["carex"]
  expect groups_of(["Common pipistrelle", "Pipistrelle sp."]) == ["pipistrelle"]
  expect groups_of(["Rough meadow-grass", "Grass sp."]) == ["grass"]
  expect groups_of(["Rubus fruticosus", "Rubus fruticosus agg."]) == ["rubus fruticosus"]
}

test "a name that only shares letters or a first word with an English group isn't in it" {
  expect groups_of(["Sedge warbler", "Sedge sp.", "Warbler sp."]) == ["warbler"]
  expect groups_of(["Grass snake", "Grass sp."]).is_empty()
  expect groups_of(["Hoverfly", "Fly sp."]).is_empty()
  expect groups_of(["Poaceae", "Poa sp."]).is_empty()
}

test "common groups know the members whose names don't mention them" {
  expect groups_of(["Common pipistrelle", "Bat sp.", "Duck sp."]) == ["bat"]
  expect groups_of(["Mallard", "Bat sp.", "Duck sp."]) == ["duck"]
  expect groups_of(["Carex nigra", "Sedge sp."]) == ["sedge"]
  expect groups_of(["Magpie moth", "Corvid sp."]).is_empty()
  expect groups_of(["Gull-billed tern", "Gull sp."]).is_empty()
}

test "a name that ends in brackets is in its parts' groups, and in those of the whole" {
  expect groups_of(["Herring gull (Larus argentatus)", "Gull sp.", "Larus sp."])
    == ["gull", "larus"]
  expect groups_of(["Grass snake (Natrix helvetica)", "Grass sp.", "Snake sp."]) == ["snake"]
  expect groups_of(["Carex (nigra)", "Carex nigra agg."]) == ["carex nigra"]
  expect groups_of(["Mistletoe (on oak)", "Oak sp."]) == ["oak"]
  expect groups_of(["Bat (Myotis sp.)", "Bat sp.", "Myotis sp."]) == ["bat", "myotis"]
}

test "a name is in the groups that any of its spellings gives" {
  spellings = ["Mallard female", "Mallard (female)"]
  expect groups_of([spellings[0], "Duck sp."]).is_empty()
  expect groups_of([spellings[0], spellings[1], "Duck sp."]) == ["duck"]
  expect groups_of([spellings[1], spellings[0], "Duck sp."]) == ["duck"]
}

test "a ruling is about every spelling of its name, and about no other name" {
  no_oak = [ruling("Mistletoe on oak", "Oak sp.", is_member: false)]
  expect groups_of(["Mistletoe (on oak)", "Oak sp."], no_oak).is_empty()
  no_duck = [ruling("Mallard", "Duck sp.", is_member: false)]
  expect groups_of(["Mallard (female)", "Mallard", "Duck sp."], no_duck) == ["duck"]
}

test "a name that holds a group has that group's properly identified members" {
  sedge = "Sedge (Carex sp.)"
  expect groups_of(["Carex nigra", sedge]) == ["sedge carex"]
  expect groups_of(["Carex sp. 2 (wet)", sedge]) == ["sedge carex"]
  for other in ["Common sedge", "Carex sp.", "Carex cf. nigra"] {
    expect groups_of([other, sedge]).is_empty()
  }

  expect groups_of(["Pipistrelle 45 kHz", "Pipistrelle sp.", "Mammal (Bat sp.)"])
    == ["mammal bat", "pipistrelle"]
}

test "a ruling on a held group or on its holder overrides the spelling either way" {
  sedge = "Sedge (Carex sp.)"
  for group in [sedge, "Carex sp."] {
    expect groups_of(["Common sedge", sedge], [ruling("Common sedge", group)]) == ["sedge carex"]
    taken_out = [ruling("Carex nigra", group, is_member: false)]
    expect not groups_of(["Carex nigra", sedge, "Carex sp."], taken_out).has("sedge carex")
  }
}

test "a slash in brackets is a choice only if they hold a group" {
  expect groups_of(["Plecotus auritus", "Bat (Myotis/Plecotus sp.)"]) == ["bat myotis/plecotus"]
  expect groups_of(["Teal (female)", "Mallard (cf. male/female)"]).is_empty()
  expect groups_of(["Noctule (55 kHz)", "Pipistrelle (45/55 kHz)?"]).is_empty()
  expect groups_of(["Pipistrelle (45/55 kHz)", "Pipistrelle 45/55 kHz"]).size == 1
}

test "a vague name can be in a wider group, but never in its own" {
  expect groups_of(["Large gull sp.", "Gull sp."]) == ["gull"]
  expect groups_of(["Gull sp.", "Large gull sp."]).is_empty()
}

test "a ruling overrides the spelling either way" {
  expect groups_of(["Kalong", "Bat sp."], [ruling("Kalong", "Bat sp.")]) == ["bat"]
  not_a_frog = ruling("Cuckoo spit frog", "Frog sp.", is_member: false)
  expect groups_of(["Cuckoo spit frog", "Frog sp."], [not_a_frog]).is_empty()
}

test "membership passes up through a group" {
  rulings = [ruling("Eristalis sp.", "Syrphidae")]
  listed = ["Eristalis tenax", "Eristalis sp.", "Syrphidae"]
  expect groups_of(listed, rulings) == ["eristalis", "syrphidae"]
}

test "of two groups that are inside each other, just one is a member of the other" {
  rulings = [ruling("Sedge sp.", "Carex sp."), ruling("Carex sp.", "Sedge sp.")]
  expect groups_of(["Carex sp.", "Sedge sp."], rulings).is_empty()
  expect groups_of(["Sedge sp.", "Carex sp."], rulings) == ["carex"]
}
