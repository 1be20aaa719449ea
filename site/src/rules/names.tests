fn exact(key: Str) -> Name? { Name { key, is_vague: false } }
fn vague(key: Str) -> Name? { Name { key, is_vague: true } }

test "case, accents, hyphens and spacing don't make a new species" {
  expect Name.read("  Black-headed   GULL ") == exact("black headed gull")
  expect Name.read("Isoëtes\u{a0}lacustris") == exact("isoetes lacustris")
  expect Name.read("Cetti’s warbler") == Name.read("Cettis Warbler")
}

test "the usual ways to write a vague identification all name the same group" {
  for written in ["Gull sp.", "gull sp", "Gull spp.", "Gull species", "Unidentified gull"] {
    expect Name.read(written) == vague("gull")
  }

  for written in ["Gull indet.", "Gull?", "gull (unknown)", "Gull sp. indet."] {
    expect Name.read(written) == vague("gull")
  }
}

test "a doubted species, an aggregate and a family are vague" {
  expect Name.read("Carex cf. nigra") == vague("carex nigra")
  expect Name.read("Rubus fruticosus agg.") == vague("rubus fruticosus")
  expect Name.read("Syrphidae") == vague("syrphidae")
}

test "a numbered species is a particular one" {
  expect Name.read("Carex sp. 2") == exact("carex sp 2")
}

test "text with no name in it isn't read" {
  for written in ["", "  ", "sp.", "?", "unknown species"] { expect Name.read(written) is none }
}

test "tidying never changes which name it is" (written: Text) {
  expect Name.read(tidy(written)) == Name.read(written)
}

expect tidy("  Reed   bunting ") == "Reed bunting"
expect are_alike("Mill pond", " mill  POND") and not are_alike("Mill pond", "Mill ponds")
