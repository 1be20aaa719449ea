import ./helpers { Piece, record_of }
import ./names/phrases { doubts, words_of }
import ./names/remarks { is_numbering }

fn exact_name(words: Str) -> Name? { Name { key: words.replace(" ", ""), is_vague: false } }

fn vague_name(words: Str) -> Name? { Name { key: words.replace(" ", ""), is_vague: true } }

test "case, accents, hyphens and spacing don't make a new species" {
  expect Name.read("  Black-headed   GULL ") == exact_name("black headed gull")
  expect Name.read("Isoëtes\u{a0}lacustris") == exact_name("isoetes lacustris")
  expect Name.read("Cetti’s warbler") == Name.read("Cettis Warbler")
  expect Name.read("Blackheaded gull") == exact_name("black headed gull")
  expect Reading.of("  Black-headed   GULL ")?.words == "black headed gull"
}

test "the usual ways to write a vague identification all name the same group" {
  for written in ["Gull sp.", "gull sp", "Gull spp.", "Gull species", "Unidentified gull"] {
    expect Name.read(written) == vague_name("gull")
  }

  for written in ["Gull indet.", "Gull?", "gull (unknown)", "Gull sp. indet."] {
    expect Name.read(written) == vague_name("gull")
  }
}

test "a doubted species, an aggregate and a family are vague" {
  expect Name.read("Carex cf. nigra") == vague_name("carex nigra")
  expect Name.read("Rubus fruticosus agg.") == vague_name("rubus fruticosus")
  expect Name.read("Syrphidae") == vague_name("syrphidae")
}

test "a slash makes a name vague, unless it's in brackets or a remark" {
  for written in ["Stoat/Weasel", "stoat / weasel?", "Stoat/possible weasel (scat)"] {
    expect Name.read(written) == vague_name("stoat // weasel")
  }

  expect Name.read("Stoat/") == vague_name("stoat") and Name.read("/") is none
  expect cut_remark("/ sp(") == ("/ sp(", "")
  expect Name.read("Pipistrelle (45/55 kHz)") == exact_name("pipistrelle 45/55 khz")
  expect Name.read("Carex sp. 2 (wet/dry)") == exact_name("carex sp 2")
  expect Name.read("Gull sp. adult/juv") == vague_name("gull")
}

test "a numbered species is a particular one" {
  expect Name.read("Carex sp. 2") == exact_name("carex sp 2")
}

test "all that follows sp. is a remark, unless it's just a bare number or letter" {
  for remark in [
    " juv", "juv", ", juv", " x3", " (2)", " 2 juv", " (2) (juv)", " - 2", " ♀", " 2?",
  ] {
    expect cut_remark("Gull sp.{remark}") == ("Gull sp.", remark)
  }

  for written in ["Gull sp: juv", "Gull sp—juv", "Gull spp. 2", "Gull (sp.) juv", "Gull-sp juv"] {
    expect Name.read(written) == vague_name("gull")
  }

  for written in ["Carex sp 12", "Carex sp.12", "Carex sp. 12.", "Carex sp-12"] {
    expect Name.read(written) == exact_name("carex sp 12")
  }

  expect Name.read("Carex sp. A") == exact_name("carex sp a")
  expect Name.read("Carex sp. α") == exact_name("carex sp α")
}

test "brackets at the end of a numbered or lettered species are a remark" {
  for name in ["Carex sp. 2", "Carex sp.12.", "Carex sp A", "Carex (sp.) 2"] {
    for remark in [" (vegetative)", "(wet)", " [wet] (dry).", " (cf. nigra?)", " (wet", " (3)"] {
      expect cut_remark("{name}{remark}") == (name, remark)
      expect Name.read("{name}{remark}")?.is_vague == false
    }
  }

  for rest in [
    "sp. (2)", "spp. 2", "spp. 2 (wet)", "sp. 2 (wet) x3", "sp. 2? (wet)", "sp. 2 (a)?",
  ] {
    expect Name.read("Carex {rest}") == vague_name("carex")
  }

  expect Name.read("Heath sp. orchid") == vague_name("heath")
}

test "brackets at the end are a remark if the name is vague without them" {
  expect cut_remark("Unidentified gull (Larus sp.) [2].")
    == ("Unidentified gull", " (Larus sp.) [2].")
  expect cut_remark("Gull (unknown) (adult (wet))") == ("Gull (unknown)", " (adult (wet))")
  expect cut_remark("Syrphidae (larva") == ("Syrphidae", " (larva")
  expect Name.read("Unidentified (large) gull") == vague_name("large gull")
  expect Name.read("Unidentified (gull)") == vague_name("gull")
  expect Name.read("Pipistrelle (45 kHz)?") == vague_name("pipistrelle 45 khz")
}

test "brackets are a remark if all of a name's doubt is a question mark or a hedge in them" {
  expect cut_remark("Pine marten (scat?)") == ("Pine marten?", " (scat?)")
  expect cut_remark("Otter (Lutra lutra) [Probable] (wet)")
    == ("Otter (Lutra lutra)?", " [Probable] (wet)")
  for written in [
    "Mallard (cf. female?)",
    "Aphid (on Malus sp.?)",
    "(Otter?)",
    "Fly (impossible)",
  ] {
    expect cut_remark(written) == (written, "")
  }
}

test "a name that's cut inside its brackets keeps no space at its end" {
  expect cut_remark("Sedge (cf. Carex sp. 2 (wet)") == ("Sedge (cf. Carex sp. 2", " (wet)")
}

test "sp. starts no remark unless it follows a group's name" {
  expect Name.read("Sp. flycatcher") == exact_name("sp flycatcher")
  expect Name.read("Lesser sp. woodpecker") == exact_name("lesser sp woodpecker")
  expect Name.read("Six-sp. burnet") == exact_name("six sp burnet")
  expect Name.read("7 sp. ladybird") == exact_name("7 sp ladybird")
  expect Name.read("Puccinia graminis f. sp. tritici")
    == exact_name("puccinia graminis f sp tritici")
  expect Name.read("Carex viridula ssp. oedocarpa") == exact_name("carex viridula ssp oedocarpa")
  expect Name.read("Wren (in Carex sp. tussock)") == exact_name("wren in carex sp tussock")
  expect Name.read("Picea spécial") == exact_name("picea special")
}

fn parts(written: Str) -> List<Words> { Reading.of(written)?.parts else panic("that isn't a name") }

test "a name's parts are the words before its last brackets, and those inside each pair" {
  expect parts("Herring gull (Larus argentatus) [adult].")
    == ["herring gull", "larus argentatus", "adult"]
  expect parts("Bombus (Pyrobombus) pratorum (worker") == ["bombus pyrobombus pratorum", "worker"]
  expect parts("Wren (on oak (dead))") == ["wren", "on oak dead", "on oak", "dead"]
  expect parts("Lissotriton vulgaris (Smooth newt, male)")
    == ["lissotriton vulgaris", "smooth newt male", "smooth newt"]
  expect parts("Pipistrelle (45 kHz)?") == ["pipistrelle", "45 khz"]
  for written in ["Herring gull Larus argentatus", "Wren (heard) twice", "Wren ()", "Gull (sp.)"] {
    expect parts(written).is_empty()
  }
}

test "a remark is no part" {
  expect parts("Bat (Myotis sp.) (on oak)") == ["bat", "myotis"]
  expect parts("Wren (in Carex sp. near oak)") == ["wren", "in carex"]
  for written in ["Gull sp. (on oak)", "Unidentified gull (Larus sp.)", "Carex sp. 2 (on oak)"] {
    expect parts(written).is_empty()
  }
}

test "a name holds a group only if that's what makes it vague" {
  for written in [
    "Sedge (Carex sp.)",
    "Sedge (wet) (cf. Carex) (dry)",
    "Sedge (unidentified Carex",
  ] {
    expect Reading.of(written)?.held == "carex"
  }

  for written in ["Sedge sp. (Carex sp.)", "Sedge (Carex)?", "Sedge (Cyperaceae)?", "Sedge (sp.)"] {
    expect Name.read(written)?.is_vague == true and Reading.of(written)?.held is none
  }

  expect Reading.of("Sedge (Carex sp. 2)")?.held is none
  for written in ["Mallard (female?)", "Mallard (cf. female)", "Sedge (Carex?)"] {
    expect Reading.of(written)?.held is none
  }

  expect Reading.of("Nigella (cf. love-in-a-mist)")?.held == "love in a mist"
}

// The species list shows the first part, and the form in which a name is edited reads it back.
test "a record's parts lose nothing, and its first part is the same name" (drawn: List<Piece>) {
  written = record_of(drawn)
  (name, remark) = cut_remark(written)
  expect cut_remark(name) == (name, "")

  // The name gains a question mark if its doubt is in the remark, and it closes its own brackets.
  is_queried = name.strip_suffix("?") is some(start) and start + remark == tidy(written)
  is_closed = name.strip_suffix(")") is some(start) and any at in 0..=remark.size {
    concat([start, remark.bytes[..at], ")", remark.bytes[at..]]) == tidy(written).bytes
  }

  expect name + remark == tidy(written)
    or (is_queried and (remark.has('?') or is_hedged(remark)))
    or is_closed
  expect Reading.of(name) == Reading.of(written)
  is_numbered = words_of(name) is [_, .., "sp", tag] and is_numbering(tag)
  expect remark.is_empty() or Name.read(name)?.is_vague == true or is_numbered
}

test "text with no name in it isn't read" {
  for written in ["", "  ", "sp.", "?", "unknown species"] { expect Name.read(written) is none }
}

test "a nil or a whole number names nothing, but a name may have one in it" {
  for written in ["nil", "NONE", "Nothing.", "0", " 12 ", "(3)"] {
    expect Name.read(written) is none
  }

  expect Name.read("7-spot ladybird") == exact_name("7 spot ladybird")
  expect Name.read("None-so-pretty") == exact_name("none so pretty")
  expect Name.read("Unknown 3") == vague_name("3")
}

test "tidying never changes which name it is" (written: Text) {
  expect Name.read(tidy(written)) == Name.read(written)
  expect Reading.of(tidy(written)) == Reading.of(written)
}

test "a name reads the same whatever brackets, spaces or unseen marks it's written with" {
  plain = each(
    "Sedge (Carex sp.)",
    "Gull (unknown)",
    "Gull (sp.) juv",
    "Bramble (Rubus fruticosus agg.)",
    "Herring gull (Larus argentatus)",
    "Unidentified gull",
    "Carex sp. 2",
  )
  (open, close) = each(("(", ")"), ("[", "]"), ("\{", "}"))
  space = each(" ", "\u{a0}", "\u{2009}", "\u{3000}")
  unseen = each("", "\u{200b}", "\u{feff}", "\u{200e}")
  written = plain.replace("(", open).replace(")", close).replace(" ", space)
  expect Reading.of("{unseen}{written}{unseen}") == Reading.of(plain)
}

test "punctuation doesn't hide a doubt" {
  for doubt in doubts {
    for mark in [":", ",", ";"] {
      expect Name.read("{doubt}{mark} gull") == vague_name("gull")
      expect Name.read("Gull{mark} {doubt}") == vague_name("gull")
    }
  }
}
