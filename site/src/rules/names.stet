// Reads a name as a surveyor writes it, and tells a species from a vague identification.
import fields
import json { Json }
import text_search

// Spellings that differ only in case, accents, hyphens or spacing have the same key. A vague name's
// key is its group, so "Gull sp." and "unidentified gull" both have the key "gull".
pub data Name { key: Text, is_vague: Bool }
pub Name is Json, fields.Fields

// These make a name vague wherever they stand in it.
const doubts: List<Text> = ["unidentified", "unknown", "unid", "indet", "cf", "agg"]

// These only do so at the end, since "Carex sp. 2" is one particular species that lacks a name.
const vague_endings: List<Text> = ["sp", "spp", "species"]

// A single word that ends in one of these is a family or an order.
const rank_endings: List<Text> = ["idae", "inae", "aceae", "oidea", "ptera", "formes"]

// Returns none if the text names nothing, as when it's blank or only says "sp.".
pub fn Name.read(written: Str) -> Name? {
  all_words = words_of(written)
  var words = all_words.filter(word => not doubts.has(word))
  while words.last() is some(last) and vague_endings.has(last) { words.pop() }
  if words.is_empty() { return none }

  is_rank = words.size == 1 and rank_endings.any(ending => words[0].ends_with(ending))
  is_doubted = words.size < all_words.size or written.has('?')
  Name { key: words.join(" "), is_vague: is_rank or is_doubted }
}

fn words_of(written: Str) -> List<Text> {
  var plain = text_search.fold(written).replace("’", "").replace("'", "")
  for mark in ["-", "–", ".", "?", "(", ")", "\u{a0}"] { plain = plain.replace(mark, " ") }
  plain.words().list().map(word => Text(word))
}

// Takes stray spaces out of a name, and leaves its spelling alone.
pub fn tidy(written: Str) -> Text {
  written.replace("\u{a0}", " ").words().list().map(word => Text(word)).join(" ")
}

// Whether two names of habitats or sites would be taken for the same one.
pub fn are_alike(first: Str, second: Str) -> Bool {
  text_search.fold(tidy(first)) == text_search.fold(tidy(second))
}
