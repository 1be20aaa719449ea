// Turns some text into words, and tells whether they're vague. It knows nothing of remarks, and
// takes every word as belonging to the name.
import text_search
import unicode
import ../plain_text { tidy }
import ./brackets { cut_at_slashes }

// One spelling of a name, with a space between its words, and without any that only make it vague.
// "Large gull sp." has the words "large gull".
pub type Words = distinct Text

pub data Phrase { words: Words, is_vague: Bool }

// These say what a question mark does.
pub const hedges: List<Text> = ["possible", "probable"]

// Unlike a hedge, one of these in a name's last brackets doesn't make them a remark.
pub const plain_doubts: List<Text> = ["unidentified", "unknown", "unid", "indet", "cf", "agg"]

// These make a name vague wherever they stand in it.
pub const doubts: List<Text> = plain_doubts + hedges

// These only do so at the end, since "Carex sp. 2" is one particular species that lacks a name.
const vague_endings: List<Text> = ["sp", "spp", "species"]

// A single word that ends in one of these is a family or an order.
const rank_endings: List<Text> = ["idae", "inae", "aceae", "oidea", "ptera", "formes"]

// This stands among the words for a slash outside brackets. One that's inside them stays as it was
// typed.
pub const between_sides = " // "

// If the text has several sides, as "Stoat/Weasel" does, it's a group of them.
pub fn Phrase.of(text: Str) -> Phrase? {
  sides = cut_at_slashes(text)
  if sides.size == 1 { return Phrase.of_side(text) }
  named = sides.filter_map(side => Phrase.of_side(side).map(it => Text(it.words)))
  if named.is_empty() {
    none
  } else {
    Phrase { words: Words(named.join(between_sides)), is_vague: true }
  }
}

// Takes the text as just one side, so that any slash is a letter.
pub fn Phrase.of_side(text: Str) -> Phrase? { Phrase.doubted_by(text, doubts) }

// `doubting` has the words that make it vague wherever they stand.
pub fn Phrase.doubted_by(text: Str, doubting: [Text]) -> Phrase? {
  all_words = words_of(text)
  var words = all_words.filter(word => not doubting.has(word))
  while words.last() is some(last) and vague_endings.has(last) { words.pop() }
  if words.is_empty() { return none }

  is_rank = words.size == 1 and rank_endings.any(ending => words[0].ends_with(ending))
  is_doubted = words.size < all_words.size or text.has('?')
  Phrase { words: Words(words.join(" ")), is_vague: is_rank or is_doubted }
}

pub fn is_hedged(text: Str) -> Bool { words_of(text).any(word => hedges.has(word)) }

pub fn words_of(written: Str) -> List<Text> {
  plain = text_search.fold(tidy(written)).replace("’", "").replace("'", "")
  unicode.split_where(plain, ends_a_word)
    .filter(word => not word.is_empty())
    .map(word => Text(word))
}

fn ends_a_word(mark: Char) -> Bool {
  mark.is_space() or mark is '-' | '.' | ',' | ';' | ':' | '?' | '(' | ')' | '[' | ']' | '{' | '}'
}
