// Reads a name as a surveyor writes it, and tells a species from a vague identification.
import fields
import json { Json }
import text_search
import unicode

// Spellings that differ only in case, accents, hyphens or spaces have the same key, which is their
// words run together. A vague name's key is its group, so "Gull sp." and "unidentified gull" both
// have the key "gull".
pub data Name { key: Text, is_vague: Bool }
pub Name is Json, fields.Fields

// What one spelling of a name says. Another spelling of the same name may say something else.
pub data Reading {
  name: Name,
  // Its groups are guessed from these, so "hover fly" is a fly and "hoverfly" isn't.
  words: Text,
  // If it ends in brackets, the words before them and those inside each pair.
  parts: List<Text>,
  // The words of the group in its brackets, if that's why it's vague, as in "Sedge (Carex sp.)".
  held: Text?,
} where name.key == key_of(words)

// A name that still has a space between its words.
data Worded { words: Text, is_vague: Bool }

fn Worded.name(self) -> Name { Name { key: key_of(@words), is_vague: @is_vague } }

pub fn key_of(words: Str) -> Text { words.replace(" ", "") }

// These say what a question mark does.
const hedges: List<Text> = ["possible", "probable"]

// Unlike a hedge, one of these in a name's last brackets doesn't make them a remark.
const plain_doubts: List<Text> = ["unidentified", "unknown", "unid", "indet", "cf", "agg"]

// These make a name vague wherever they stand in it.
const doubts: List<Text> = plain_doubts + hedges

// These only do so at the end, since "Carex sp. 2" is one particular species that lacks a name.
const vague_endings: List<Text> = ["sp", "spp", "species"]

// A single word that ends in one of these is a family or an order.
const rank_endings: List<Text> = ["idae", "inae", "aceae", "oidea", "ptera", "formes"]

// No group's name ends in one of these, or in a number. There "sp." is short for something else, as
// in "Great sp. woodpecker", "Six-sp. burnet" and "Puccinia graminis f. sp. tritici".
const qualifiers: List<Text> = [
  "common", "great", "greater", "gt", "lesser", "middle", "two", "four", "five", "six", "seven",
  "f", "sub",
]

// Brackets that have one of these say where something was, as in "Woolly aphid (on Malus sp.)".
const prepositions: List<Text> = [
  "among", "at", "by", "from", "in", "near", "on", "over", "under", "with",
]

// Brackets that end in one of these, or its plural, say what was found of it.
const states: List<Text> = [
  "adult", "call", "calling", "chick", "dead", "dropping", "egg", "female", "flowering", "heard",
  "imm", "immature", "juv", "juvenile", "larva", "larvae", "male", "nest", "nymph", "pair", "pupa",
  "pupae", "queen", "sapling", "seedling", "singing", "song", "spawn", "tadpole", "track",
  "vegetative", "worker", "young", "♀", "♂",
]

// A record that's just one of these, or a whole number, names nothing.
const nils: List<Text> = ["nil", "none", "nothing"]

// This stands among the words for a slash outside brackets. One that's inside them stays as it was
// typed.
pub const between_sides = " // "

// Returns none if the text names nothing, as when it's blank or only says "sp.", "nil" or "3".
pub fn Name.read(written: Str) -> Name? { read_record(cut_remark(written).0)?.name() }

// The name that a record had before there were remarks.
pub fn Name.read_whole(written: Str) -> Name? { read_whole(written)?.name() }

// A saved key may have spaces in it, or marks that were once taken for letters, such as square
// brackets. This gives the name as it's read today.
pub fn Name.read_again(self) -> Name {
  current = read_whole(@key) else return self

  // The key of "Small Diptera" is one word with an order's ending, but that doesn't make it vague.
  has_new_doubt = current.is_vague and current.words != @key
  Name { key: key_of(current.words), is_vague: @is_vague or has_new_doubt }
}

// The name that an older site's rulings have for this record, once they're read again. Then a hedge
// was no doubt, a slash was a letter, and a remark never began with the doubt or inside brackets.
pub fn Name.read_formerly(written: Str) -> Name? {
  text = tidy(written)
  head = text[..end_of_sp(text) else text.size]
  remark = final_brackets(head)
    .first_where(it => read_with(head[..it.start], plain_doubts)?.is_vague == true)
  was = try read_with(head[..remark?.start else head.size], plain_doubts)
  Name { key: was.words, is_vague: was.is_vague }.read_again()
}

pub fn Reading.of(written: Str) -> Reading? {
  claim result?.name == Name.read(written)

  read_parts(cut_remark(written).0)
}

// The text has no remark.
fn read_parts(text: Str) -> Reading? {
  name = try read_record(text)
  Reading {
    name: name.name(),
    words: name.words,
    parts: parts_of(name, text),
    held: group_held(name, text),
  }
}

fn parts_of(name: Worded, text: Str) -> List<Text> {
  var parts = cut_at_brackets(text), next = 0

  // A part may itself end in brackets.
  while next < parts.size {
    parts.append(cut_at_brackets(parts[next]))
    next += 1
  }

  parts.filter_map(part => read_name(part)?.words).filter(words => words != name.words)
}

// Only the last brackets can be why a name is vague, since any that followed would be a remark.
fn group_held(name: Worded, text: Str) -> Text? {
  if not name.is_vague { return none }
  last = try final_brackets(text).last()
  bracketed = cut_remark(text[last.start + 1..last.end]).0
  if is_note(bracketed) { return none }
  inside = try read_name(bracketed)
  is_cause = inside.is_vague and read_whole(text[..last.end])?.is_vague == true
  if is_cause and inside != name { inside.words } else { none }
}

// A note is no group, even with a doubt in it, or "Teal (male)" would cover "Mallard (cf. male)".
fn is_note(text: Str) -> Bool {
  if is_place(text) { return true }
  words = words_of(text.replace("/", " "))
  [.., last] = words.filter(word => not doubts.has(word)) else return false
  states.has(last.trim_suffix("s"))
}

// Hyphens are left in here, since "love-in-a-mist" is a name.
fn is_place(text: Str) -> Bool {
  text.lower_ascii().words().list().any(word => prepositions.has(word))
}

// What comes before the brackets at the end, and what's inside each pair, less any remark. A pair
// that has a comma also gives what's before that, as in "Lissotriton vulgaris (Smooth newt, male)".
fn cut_at_brackets(text: Str) -> List<Text> {
  pairs = final_brackets(text)
  first = pairs.first() else return []
  inside = pairs.map(it => cut_remark(text[it.start + 1..it.end]).0)
  before_commas = inside.filter(part => part.has(',')).map(part => Text(part.cut(',').0))
  [cut_remark(text[..first.start]).0] + inside + before_commas
}

// The text has no remark. "Unknown 3" has a number for its key too, but she did see something.
fn read_record(text: Str) -> Worded? {
  name = try read_name(text)
  is_nothing = nils.has(name.words) or name.words.bytes.all(byte => byte.is_digit())
  if is_nothing and not name.is_vague { none } else { name }
}

// If the text has several sides, as "Stoat/Weasel" does, it's a group of them.
fn read_name(text: Str) -> Worded? {
  sides = cut_at_slashes(text)
  if sides.size == 1 { return read_whole(text) }
  named = sides.filter_map(side => read_whole(side)?.words)
  if named.is_empty() { none } else { Worded { words: named.join(between_sides), is_vague: true } }
}

fn cut_at_slashes(text: Str) -> List<Text> {
  var sides = List<Text>(), start = 0, depth = 0
  for position, byte in text.bytes {
    depth = max(0, depth + open_brackets([byte]))
    if byte == '/' and depth == 0 {
      sides.push(text[start..position])
      start = position + 1
    }
  }

  sides.push(text[start..])
  sides
}

// Takes every word as belonging to the name, even a remark, and a slash as a letter.
fn read_whole(written: Str) -> Worded? { read_with(written, doubts) }

fn read_with(written: Str, doubting: [Text]) -> Worded? {
  all_words = words_of(written)
  var words = all_words.filter(word => not doubting.has(word))
  while words.last() is some(last) and vague_endings.has(last) { words.pop() }
  if words.is_empty() { return none }

  is_rank = words.size == 1 and rank_endings.any(ending => words[0].ends_with(ending))
  is_doubted = words.size < all_words.size or written.has('?')
  Worded { words: words.join(" "), is_vague: is_rank or is_doubted }
}

// Tidies a record, and cuts it into a name and the remark after it. Only a vague name or a numbered
// species has a remark, so "Gull sp. (juvenile)" and "Carex sp. 2 (vegetative)" are cut before
// their brackets, and "Pipistrelle (45 kHz)" is all name. The name has to read the same by itself,
// so "Pine marten (scat?)" gives "Pine marten?", and a bracket that's cut into is closed again.
pub fn cut_remark(written: Str) -> (Text, Text) {
  text = tidy(written)
  head = text[..end_of_sp(text) else text.size]
  for pair in final_brackets(head) {
    before = head[..pair.start].trim_end()
    if read_name(before) is some(name) {
      if name.is_vague { return (before, text[before.size..]) }
      if is_only_queried(head[..pair.end], pair.start) { return ("{before}?", text[before.size..]) }
    }

    end = end_of_group_in(head[..pair.end], pair.start) else continue
    closer = head[pair.end..].first_chars(1)
    return ("{text[..end]}{closer}", "{text[end..pair.end]}{text[pair.end + closer.size..]}")
  }

  whole = head.trim_end()
  (whole, text[whole.size..])
}

// Whether the text has a question mark or a hedge, and would be an exact name without them. It ends
// in an open bracket at `start`.
fn is_only_queried(text: Str, start: Int) -> Bool {
  if not text.has('?') and not is_hedged(text) { return false }
  var sure = text.lower_ascii().replace("?", " ")

  // The spaces keep the bracket where it was.
  for hedge in hedges { sure = sure.replace(hedge, " ".repeat(hedge.size)) }
  read_whole(sure)?.is_vague == false and end_of_group_in(sure, start) is none
}

// Where a group's "sp." ends in the bracket that's open at `start`. There's no group in "Sedge
// (Carex sp. 2", and "Wren (in Carex sp. tussock" is about something else.
fn end_of_group_in(text: Str, start: Int) -> Int? {
  opened = "{text[..start]} {text[start + 1..]}"
  end = opened[..try end_of_sp(opened)].trim_end().size
  is_group = end > start and read_whole(text[..end])?.is_vague == true
  if is_group and not is_place(text[start + 1..end]) { end } else { none }
}

fn is_hedged(text: Str) -> Bool { words_of(text).any(word => hedges.has(word)) }

// Puts a remark after a name, in brackets if it needs them, and without a question mark that the
// remark makes needless. Returns none if that would make it another name, as it does any that can't
// have a remark.
pub fn with_remark(name: Str, remark: Str) -> Text? {
  ways: List<Text> = [
    "{name.trim_suffix("?")}{remark}",
    "{name}{remark}",
    "{name} ({remark.trim()})",
  ]
  ways.first_where(record => cut_remark(record).0 == cut_remark(name).0)
}

// Where a group's name and its "sp." or "spp." end, with the number of a name like "Carex sp. 2".
fn end_of_sp(text: Str) -> Int? {
  lower = text.lower_ascii()
  for start in 0..lower.size {
    if not lower.bytes[start..].starts_with("sp") { continue }
    is_plural = lower[start..].starts_with("spp")
    after = lower[start + (if is_plural { 3 } else { 2 })..]
    if after.first_chars(1).char_list().any(unicode.is_word_char) { continue }

    // The middle of brackets is left to `end_of_group_in`.
    rest = after.trim_prefix(".").trim_start_chars(closers)
    head = lower[..lower.size - rest.size]
    if open_brackets(head) > 0 or not names_a_group(lower[..lower.size - after.size]) { continue }
    return if is_plural { head.size } else { head.size + numbering_in(rest).size }
  }

  none
}

// Whether the text is a group's name and then "sp" or "spp", as a word of its own.
fn names_a_group(text: Str) -> Bool {
  [.., last, "sp" | "spp"] = words_of(text) else return false
  not qualifiers.has(last) and last.to_int() is none and read_name(text) is not none
}

// The number or letter in what follows "sp.", which is empty if more than brackets comes after it.
fn numbering_in(rest: Str) -> Str {
  brackets = final_brackets(rest)
  is_queried = brackets.last() is some(last) and rest[last.end..].has('?')
  before = rest[..brackets.first()?.start else rest.size]
  if is_numbering(before) and not is_queried { before } else { "" }
}

// Whether the text is just a bare number or a single letter.
pub fn is_numbering(text: Str) -> Bool {
  tag = text.trim_prefix("-").trim().trim_suffix(".")
  letters = text_search.fold(tag).char_list()
  (letters.size == 1 and unicode.is_letter(letters[0]))
    or (letters.size > 0 and letters.all(letter => letter.is_digit()))
}

const openers = ascii_set("([\{")
const closers = ascii_set(")]}")

pub fn open_brackets(text: [u8]) -> Int {
  text.count(byte => openers.has(byte)) - text.count(byte => closers.has(byte))
}

// Where a pair of brackets opens and closes. One that was left unclosed ends where its text does.
data Brackets { start: Int, end: Int }

// Each of the outermost pairs at the end of the text.
fn final_brackets(text: Str) -> List<Brackets> {
  var pairs = List<Brackets>(), depth = 0
  for position, byte in text.bytes {
    if openers.has(byte) {
      if depth == 0 { pairs.push(Brackets { start: position, end: text.size }) }
      depth += 1
    } else if closers.has(byte) {
      if depth == 1 { pairs[pairs.size - 1].end = position }
      if depth > 0 { depth -= 1 }
    } else if depth == 0 and byte is not ' ' | '.' | '?' {
      pairs.clear()
    }
  }

  pairs
}

fn words_of(written: Str) -> List<Text> {
  plain = text_search.fold(tidy(written)).replace("’", "").replace("'", "")
  unicode.split_where(plain, ends_a_word)
    .filter(word => not word.is_empty())
    .map(word => Text(word))
}

fn ends_a_word(mark: Char) -> Bool {
  mark.is_space() or mark is '-' | '.' | ',' | ';' | ':' | '?' | '(' | ')' | '[' | ']' | '{' | '}'
}

// Two records on a visit are repeats if they have the same key. Each remark or hedge makes another
// record, and so does a spelling with other words or parts, which may give it other groups.
pub fn record_key(written: Str) -> (Reading, Text)? {
  claim if result is some(key) { Reading.of(written) == key.0 } else { Reading.of(written) is none }

  (name, remark) = cut_remark(written)
  is_plain = remark.is_empty() and not is_hedged(name)
  (try read_parts(name), if is_plain { "" } else { text_search.fold(tidy(written)) })
}

// Takes stray spaces and unseen marks out of a name, and leaves its spelling alone.
pub fn tidy(written: Str) -> Text {
  seen = unicode.split_where(written, is_unseen).map(piece => Text(piece)).join("")
  unicode.words(seen).map(word => Text(word)).join(" ")
}

// These come with pasted text. The joiners aren't among them, since some scripts spell with those.
fn is_unseen(mark: Char) -> Bool {
  mark is '\u{200b}' | '\u{200e}' | '\u{200f}' | '\u{2060}' | '\u{feff}'
}

// Whether two names of habitats or sites would be taken for the same one.
pub fn are_alike(first: Str, second: Str) -> Bool {
  text_search.fold(tidy(first)) == text_search.fold(tidy(second))
}
