// Finds where a record's name ends and its remark begins, as in "Gull sp. (juvenile)".
import text_search
import unicode
import ../plain_text { tidy }
import ./brackets { closers, final_brackets, open_brackets }
import ./phrases { Phrase, hedges, is_hedged, words_of }

// No group's name ends in one of these, or in a number. There "sp." is short for something else, as
// in "Great sp. woodpecker", "Six-sp. burnet" and "Puccinia graminis f. sp. tritici".
const qualifiers: List<Text> = [
  "common", "great", "greater", "gt", "lesser", "middle", "two", "four", "five", "six", "seven",
  "f", "sub",
]

// Brackets that have one of these say where something was, as in "Woolly aphid (on Malus sp.)".
const prepositions: List<Text> = [
  "among", "at", "by", "from", "in", "near", "on", "over", "under", "with",
]

// Tidies a record, and cuts it into a name and the remark after it. Only a vague name or a numbered
// species has a remark, so "Gull sp. (juvenile)" and "Carex sp. 2 (vegetative)" are cut before
// their brackets, and "Pipistrelle (45 kHz)" is all name. The name has to read the same by itself,
// so "Pine marten (scat?)" gives "Pine marten?", and a bracket that's cut into is closed again.
pub fn cut_remark(written: Str) -> (Text, Text) {
  text = tidy(written)
  head = text[..end_of_sp(text) else text.size]
  for pair in final_brackets(head) {
    before = head[..pair.start].trim_end()
    if Phrase.of(before) is some(name) {
      if name.is_vague { return (before, text[before.size..]) }
      if is_only_queried(head[..pair.end], pair.start) { return ("{before}?", text[before.size..]) }
    }

    end = end_of_group_in(head[..pair.end], pair.start) else continue
    closer = head[pair.end..].first_chars(1)
    return ("{text[..end]}{closer}", "{text[end..pair.end]}{text[pair.end + closer.size..]}")
  }

  whole = head.trim_end()
  (whole, text[whole.size..])
}

// Puts a remark after a name, in brackets if it needs them, and without a question mark that the
// remark makes needless. Returns none if that would make it another name, as it does any that can't
// have a remark.
pub fn with_remark(name: Str, remark: Str) -> Text? {
  ways: List<Text> = [
    "{name.trim_suffix("?")}{remark}",
    "{name}{remark}",
    "{name} ({remark.trim()})",
  ]
  ways.first_where(record => cut_remark(record).0 == cut_remark(name).0)
}

// Whether the text has a question mark or a hedge, and would be an exact name without them. It ends
// in an open bracket at `start`.
fn is_only_queried(text: Str, start: Int) -> Bool {
  if not text.has('?') and not is_hedged(text) { return false }
  var sure = text.lower_ascii().replace("?", " ")

  // The spaces keep the bracket where it was.
  for hedge in hedges { sure = sure.replace(hedge, " ".repeat(hedge.size)) }
  Phrase.of_side(sure)?.is_vague == false and end_of_group_in(sure, start) is none
}

// Where a group's "sp." ends in the bracket that's open at `start`. There's no group in "Sedge
// (Carex sp. 2", and "Wren (in Carex sp. tussock" is about something else.
fn end_of_group_in(text: Str, start: Int) -> Int? {
  opened = "{text[..start]} {text[start + 1..]}"
  end = opened[..try end_of_sp(opened)].trim_end().size
  is_group = end > start and Phrase.of_side(text[..end])?.is_vague == true
  if is_group and not is_place(text[start + 1..end]) { end } else { none }
}

// Hyphens are left in here, since "love-in-a-mist" is a name.
pub fn is_place(text: Str) -> Bool {
  text.lower_ascii().words().list().any(word => prepositions.has(word))
}

// Where a group's name and its "sp." or "spp." end, with the number of a name like "Carex sp. 2".
pub fn end_of_sp(text: Str) -> Int? {
  lower = text.lower_ascii()
  for start in 0..lower.size {
    if not lower.bytes[start..].starts_with("sp") { continue }
    is_plural = lower[start..].starts_with("spp")
    after = lower[start + (if is_plural { 3 } else { 2 })..]
    if after.first_chars(1).char_list().any(unicode.is_word_char) { continue }

    // The middle of brackets is left to `end_of_group_in`.
    rest = after.trim_prefix(".").trim_start_chars(closers)
    head = lower[..lower.size - rest.size]
    if open_brackets(head) > 0 or not names_a_group(lower[..lower.size - after.size]) { continue }
    return if is_plural { head.size } else { head.size + numbering_in(rest).size }
  }

  none
}

// Whether the text is a group's name and then "sp" or "spp", as a word of its own.
fn names_a_group(text: Str) -> Bool {
  [.., last, "sp" | "spp"] = words_of(text) else return false
  not qualifiers.has(last) and last.to_int() is none and Phrase.of(text) is not none
}

// The number or letter in what follows "sp.", which is empty if more than brackets comes after it.
fn numbering_in(rest: Str) -> Str {
  brackets = final_brackets(rest)
  is_queried = brackets.last() is some(last) and rest[last.end..].has('?')
  before = rest[..brackets.first()?.start else rest.size]
  if is_numbering(before) and not is_queried { before } else { "" }
}

// Whether the text is just a bare number or a single letter.
pub fn is_numbering(text: Str) -> Bool {
  tag = text.trim_prefix("-").trim().trim_suffix(".")
  letters = text_search.fold(tag).char_list()
  (letters.size == 1 and unicode.is_letter(letters[0]))
    or (letters.size > 0 and letters.all(letter => letter.is_digit()))
}
