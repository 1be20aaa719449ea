// Reads a record as a surveyor writes it, and tells a species from a vague identification. The
// files in names/ do the work, and each builds on those before it:
// - `brackets` finds the brackets.
// - `phrases` turns text into words, and tells whether they're vague.
// - `remarks` cuts a record into its name and its remark.
// - `parts` finds what a name's brackets say about its groups.
// `Name.read` cuts off the remark and takes the phrase of what's left. `Reading.of` adds the parts.
import fields
import json { Json }
import text_search
import ./names/brackets { final_brackets }
import ./names/parts { group_held, parts_of }
import ./names/phrases { Phrase, is_hedged, plain_doubts }
import ./names/remarks { cut_remark, end_of_sp }
import ./plain_text { tidy }

// Spellings that differ only in case, accents, hyphens or spaces have the same key, which is their
// words run together. A vague name's key is its group, so "Gull sp." and "unidentified gull" both
// have the key "gull".
pub data Name { key: Text, is_vague: Bool }
pub Name is Json, fields.Fields

// What one spelling of a name says. Another spelling of the same name may say something else.
pub data Reading {
  name: Name,
  // Its groups are guessed from these, so "hover fly" is a fly and "hoverfly" isn't.
  words: Text,
  // If it ends in brackets, the words before them and those inside each pair.
  parts: List<Text>,
  // The words of the group in its brackets, if that's why it's vague, as in "Sedge (Carex sp.)".
  held: Text?,
} where name.key == key_of(words)

fn Name.of(phrase: Phrase) -> Name {
  Name { key: key_of(phrase.words), is_vague: phrase.is_vague }
}

pub fn key_of(words: Str) -> Text { words.replace(" ", "") }

// A record that's just one of these, or a whole number, names nothing.
const nils: List<Text> = ["nil", "none", "nothing"]

// Returns none if the text names nothing, as when it's blank or only says "sp.", "nil" or "3".
pub fn Name.read(written: Str) -> Name? { naming_phrase(cut_remark(written).0).map(Name.of) }

// The name that a record had before there were remarks.
pub fn Name.read_whole(written: Str) -> Name? { Phrase.of_side(written).map(Name.of) }

// A saved key may have spaces in it, or marks that were once taken for letters, such as square
// brackets. This gives the name as it's read today.
pub fn Name.read_again(self) -> Name {
  current = Phrase.of_side(@key) else return self

  // The key of "Small Diptera" is one word with an order's ending, but that doesn't make it vague.
  has_new_doubt = current.is_vague and current.words != @key
  Name { key: key_of(current.words), is_vague: @is_vague or has_new_doubt }
}

// The name that an older site's rulings have for this record, once they're read again. Then a hedge
// was no doubt, a slash was a letter, and a remark never began with the doubt or inside brackets.
pub fn Name.read_formerly(written: Str) -> Name? {
  text = tidy(written)
  head = text[..end_of_sp(text) else text.size]
  remark = final_brackets(head)
    .first_where(it => Phrase.doubted_by(head[..it.start], plain_doubts)?.is_vague == true)
  was = try Phrase.doubted_by(head[..remark?.start else head.size], plain_doubts)
  Name { key: was.words, is_vague: was.is_vague }.read_again()
}

pub fn Reading.of(written: Str) -> Reading? {
  claim result?.name == Name.read(written)

  Reading.of_bare_name(cut_remark(written).0)
}

fn Reading.of_bare_name(text: Str) -> Reading? {
  phrase = try naming_phrase(text)
  Reading {
    name: Name.of(phrase),
    words: phrase.words,
    parts: parts_of(phrase, text),
    held: group_held(phrase, text),
  }
}

// The phrase of a record that has had its remark cut off, unless it's a nil or a count. "Unknown 3"
// has a number for its words too, but she did see something.
fn naming_phrase(text: Str) -> Phrase? {
  phrase = try Phrase.of(text)
  is_nothing = nils.has(phrase.words) or phrase.words.bytes.all(byte => byte.is_digit())
  if is_nothing and not phrase.is_vague { none } else { phrase }
}

// Two records on a visit are repeats if they have the same key. Each remark or hedge makes another
// record, and so does a spelling with other words or parts, which may give it other groups.
pub fn record_key(written: Str) -> (Reading, Text)? {
  claim if result is some(key) { Reading.of(written) == key.0 } else { Reading.of(written) is none }

  (name, remark) = cut_remark(written)
  is_plain = remark.is_empty() and not is_hedged(name)
  (try Reading.of_bare_name(name), if is_plain { "" } else { text_search.fold(tidy(written)) })
}
