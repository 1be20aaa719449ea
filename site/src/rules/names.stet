// Reads a record as a surveyor writes it, and tells a species from a vague identification. The
// files in names/ do the work, and each builds on those before it:
// - `brackets` finds the brackets.
// - `phrases` turns text into words, and tells whether they're vague.
// - `remarks` cuts a record into its name and its remark.
// - `parts` finds what a name's brackets say about its groups.
// `Name.read` cuts off the remark and takes the phrase of what's left. `Reading.of` adds the parts.
import fields
import json { Json }
import text_search
import ./names/parts { group_held, parts_of }
import ./names/phrases { Phrase, Words, is_hedged }
import ./names/remarks { cut_remark }
import ./plain_text { tidy }

// A name's words run together, so spellings that differ only in case, accents, hyphens or spaces
// have the same key. A group is known by its key, and its members are guessed from its words.
// Since Words are distinct, neither can be passed for the other. Making keys distinct as well would
// slow a large site, since they're compared so often.
pub type NameKey = Text

// A vague name's key is its group's, so "Gull sp." and "unidentified gull" both have the key
// "gull".
pub data Name { key: NameKey, is_vague: Bool }
pub Name is Json, fields.Fields

// What one spelling of a name says. Another spelling of the same name may say something else.
pub data Reading {
  name: Name,
  // Its groups are guessed from these, so "hover fly" is a fly and "hoverfly" isn't.
  words: Words,
  // If it ends in brackets, the words before them and those inside each pair.
  parts: List<Words>,
  // The words of the group in its brackets, if that's why it's vague, as in "Sedge (Carex sp.)".
  held: Words?,
} where name.key == key_of(words)

pub fn Name.of(phrase: Phrase) -> Name {
  Name { key: key_of(phrase.words), is_vague: phrase.is_vague }
}

pub fn key_of(words: Words) -> NameKey { Str(words).replace(" ", "") }

// A record that's just one of these, or a whole number, names nothing.
const nils: List<Text> = ["nil", "none", "nothing"]

// The name of the group that has this key.
pub fn vague(key: NameKey) -> Name { Name { key, is_vague: true } }

// Returns none if the text names nothing, as when it's blank or only says "sp.", "nil" or "3".
pub fn Name.read(written: Str) -> Name? { naming_phrase(cut_remark(written).0).map(Name.of) }

pub fn Reading.of(written: Str) -> Reading? {
  claim result?.name == Name.read(written)

  Reading.of_bare_name(cut_remark(written).0)
}

fn Reading.of_bare_name(text: Str) -> Reading? {
  phrase = try naming_phrase(text)
  Reading {
    name: Name.of(phrase),
    words: phrase.words,
    parts: parts_of(phrase, text),
    held: group_held(phrase, text),
  }
}

// The phrase of a record that has had its remark cut off, unless it's a nil or a count. "Unknown 3"
// has a number for its words too, but she did see something.
fn naming_phrase(text: Str) -> Phrase? {
  phrase = try Phrase.of(text)
  words = Str(phrase.words)
  is_nothing = nils.has(words) or words.bytes.all(byte => byte.is_digit())
  if is_nothing and not phrase.is_vague { none } else { phrase }
}

// Two records on a visit are repeats if they have the same key. Each remark or hedge makes another
// record, and so does a spelling with other words or parts, which may give it other groups.
pub fn record_key(written: Str) -> (Reading, Text)? {
  claim if result is some(key) { Reading.of(written) == key.0 } else { Reading.of(written) is none }

  (name, remark) = cut_remark(written)
  is_plain = remark.is_empty() and not is_hedged(name)
  (try Reading.of_bare_name(name), if is_plain { "" } else { text_search.fold(tidy(written)) })
}
