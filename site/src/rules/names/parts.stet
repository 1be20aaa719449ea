// What the brackets at the end of a name say about its groups, as in "Herring gull (Larus
// argentatus)". The name's own remark has already been cut off.
import ./brackets { final_brackets }
import ./phrases { Phrase, Words, doubts, words_of }
import ./remarks { cut_remark, is_place }

// Brackets that end in one of these, or its plural, say what was found of it.
const states: List<Text> = [
  "adult", "call", "calling", "chick", "dead", "dropping", "egg", "female", "flowering", "heard",
  "imm", "immature", "juv", "juvenile", "larva", "larvae", "male", "nest", "nymph", "pair", "pupa",
  "pupae", "queen", "sapling", "seedling", "singing", "song", "spawn", "tadpole", "track",
  "vegetative", "worker", "young", "♀", "♂",
]

pub fn parts_of(name: Phrase, text: Str) -> List<Words> {
  var parts = cut_at_brackets(text), next = 0

  // A part may itself end in brackets.
  while next < parts.size {
    parts.append(cut_at_brackets(parts[next]))
    next += 1
  }

  parts.filter_map(part => Phrase.of(part)?.words).filter(words => words != name.words)
}

// What comes before the brackets at the end, and what's inside each pair, less any remark. A pair
// that has a comma also gives what's before that, as in "Lissotriton vulgaris (Smooth newt, male)".
fn cut_at_brackets(text: Str) -> List<Text> {
  pairs = final_brackets(text)
  first = pairs.first() else return []
  inside = pairs.map(it => cut_remark(text[it.start + 1..it.end]).0)
  before_commas = inside.filter(part => part.has(',')).map(part => Text(part.cut(',').0))
  [cut_remark(text[..first.start]).0] + inside + before_commas
}

// Only the last brackets can be why a name is vague, since any that followed would be a remark.
pub fn group_held(name: Phrase, text: Str) -> Words? {
  if not name.is_vague { return none }
  last = try final_brackets(text).last()
  bracketed = cut_remark(text[last.start + 1..last.end]).0
  if is_note(bracketed) { return none }
  inside = try Phrase.of(bracketed)
  is_cause = inside.is_vague and Phrase.of_side(text[..last.end])?.is_vague == true
  if is_cause and inside != name { inside.words } else { none }
}

// A note is no group, even with a doubt in it, or "Teal (male)" would cover "Mallard (cf. male)".
fn is_note(text: Str) -> Bool {
  if is_place(text) { return true }
  words = words_of(text.replace("/", " "))
  [.., last] = words.filter(word => not doubts.has(word)) else return false
  states.has(last.trim_suffix("s"))
}
