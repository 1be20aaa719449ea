// Finds the records in a list that's typed or pasted, and puts them among those that a visit has. A
// separator ends a record, unless it's in brackets.
import ./names
import ./names/brackets { open_brackets }
import ./visit { is_kept }
import ./plain_text

const separators = ascii_set(",;\t\r\n")

pub fn records_in(list: Str) -> List<Text> { rejoin(pieces_of(list)) }

// Whether she has just typed the end of a record.
pub fn is_ended(typed: Str) -> Bool {
  typed.trim_end().bytes.last() is some(last) and separators.has(last) and left_open(typed) == 0
}

// Whether pasting this finishes what's in the field, which is then `whole`. Part of a name doesn't.
pub fn is_finished_by(pasted: Str, whole: Str) -> Bool {
  pasted.bytes.any(byte => separators.has(byte) and (byte.is_space() or left_open(whole) == 0))
}

// What's in the field, and the record that it's a correction of. That stays on the visit meanwhile.
pub data Typing { text: Text = "", corrected: Text? = none }

// A saved record may have a comma in it, and is only cut there if she changes it.
pub fn Typing.entered_among(self, found: [Text]) -> List<Text> {
  if @text == @corrected {
    found.list()
  } else {
    with_entered(found, @corrected, records_in(@text))
  }
}

// The visit's records once she has entered some more. They go in place of the one that she was
// correcting, or else at the end. Repeats are left out, and so is any that names nothing.
pub fn with_entered(found: [Text], corrected: Text?, entered: [Text]) -> List<Text> {
  // No other record is lost or changed, and none is there that she didn't enter.
  claim every record in found { record == corrected or result.has(record) }
  claim every record in result {
    (found.has(record) and record != corrected)
      or entered.any(text => plain_text.tidy(text) == record)
  }

  claim every text in entered { is_kept(text, result) }

  others = found.filter(record => record != corrected)
  taken = Set.of(others.map(record => names.record_key(record)))
  added = visit.distinct_names(entered).filter(record => not taken.has(names.record_key(record)))
  position = found.find_where(record => record == corrected) else others.size
  others[..position].list() + added + others[position..]
}

// Cuts a list at every separator, even in "Gull sp. (adult, winter)".
fn pieces_of(list: Str) -> List<Text> {
  list.split_in(separators)
    .list()
    .map(piece => plain_text.tidy(piece))
    .filter(it => not it.is_empty())
}

// Puts pieces together again once their bracket is closed, so one that's left open takes in none of
// the later names.
fn rejoin(pieces: [Text]) -> List<Text> {
  var records = pieces.list(), first = 0
  while first < records.size {
    if pieces_to_close(records[first..]) is some(count) {
      records[first] = records[first..first + count].join(", ")
      records.remove_range(first + 1, first + count)
    } else {
      first += 1
    }
  }

  records
}

// How many pieces it takes to close a bracket that the first one leaves open.
fn pieces_to_close(pieces: [Text]) -> Int? {
  var depth = left_open(pieces[0])
  if depth == 0 { return none }
  for i in 1..pieces.size {
    for byte in pieces[i].bytes {
      depth += open_brackets([byte])
      if depth == 0 { return i + 1 }
    }
  }

  none
}

// A bracket that closes nothing, as in "1) Wren", makes no difference.
fn left_open(text: Str) -> Int {
  var depth = 0
  for byte in text.bytes { depth = max(0, depth + open_brackets([byte])) }
  depth
}
