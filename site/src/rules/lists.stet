// Finds the records in a list that's typed or pasted. A separator ends one, unless it's in
// brackets.
import ./names { open_brackets }
import ./visit

const separators = ascii_set(",;\t\r\n")

// Cuts a list at every separator, even in "Gull sp. (adult, winter)".
pub fn pieces_of(list: Str) -> List<Text> {
  list.split_in(separators).list().map(piece => names.tidy(piece)).filter(it => not it.is_empty())
}

pub fn has_separator(text: Str) -> Bool { text.bytes.any(byte => separators.has(byte)) }

// Repeats are left out, but not after a bracket that's still open, since they may be part of it.
pub fn records_in(pieces: [Text]) -> List<Text> {
  records = rejoin(pieces)
  open = last_unclosed(records) else records.size
  visit.distinct_names(records[..open]) + Set.of(records[open..]).keys()
}

pub fn last_unclosed(records: [Text]) -> Int? {
  records.find_last_where(record => open_brackets(record) > 0)
}

// Puts pieces together again once their bracket is closed, so one that's left open takes in none of
// the later names.
fn rejoin(pieces: [Text]) -> List<Text> {
  var records = pieces.list(), first = 0
  while first < records.size {
    if pieces_to_close(records[first..]) is some(count) {
      records[first] = records[first..first + count].join(", ")
      records.remove_range(first + 1, first + count)
    } else {
      first += 1
    }
  }

  records
}

// How many pieces it takes to close a bracket that the first one leaves open.
fn pieces_to_close(pieces: [Text]) -> Int? {
  var depth = open_brackets(pieces[0])
  if depth <= 0 { return none }
  for i in 1..pieces.size {
    for byte in pieces[i].bytes {
      depth += open_brackets([byte])
      if depth == 0 { return i + 1 }
    }
  }

  none
}
