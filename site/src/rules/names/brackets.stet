// Finds the brackets in some text, whatever their shape.

const openers = ascii_set("([\{")
pub const closers = ascii_set(")]}")

pub fn open_brackets(text: [u8]) -> Int {
  text.count(byte => openers.has(byte)) - text.count(byte => closers.has(byte))
}

// Where a pair of brackets opens and closes. One that was left unclosed ends where its text does.
pub data Brackets { start: Int, end: Int }

// Each of the outermost pairs at the end of the text.
pub fn final_brackets(text: Str) -> List<Brackets> {
  var pairs = List<Brackets>(), depth = 0
  for position, byte in text.bytes {
    if openers.has(byte) {
      if depth == 0 { pairs.push(Brackets { start: position, end: text.size }) }
      depth += 1
    } else if closers.has(byte) {
      if depth == 1 { pairs[pairs.size - 1].end = position }
      if depth > 0 { depth -= 1 }
    } else if depth == 0 and byte is not ' ' | '.' | '?' {
      pairs.clear()
    }
  }

  pairs
}

// A slash that's inside brackets cuts nothing.
pub fn cut_at_slashes(text: Str) -> List<Text> {
  var sides = List<Text>(), start = 0, depth = 0
  for position, byte in text.bytes {
    depth = max(0, depth + open_brackets([byte]))
    if byte == '/' and depth == 0 {
      sides.push(text[start..position])
      start = position + 1
    }
  }

  sides.push(text[start..])
  sides
}
