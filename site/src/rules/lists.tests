import ./helpers { Typed }

expect pieces_of(" Wren,Jay; Coot\tTeal\r\n\r\nRook,") == ["Wren", "Jay", "Coot", "Teal", "Rook"]

test "only pieces whose bracket is closed are put together again" {
  expect records_in("Wren, Gull sp. (adult; winter), Jay")
    == ["Wren", "Gull sp. (adult, winter)", "Jay"]
  expect records_in("Gull sp. (adult, Wren, Pipistrelle (45 kHz, faint)")
    == ["Gull sp. (adult", "Wren", "Pipistrelle (45 kHz, faint)"]
}

test "a list that's cut at its commas gives the records that she meant" (entries: List<Typed>) {
  set_time_limit(120s)
  meant = entries.map(entry => Text(entry.written))
  expect records_in(meant.join(", ")) == meant

  // When she types the list, it comes a letter at a time.
  var entered = List<Text>(), typed = ""
  for letter in meant.join(", ").chars {
    typed.push_char(letter)
    if is_ended(typed) { entered += records_in(replace(edit typed, "")) }
  }

  expect entered + records_in(typed) == meant
}

test "a correction takes its record's place, and never another's" {
  found: List<Text> = ["Jay", "Coot", "Wren"]
  expect with_entered(found, "Jay", ["Rook", "nil", "Teal"]) == ["Rook", "Teal", "Coot", "Wren"]
  expect with_entered(found, "Jay", ["wren"]) == ["Coot", "Wren"]
  expect with_entered(found, none, ["wren", " Rook"]) == found + ["Rook"]
}
