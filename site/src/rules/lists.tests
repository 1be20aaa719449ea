import ./helpers { Typed }

expect pieces_of(" Wren,Jay; Coot\tTeal\r\n\r\nRook,") == ["Wren", "Jay", "Coot", "Teal", "Rook"]

test "only pieces whose bracket is closed are put together again" {
  expect records_in(["Wren", "Gull sp. (adult", "winter)", "Jay"])
    == ["Wren", "Gull sp. (adult, winter)", "Jay"]
  expect records_in(["Gull sp. (adult", "Wren", "Pipistrelle (45 kHz", "faint)"])
    == ["Gull sp. (adult", "Wren", "Pipistrelle (45 kHz, faint)"]
}

test "a list that's cut at its commas gives the records that she meant" (entries: List<Typed>) {
  set_time_limit(120s)
  meant = entries.map(entry => Text(entry.written))
  pieces = meant.flat_map(record => record.split_text(", ").map(piece => Text(piece)))
  expect rejoin(pieces) == meant

  // When she types the list, the pieces come one at a time.
  var typed = List<Text>()
  for piece in pieces { typed = rejoin(typed + [piece]) }
  expect typed == meant
}
