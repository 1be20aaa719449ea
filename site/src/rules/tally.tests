import ./groups
import ./helpers { reading }

// Each visit is an hour long, and its names are separated by commas.
fn tally_of(visits: [Str]) -> Tally {
  found =
    visits.map(line => line.split(',').list().filter(part => not part.is_blank()).map(reading))
  taxa = groups.classify(found.flatten(), [])
  var tally = Tally()
  for readings in found {
    tally.add_visit(60, Set.of(readings.map(one => taxa[one.name])))
  }

  tally
}

test "a vague identification counts until a member of its group is listed" {
  expect tally_of(["Gull sp."]).counts().seen == 1
  expect tally_of(["Gull sp.", "Herring gull"]).counts().seen == 1
  expect tally_of(["Herring gull", "Gull sp."]).counts().seen == 1
  expect tally_of(["Herring gull, Gull sp., Common gull"]).counts().seen == 2
  expect tally_of(["Wren", "Gull sp."]).counts().seen == 2
}

test "a narrower vague identification covers a wider one" {
  expect tally_of(["Gull sp.", "Large gull sp."]).species().map(it => it.name.key) == ["largegull"]
}

test "a covered record isn't a second sighting of the member" {
  counts = tally_of(["Herring gull", "Gull sp.", "Gull sp."]).counts()
  expect counts == Counts { visits: 3, seen: 1, once: 1, twice: 0 }
}

test "a name that's written twice on one visit was seen on one visit" {
  counts = tally_of(["Wren, wren, Robin, Jay", "Robin, Jay", "Jay"]).counts()
  expect counts == Counts { visits: 3, seen: 3, once: 1, twice: 1 }
}

test "a visit that found nothing is still effort" {
  tally = tally_of(["Wren", "", ""])
  expect (tally.visits, tally.minutes, tally.counts().seen) == (3, 180, 1)
}
