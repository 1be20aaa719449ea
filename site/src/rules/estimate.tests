fn estimate(visits: Int, seen: Int, once: Int, twice: Int) -> Estimate {
  Estimate.from(Counts { visits, seen, once, twice }) else panic("there should be an estimate")
}

// These figures were worked out separately, from the formulas as EstimateS gives them.
test "a worked example" {
  found = estimate(10, 40, 12, 5)  // 9/10 × 12 × 11 / 12 is 9.9.
  expect (found.total, found.undiscovered(), found.percent()) == (50, 10, 80)
  expect found.range == Interval { low: 42, high: 79 }
  expect found.gain_from(0) == 0.0
  expect found.gain_from(1).is_near(1.071, 0.001) and found.gain_from(10).is_near(6.780, 0.001)
}

test "an estimate needs no species to have been seen twice" {
  found = estimate(4, 10, 6, 0)  // 3/4 × 6 × 5 / 2 is 11.25.
  expect found.total == 22 and found.range == Interval { low: 12, high: 64 }
}

test "with no rare species, the estimate is the number seen, and has no range" (once: u8) {
  found = estimate(6, 9, once % 2, 3)
  expect (found.total, found.percent()) == (9, 100) and found.range is none
  expect found.gain_from(3) == 0.0
}

test "there's no estimate from one visit, or from visits that found nothing" {
  expect Estimate.from(Counts { visits: 1, seen: 8, once: 8, twice: 0 }) is none
  expect Estimate.from(Counts { visits: 7, seen: 0, once: 0, twice: 0 }) is none
}

test "the visits still needed are counted up to twice the effort so far" {
  found = estimate(10, 40, 12, 5)
  expect found.visits_to_reach(80) == 0
  expect found.visits_to_reach(90) == 7  // Six more would add 4.9 species, and five are wanted.
  expect found.visits_to_reach(95) is none
}

test "a forecast climbs, and never passes the estimate" (
  visits: u8,
  once: u8,
  twice: u8,
  more: u8,
) {
  found = estimate(2 + Int(visits), 1 + Int(once) + twice, once, twice)
  expect 0.0 <= found.gain_from(more) <= found.gain_from(Int(more) + 1) <= F64(found.undiscovered())
}

test "a range is Chao's interval, rounded outward and no more" (visits: u8, once: u8, twice: u8) {
  found = estimate(2 + Int(visits), 2 + Int(once) + twice, 2 + Int(once), twice)
  (fewest, most) = range_of_missed(found.counts)
  range = found.range else panic("two species were seen once")
  expect F64(range.low - found.counts.seen) == fewest.floor()
  expect F64(range.high - found.counts.seen) == most.ceil()
}

test "a limit brings down each figure that's above it, but never below the number seen" {
  // With no limit, ten are seen of an estimated 22, and the range is 12 to 64.
  (limit, total, range, lowered): (SpeciesLimit, Int, Interval?, Lowered) = each(
    (64, 22, Interval { low: 12, high: 64 }, :nothing),
    (63, 22, Interval { low: 12, high: 63 }, :range),
    (22, 22, Interval { low: 12, high: 22 }, :range),
    (13, 13, Interval { low: 12, high: 13 }, :total_and_range),
    (12, 12, none, :total_and_range),
    (11, 11, none, :total_and_range),
    (10, 10, none, :total_and_range),
    (1, 10, none, :total_and_range),
  )
  found = Estimate.within(estimate(4, 10, 6, 0).counts, limit) else panic("it has an estimate")
  expect (found.total, found.range, found.lowered) == (total, range, lowered)
}

test "a forecast never passes a limit" (visits: u8, once: u8, twice: u8, room: u8, more: u8) {
  counts = estimate(2 + Int(visits), 1 + Int(once) + twice, once, twice).counts
  found = Estimate.within(counts, SpeciesLimit(counts.seen + room)) else panic("it has an estimate")
  expect 0.0 <= found.gain_from(more) <= found.gain_from(Int(more) + 1) <= F64(room)
}
