import ./helpers { day }

test "seasons change on the first of March, June, September and December" {
  dates = ["2026-02-28", "2026-03-01", "2026-05-31", "2026-06-01", "2026-11-30", "2026-12-01"]
  north = dates.map(date => Season.of(day(date), :northern))
  south = dates.map(date => Season.of(day(date), :southern))
  expect north == [:winter, :spring, :spring, :summer, :autumn, :winter]
  expect south == [:summer, :autumn, :autumn, :winter, :spring, :summer]
}

expect Season.all.map(season => season.wait_from(:autumn)) == [2, 3, 0, 1]
expect Season.all.map(season => season.first_month(:southern)) == [9, 12, 3, 6]
