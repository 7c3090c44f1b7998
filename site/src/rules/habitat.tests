fn water(celsius: Int, oxygen: Int) -> Cell {
  Cell { heat: celsius * degree, oxygen: oxygen * milligram }
}

expect suits_trout(water(18, 5)) and suits_trout(water(0, 14))
expect not suits_trout(water(19, 9)) and not suits_trout(water(6, 4))

test "each limit is exact, to the smallest unit" {
  edge = Cell { heat: 1_800_000, oxygen: 500_000 }
  expect (edge.celsius(), edge.oxygen_per_liter()) == (18.0, 5.0)
  expect verdict(edge) == :good
  expect verdict(Cell { ..edge, heat: 1_800_001 }) == :too_warm
  expect verdict(Cell { ..edge, oxygen: 499_999 }) == :too_stale
  expect verdict(Cell { heat: 1_800_001, oxygen: 499_999 }) == :too_warm
}

test "two degrees to spare are worth as much as a milligram" {
  expect margin(water(16, 9)) == milligram and margin(water(4, 6)) == milligram
  expect margin(water(22, 4)) == -2 * milligram
}
