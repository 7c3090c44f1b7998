import ./column { column_at }

fn after(steps: Int, take column: Column, weather: Weather) -> Column {
  for _ in 0..steps { meet_air(edit column, weather) }
  column
}

test "open water takes on the air's warmth and its oxygen" {
  top = after(600, column_at([4.0, 4.0]), Weather { air: 20.0 }).cells[0]
  expect (top.celsius() - 20.0).abs() < 0.01

  // Tables give 9.1 mg/L for fresh water at 20 °C.
  expect (top.oxygen_per_liter() - 9.1).abs() < 0.1
}

test "water cools to freezing before any ice forms" {
  frost = Weather { air: -10.0 }
  expect not after(2, column_at([4.0]), frost).is_frozen()
  frozen = after(20, column_at([4.0]), frost)
  expect frozen.is_frozen() and frozen.cells[0].heat == 0
}

test "ice thickens ever more slowly, and thaws in spring" {
  frost = Weather { air: -10.0 }
  early = after(200, column_at([0.0]), frost)
  late = after(200, early, frost)
  expect early.ice < late.ice < 2 * early.ice
  expect not after(600, late, Weather { air: 8.0, sunlight: 0.5 }).is_frozen()
}

test "even a gale brings no oxygen through ice" {
  sealed = Column { ..column_at([0.0, 4.0]), ice: thick_ice }
  gale = Weather { air: -5.0, sunlight: 1.0, wind: 1.0 }
  expect after(100, sealed, gale).cells.all(cell => cell.oxygen == 0)
}

test "dry land doesn't freeze over" {
  expect not after(10, column_at([]), Weather { air: -20.0 }).is_frozen()
}
