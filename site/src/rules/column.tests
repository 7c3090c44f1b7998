import ./cell { water_at }

pub fn column_at(celsius: [F64]) -> Column { Column { cells: celsius.map(water_at) } }

fn settled(take column: Column) -> Column {
  for step in 0..400 { column.overturn(step % 2) }
  column
}

test "summer's layers and winter's both stay as they are" {
  column = column_at(each([24.0, 23.0, 12.0, 6.0, 6.0], [0.0, 1.5, 3.0, 4.0, 4.0]))
  expect settled(column) == column
}

test "chilled water sinks, and takes its oxygen to the bottom" {
  var column = column_at([5.0, 9.0, 9.0, 9.0])
  column.cells[0].oxygen = 4000
  after = settled(column)
  expect after.cells.all(cell => (cell.celsius() - 8.0).abs() < 0.001 and cell.oxygen > 990)
}

test "chilled water stops at a layer that's heavier still" {
  after = settled(column_at([14.0, 20.0, 6.0, 5.0]))
  expect after == column_at([17.0, 17.0, 6.0, 5.0])
}

test "below 4 °C it's the warmer water that sinks" {
  expect settled(column_at([3.0, 1.0, 4.0])) == column_at([2.0, 2.0, 4.0])
}

test "dry land and a puddle have nothing to overturn" {
  expect settled(column_at([])) == column_at([])
  expect settled(column_at([9.0])) == column_at([9.0])
}
