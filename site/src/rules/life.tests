fn fed_column(depth: Size) -> Column {
  Column { cells: List.filled(depth, Cell { heat: 15 * degree, oxygen: 900_000, dissolved: 9000 }) }
}

fn after(steps: Int, take column: Column, sunlight: F64) -> Column {
  for _ in 0..steps { live_and_die(edit column, sunlight) }
  column
}

test "algae bloom in the sunlit water and give off oxygen, but not in the dark below" {
  cells = after(300, fed_column(30), 1.0).cells
  expect cells[0].algae > 4000 and cells[0].oxygen > 1_000_000
  expect cells[29].algae < 50
}

test "the sun warms the top more than the bottom" {
  cells = after(100, fed_column(30), 1.0).cells
  expect cells[0].celsius() > 16.0 and cells[29].celsius() < 15.1
}

test "nothing blooms under ice" {
  expect after(300, Column { ..fed_column(5), ice: 1 }, 1.0).cells.all(cell => cell.algae == 0)
}

test "a bloom dies, sinks to the mud and uses up oxygen on its way" {
  var column = fed_column(6)
  column.cells[0].algae = 20_000
  later = after(1800, column, 0.0)
  expect later.cells[0].algae < 1000 and later.mud > 10_000
  expect later.cells[5].oxygen < 850_000
}

test "mud gives up more nutrients to water that has no oxygen" {
  fresh = Column { ..fed_column(1), mud: 400_000 }
  var starved = fresh
  starved.cells[0].oxygen = 0
  expect after(20, starved, 0.0).mud < after(20, fresh, 0.0).mud < 400_000
}

test "life neither makes nor loses nutrients" (cells: List<Cell>, mud: Amount, sunlight: u8) {
  column = Column { cells, mud }
  later = after(3, column, F64(sunlight) / 255.0)
  expect later.cells.sum(cell => cell.nutrients()) + later.mud
    == cells.sum(cell => cell.nutrients()) + mud
}
