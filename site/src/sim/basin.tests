import ../rules/amount { degree }
import ../rules/cell { Cell }
import ./sample_lakes { freeze }

fn lake_in(basin: Basin) -> Lake { Lake(basin.cell_depths(), [Cell {}; max_depth]) }

fn carve_for_a_while(edit basin: Basin, edit lake: Lake, x: F64, y: F64) {
  for _ in 0..80 {
    basin.carve(x, y)
    basin.step(edit lake)
  }
}

test "carving digs or fills to the pointer, and leaves the far bed alone" {
  var basin = Basin(:pond), lake = lake_in(basin)
  far_depth = lake.columns[70].depth()
  carve_for_a_while(edit basin, edit lake, 30.5, 25.0)
  expect lake.columns[30].depth() == 25 and lake.columns[70].depth() == far_depth

  carve_for_a_while(edit basin, edit lake, 30.5, -3.0)
  expect lake.columns[30].depth() == 0
}

test "no carving breaks through the banks or the bedrock" (x: i8, y: i8) {
  var basin = Basin(:pond), lake = lake_in(basin)
  carve_for_a_while(edit basin, edit lake, F64(x), F64(y))
  expect lake.columns[0].depth() == 0 and lake.columns[width - 1].depth() == 0
  expect lake.columns.all(column => column.depth() <= max_depth)
}

test "the lake follows the basin into a new shape" {
  var basin = Basin(:deep), lake = lake_in(basin)
  basin.reshape(:twin)
  for _ in 0..80 { basin.step(edit lake) }
  expect lake.columns.map(column => column.depth()) == Basin(:twin).cell_depths()
}

test "water that's dug more than 10 m down starts at 6 °C, unless what's above it is colder" {
  (lowest, dug) = each((22, [22, 6, 6]), (3, [3, 3, 3]))
  var basin = Basin(:pond)
  var lake = Lake(basin.cell_depths(), [Cell { heat: lowest * degree, oxygen: 7 }; max_depth])
  expect lake.columns[52].depth() == 9
  carve_for_a_while(edit basin, edit lake, 52.5, 12.0)
  expect lake.columns[52].cells[9..]
    == dug.map(celsius => Cell { heat: celsius * degree, oxygen: 7 })
}

test "new water is frozen even if the last of the old is filled in at the same moment" {
  puddle: List<Size> = List.filled_by(width, x => if x == 4 { 1 } else { 0 })
  var lake = Lake(puddle, [Cell {}])
  freeze(edit lake, -10.0)
  var basin = Basin { depths: [0.0; width], goals: outline(:pond) }
  basin.step(edit lake)
  expect lake.columns[4].depth() == 0 and lake.columns[50].depth() == 1
  expect lake.columns.all(column => column.is_frozen() == (column.depth() > 0))
}

test "new water starts open if any of the lake is open" {
  var basin = Basin(:pond), lake = lake_in(basin)
  freeze(edit lake, -10.0)
  lake.dig(90, 0)
  expect lake.columns[50].is_frozen() and lake.columns[5].depth() == 0
  for _ in 0..10 { basin.carve(5.5, 8.0) }
  basin.step(edit lake)
  expect lake.columns[5].cells == [Cell { heat: 6 * degree }] and not lake.columns[5].is_frozen()
}
