import ../rules/cell { Cell }

fn lake_in(basin: Basin) -> Lake { Lake(basin.cell_depths(), [Cell {}; max_depth]) }

fn carve_for_a_while(edit basin: Basin, edit lake: Lake, x: F64, y: F64) {
  for _ in 0..80 {
    basin.carve(x, y)
    basin.step(edit lake)
  }
}

test "carving digs or fills to the pointer, and leaves the far bed alone" {
  var basin = Basin(:pond), lake = lake_in(basin)
  far_depth = lake.columns[70].depth()
  carve_for_a_while(edit basin, edit lake, 30.5, 25.0)
  expect lake.columns[30].depth() == 25 and lake.columns[70].depth() == far_depth

  carve_for_a_while(edit basin, edit lake, 30.5, -3.0)
  expect lake.columns[30].depth() == 0
}

test "no carving breaks through the banks or the bedrock" (x: i8, y: i8) {
  var basin = Basin(:pond), lake = lake_in(basin)
  carve_for_a_while(edit basin, edit lake, F64(x), F64(y))
  expect lake.columns[0].depth() == 0 and lake.columns[width - 1].depth() == 0
  expect lake.columns.all(column => column.depth() <= max_depth)
}

test "the lake follows the basin into a new shape" {
  var basin = Basin(:deep), lake = lake_in(basin)
  basin.reshape(:twin)
  for _ in 0..80 { basin.step(edit lake) }
  expect lake.columns.map(column => column.depth()) == Basin(:twin).cell_depths()
}
