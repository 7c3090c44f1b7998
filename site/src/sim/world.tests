import ../rules/amount { supply }
import ../rules/column { Column }
import ./sun { steps_per_year }

const deepest = 50

pub fn run_until(edit world: World, date: F64) {
  steps = (date - world.sun.date).floor_mod(1.0) * F64(steps_per_year)
  for _ in 0..steps.to_int_clamped() { world.step() }
}

fn top(world: World) -> Cell { world.lake.columns[deepest].cells[0] }

fn bottom(world: World) -> Cell {
  world.lake.columns[deepest].cells.last() else panic("the lake is dry")
}

fn expect_summer_layers(world: World) {
  expect top(world).celsius() > 20.0 and bottom(world).celsius() < 7.0
  expect top(world).oxygen_per_liter() > 8.0 and bottom(world).oxygen_per_liter() < 1.0
  expect top(world).algae > 1000 and bottom(world).algae < 100
}

fn expect_fall_overturn(world: World) {
  expect world.lake.columns.all(column => column.depth() < 10 or not column.is_frozen())
  expect (top(world).celsius() - bottom(world).celsius()).abs() < 2.5
  expect bottom(world).oxygen_per_liter() > 8.0
}

fn expect_winter_ice(world: World) {
  expect world.lake.columns.all(column => column.is_frozen() == (column.depth() > 0))
  cells = world.lake.columns[deepest].cells
  expect cells[0].heat == 0 and (bottom(world).celsius() - 4.0).abs() < 0.6
  expect [1, 3, 6, 10].all(row => cells[row - 1].heat < cells[row].heat)
}

test "left alone, the lake layers, overturns and freezes, year after year" {
  set_time_limit(3m)

  var world = World()
  for _ in 0..2 {
    run_until(edit world, 0.6)
    expect_summer_layers(world)
    run_until(edit world, 0.88)
    expect_fall_overturn(world)
    run_until(edit world, 0.1)
    expect_winter_ice(world)
    run_until(edit world, 0.35)
    expect not world.lake.columns.any(column => column.is_frozen())
  }

  tally = world.lake.tally()
  expect tally.water + tally.algae + tally.mud == supply
}

fn warm_rows(column: Column) -> Int { column.cells.count(cell => cell.celsius() > 14.0) }

test "a summer gale piles the warm layer downwind, and leaves the depths cold" {
  var world = World()
  for _ in 0..150 {
    for x in [20.0, 48.0, 76.0] { world.wind.blow(x, 2.0) }
    world.step()
  }

  expect warm_rows(world.lake.columns[72]) >= warm_rows(world.lake.columns[28]) + 3
  expect bottom(world).celsius() < 7.0
}

test "holding the sun stops the date" {
  var world = World()
  for _ in 0..10 { world.step(is_sun_held: true) }
  expect world.sun.date == opening_date
}
