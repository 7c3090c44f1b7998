import ../rules/column { Column }
import ./sample_lakes { deep_lake_of, dig_both_banks, fill_in, hold_sun_at, is_all_ice, midwinter }
import ./sun { steps_per_year }

const deepest = 50

fn run_until(edit world: World, date: F64) {
  steps = (date - world.sun.date).floor_mod(1.0) * F64(steps_per_year)
  for _ in 0..steps.to_int_clamped() { world.step() }
}

fn top(world: World) -> Cell { world.lake.columns[deepest].cells[0] }

fn bottom(world: World) -> Cell {
  world.lake.columns[deepest].cells.last() else panic("the lake is dry")
}

fn expect_summer_layers(world: World) {
  expect top(world).celsius() > 20.0 and bottom(world).celsius() < 7.0
  expect top(world).oxygen_per_liter() > 8.0 and bottom(world).oxygen_per_liter() < 1.0
  expect top(world).algae > 1000 and bottom(world).algae < 100
}

fn expect_fall_overturn(world: World) {
  expect world.lake.columns.all(column => column.depth() < 10 or not column.is_frozen())
  expect (top(world).celsius() - bottom(world).celsius()).abs() < 2.5
  expect bottom(world).oxygen_per_liter() > 8.0
}

fn expect_winter_ice(world: World) {
  expect world.lake.columns.all(column => column.is_frozen() == (column.depth() > 0))
  cells = world.lake.columns[deepest].cells
  expect cells[0].heat == 0 and (bottom(world).celsius() - 4.0).abs() < 0.6
  expect [1, 3, 6, 10].all(row => cells[row - 1].heat < cells[row].heat)
}

test "left alone, the lake layers, overturns and freezes, year after year" {
  set_time_limit(10m)

  var world = World()
  for _ in 0..2 {
    run_until(edit world, 0.6)
    expect_summer_layers(world)
    run_until(edit world, 0.88)
    expect_fall_overturn(world)
    run_until(edit world, 0.1)
    expect_winter_ice(world)
    run_until(edit world, 0.35)
    expect not world.lake.columns.any(column => column.is_frozen())
  }

  tally = world.lake.tally()
  expect tally.water + tally.algae + tally.mud == 60_000_000 and tally.land == 60_000_000
}

// The figures are from before there was any land, and only new rules for the water should move
// them.
test "with no runoff or dredging, a year leaves the water just as it always has" {
  set_time_limit(10m)

  var world = World()
  for _ in 0..steps_per_year { world.step() }
  cells = world.lake.columns.flat_map(column => column.cells)
  expect world.lake.tally()
    == lake.Tally { water: 11_503_586, algae: 5_637_673, mud: 42_858_741, land: 60_000_000 }
  expect cells.sum(cell => cell.heat) == 2_106_917_312
  expect cells.sum(cell => cell.oxygen) == 1_433_690_056
}

fn warm_rows(column: Column) -> Int { column.cells.count(cell => cell.celsius() > 14.0) }

test "a summer gale piles the warm layer downwind, and leaves the depths cold" {
  var world = World()
  for _ in 0..150 {
    for x in [20.0, 48.0, 76.0] { world.wind.blow(x, 2.0) }
    world.step()
  }

  expect warm_rows(world.lake.columns[72]) >= warm_rows(world.lake.columns[28]) + 3
  expect bottom(world).celsius() < 7.0
}

test "holding the sun stops the date" {
  var world = World()
  for _ in 0..10 { world.step(is_sun_held: true) }
  expect world.sun.date == opening_date
}

fn oxygen(column: Column) -> Int { column.cells.sum(cell => cell.oxygen) }

test "digging the dry banks of a frozen lake lets no air in" {
  set_time_limit(10m)

  var world = midwinter()
  expect world.lake.columns[4].depth() == 0 and world.lake.columns[91].depth() == 0
  dig_both_banks(edit world)
  for _ in 0..300 {
    before = world.lake.columns.sum(oxygen)
    world.step(is_sun_held: true)
    expect is_all_ice(world) and world.lake.columns.sum(oxygen) <= before
  }

  expect world.lake.columns[4].depth() == 10 and world.lake.columns[91].depth() == 10

  // Digging under the ice and filling in the shore open nothing.
  for _ in 0..30 {
    world.basin.carve(70.0, 38.0)
    world.basin.carve(8.0, -3.0)
  }

  for _ in 0..60 {
    before = world.lake.columns.sum(oxygen)
    world.step(is_sun_held: true)
    expect world.lake.columns.sum(oxygen) <= before
  }

  expect world.lake.columns[70].depth() == 38 and world.lake.columns[8].depth() == 0
}

test "a bank that's dug during a pause has ice at once, which thaws with the rest" {
  set_time_limit(10m)

  var world = midwinter()
  before = world.lake.columns.sum(oxygen)
  dig_both_banks(edit world)
  for _ in 0..60 {
    world.basin.step(edit world.lake)
    expect is_all_ice(world) and world.lake.columns.sum(oxygen) <= before
  }

  for x in [4, 91] {
    expect world.lake.columns[x].depth() == 10 and oxygen(world.lake.columns[x]) == 0
  }

  hold_sun_at(edit world, 1.0, 600)
  expect not world.lake.columns.any(column => column.is_frozen())
}

test "a frozen puddle that's made into any basin stays sealed" {
  set_time_limit(10m)

  var world = midwinter()
  for x in 0..67 { world.basin.carve(F64(x), -60.0) }
  hold_sun_at(edit world, 0.0, 60)
  expect 0 < world.lake.columns.count(column => column.depth() > 0) < 10

  world.basin.reshape(each(Shape.deep, Shape.twin, Shape.pond))
  for _ in 0..300 {
    before = world.lake.columns.sum(oxygen)
    world.step(is_sun_held: true)
    expect is_all_ice(world) and world.lake.columns.sum(oxygen) <= before
  }

  expect world.lake.columns.count(column => column.depth() > 0) > 70
}

test "a new lake that's dug in midwinter starts open, and freezes by itself" {
  set_time_limit(10m)

  var world = midwinter()
  fill_in(edit world)
  hold_sun_at(edit world, 0.0, 60)
  expect world.lake.columns.all(column => column.depth() == 0)

  world.basin.reshape(:pond)
  world.step(is_sun_held: true)
  expect world.lake.columns[deepest].depth() == 1 and top(world).oxygen > 0
  expect not world.lake.columns.any(column => column.is_frozen())

  hold_sun_at(edit world, 0.0, 300)
  expect is_all_ice(world)
}

// Runs the whole model in the dark and a dead calm, on a lake whose top ten rows have all the
// oxygen. It returns the most that reaches the rows from 20 down.
fn oxygen_that_sinks(upper: Int, lower: Int) -> Int {
  var lake = deep_lake_of(y => if y < 10 {
    Cell { heat: upper * degree, oxygen: 10 * milligram }
  } else {
    Cell { heat: lower * degree }
  })

  var currents = Currents()
  calm = [0.0; basin.width]
  for _ in 0..500 {
    currents.step(lake, calm)
    lake.step(transport.trades(lake, currents, calm), [Weather { air: F64(upper) }; basin.width])
  }

  lake.columns[deepest].cells[20..].map(cell => cell.oxygen).max() else 0
}

test "still water takes oxygen down only if its top is the heavier" {
  set_time_limit(10m)

  expect oxygen_that_sinks(20, 6) < milligram / 1000 and oxygen_that_sinks(1, 4) < milligram / 1000
  expect oxygen_that_sinks(6, 20) > milligram and oxygen_that_sinks(4, 1) > milligram
}

type Play = carve(x: i8, y: i8) | blow(x: i8, distance: i8) | move_sun(u8) | reshape(Shape)

test "whatever a person does, the water stays plausible and the nutrients add up" (
  plays: [Play; 4],
) {
  set_time_limit(10m)

  var world = World()
  for play in plays {
    match play {
      :carve(x, y) => world.basin.carve(F64(x), F64(y))
      :blow(x, distance) => world.wind.blow(F64(x), F64(distance))
      :move_sun(height) => world.sun.move_to(F64(height) / 255.0)
      :reshape(shape) => world.basin.reshape(shape)
    }

    for _ in 0..25 { world.step() }
  }

  cells = world.lake.columns.flat_map(column => column.cells)
  expect cells.all(cell => cell.celsius() < 30.0 and cell.oxygen_per_liter() < 20.0)
  expect cells.sum(cell => cell.nutrients()) + world.lake.columns.sum(column => column.mud)
    == 60_000_000
  expect world.lake.land == 60_000_000
}
