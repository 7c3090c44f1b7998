import ./amount { degree }

const water = Cell { heat: 4 * degree, oxygen: 900_000, dissolved: 3000, algae: 500, debris: 20 }

fn pond() -> Lake { Lake([0, 2, 3, 1], [water; 3]) }

fn run(edit lake: Lake, steps: Int, weather: Weather, trades: Trades = Trades {}) {
  all_trades = lake.columns.map(column => List.filled(column.depth(), trades))
  for _ in 0..steps {
    lake.step(all_trades, List.filled(lake.columns.size, weather))
  }
}

fn oxygen(lake: Lake) -> Int {
  lake.columns.sum(column => column.cells.sum(cell => cell.oxygen))
}

// All that isn't on the land.
fn total(lake: Lake) -> Int {
  tally = lake.tally()
  tally.water + tally.algae + tally.mud
}

test "a new lake has the rest of its nutrients in the mud, in proportion to its depth" {
  lake = pond()
  expect lake.tally() == Tally { water: 18_000, algae: 3120, mud: 59_978_880, land: 60_000_000 }
  expect lake.columns.map(column => column.mud / 1000) == [0, 19_992, 29_989, 9996]
}

test "trades go down and to the right, and never into the ground" {
  var columns = [0, 2, 3, 1].map(depth => Column { cells: List.filled(depth, Cell { algae: 100 }) })
  trades = Trades { down: Trade { algae: 1 }, right: Trade { algae: 10 } }
  carry(edit columns, columns.map(column => List.filled(column.depth(), trades)))
  expect columns.map(column => column.cells.map(cell => cell.algae))
    == [[], [89, 91], [99, 110, 101], [110]]
}

test "no trades and no weather can change the total" (trades: Trades, air: i8, wind: i8) {
  var lake = pond()
  run(edit lake, 5, Weather { air: F64(air), sunlight: 1.0, wind: F64(wind) / 100.0 }, trades)
  expect total(lake) == 60_000_000 and lake.land == 60_000_000
}

test "oxygen runs down under the ice, and comes back after the thaw" {
  var lake = pond()
  run(edit lake, 200, Weather { air: -15.0 })
  expect lake.columns[1..].all(column => column.is_frozen())

  // The mud has already used what's beside it, so a current has to bring it more.
  sealed = oxygen(lake)
  sinking = Trades { down: Trade { oxygen: 1000 } }
  run(edit lake, 100, Weather { air: -15.0, sunlight: 0.5, wind: 1.0 }, sinking)
  starved = oxygen(lake)
  expect starved < sealed

  run(edit lake, 600, Weather { air: 15.0, wind: 1.0 })
  expect oxygen(lake) > starved
}

test "filling in a column buries its nutrients, and digging it again makes none" {
  var lake = pond()
  mud = lake.columns[2].mud
  for _ in 0..5 { lake.fill(2) }
  expect lake.columns[2] == Column { cells: [], mud: mud + 3 * 3520 }

  lake.dig(2, lake.ice_for_new_water())
  expect lake.columns[2].cells == [Cell { heat: 6 * degree }]
  expect total(lake) == 60_000_000 and lake.land == 60_000_000
}

test "new water has the oxygen of the water above it, unless it's under ice" {
  var lake = pond()
  lake.dig(1, lake.ice_for_new_water())
  expect lake.columns[1].cells[2] == Cell { heat: water.heat, oxygen: water.oxygen }

  run(edit lake, 1, Weather { air: -200.0 })
  expect lake.columns[2].is_frozen() and lake.columns[2].cells[2].oxygen > 0
  lake.dig(2, lake.ice_for_new_water())
  expect lake.columns[2].cells[3].oxygen == 0
}

test "each step overturns both pairings, with no help from a current" {
  (heavy, light) = (Cell { heat: 4 * degree }, Cell { heat: 12 * degree })
  var lake = Lake([3], [heavy, light, light])
  run(edit lake, 1, Weather { air: 8.0 })
  expect lake.columns[0].cells.map(cell => cell.heat) == [8 * degree, 10 * degree, 10 * degree]
}

// A lake whose other nutrients are all in the debris at the bottom of one more, frozen, column.
fn lake_with(take columns: List<Column>, land: Amount) -> Lake {
  rest = supply - land - columns.sum(column => column.mud)
  columns.push(Column { cells: [Cell {}, Cell { debris: rest }], ice: 1 })
  Lake { columns, land }
}

fn open_over(mud: Amount) -> Column { Column { cells: [Cell {}, Cell {}], mud } }

test "runoff and dredging reach just the open columns" {
  (frozen, dry) = (Column { ..open_over(800), ice: 1 }, Column { cells: [], mud: 500 })
  var lake = lake_with([open_over(1003), frozen, open_over(3), dry, open_over(8)], 11)
  lake.run_off()
  expect lake.columns[..5].map(column => column.cells.map(cell => cell.dissolved))
    == [[4, 0], [0, 0], [4, 0], [], [3, 0]]
  expect lake.land == 0

  cells = lake.columns.map(column => column.cells)
  lake.dredge()
  expect lake.columns[..5].map(column => column.mud) == [753, 800, 3, 500, 6] and lake.land == 252
  expect lake.columns.map(column => column.cells) == cells
}

test "mud creeps out from under filled land, and a dredge then reaches some of it" {
  var lake = Lake([1, 1], [Cell {}])
  lake.fill(1)
  for _ in 0..100 { lake.dredge() }
  expect lake.columns.map(column => column.mud) == [3, 30_000_000]

  run(edit lake, 10, Weather { air: 10.0 })
  land = lake.land
  lake.dredge()
  expect lake.columns[1].mud < 30_000_000 and lake.land > land + 1_000_000
}

test "runoff and dredging leave a lake with no open water as it is" {
  var lake = lake_with([Column { ..open_over(800), ice: 1 }, Column { cells: [], mud: 500 }], 11)
  before = copy lake
  lake.run_off()
  lake.dredge()
  expect lake == before
}

test "one cell has room for all that can be dredged and washed in" {
  var lake = Lake([1], [Cell {}])
  for _ in 0..100 { lake.dredge() }
  expect lake.tally() == Tally { water: 0, algae: 0, mud: 3, land: 119_999_997 }
  for _ in 0..12 { lake.run_off() }
  expect lake.tally() == Tally { water: 119_999_997, algae: 0, mud: 3, land: 0 }

  run(edit lake, 100, Weather { air: 25.0, sunlight: 1.0 })
  expect total(lake) == supply
}

fn oxygen_down(column: Column) -> List<Int> { column.cells.map(cell => cell.oxygen) }

test "aerating adds 2 mg/L to each cell, but takes none above 8" {
  layers = [0, 550_000, 720_000, 800_000, 1_100_000].map(level => Cell { ..water, oxygen: level })
  var lake = Lake([5], layers)
  lake.aerate()
  expect oxygen_down(lake.columns[0]) == [200_000, 750_000, 800_000, 800_000, 1_100_000]
  lake.aerate()
  expect oxygen_down(lake.columns[0]) == [400_000, 800_000, 800_000, 800_000, 1_100_000]
}

test "no air is pumped through ice, even beside open water" {
  (frozen, dry) = (Column { ..open_over(800), ice: 1 }, Column { cells: [], mud: 500 })
  var lake = lake_with([open_over(5), frozen, dry, open_over(8)], 11)
  lake.aerate()
  expect lake.columns[..4].map(oxygen_down) == [[200_000, 200_000], [0, 0], [], [200_000, 200_000]]
}

test "aerating changes only oxygen, and never lowers it or raises it above 8 mg/L" (
  cells: [(Cell, u8); 3],
) {
  before =
    Lake([0, 2, 3], cells.map(((cell, tenths)) => Cell { ..cell, oxygen: Int(tenths) * 10_000 }))
  var lake = copy before
  lake.aerate()
  for x, edit column in lake.columns {
    for row, edit cell in column.cells {
      had = before.columns[x].cells[row].oxygen
      expect had == cell.oxygen or had < cell.oxygen <= 800_000
      cell.oxygen = had
    }
  }

  expect lake == before
}
