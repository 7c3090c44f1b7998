// The lakes that the tests of several modules start from, and ways to change them.
import ../rules/amount { Amount, amount, degree, milligram }
import ../rules/cell { Cell }
import ../rules/lake { Lake, Trades }
import ../rules/surface { Weather }
import ./basin { Basin, max_depth, width }
import ./trout { School }
import ./world { World }

// ## The deep lake, which has 35 rows

pub fn deep_lake_of(water_in_row: fn(Int) -> Cell) -> Lake {
  Lake(Basin(:deep).cell_depths(), List.filled_by(max_depth, row => water_in_row(row)))
}

// It has ten rows at one temperature over the rest at another, and no oxygen.
pub fn layered_lake(top: F64, bottom: F64) -> Lake {
  deep_lake_of(row => Cell { heat: amount((if row < 10 { top } else { bottom }) * F64(degree)) })
}

// It's all cool. The rows in `from..to` have plenty of oxygen, and the others have `elsewhere`.
pub fn fresh_in_rows(from: Int, to: Int, elsewhere: Amount = 0) -> World {
  lake = deep_lake_of(row => Cell {
    heat: 6 * degree,
    oxygen: if from <= row < to { 9 * milligram } else { elsewhere },
  })

  World { ..World(), lake }
}

// ## Little water, or none

pub fn no_lake() -> World { World { ..World(), lake: Lake([0; width], []) } }

// Trout that start with no lake are all stranded.
pub fn all_trout_lost() -> School { School(no_lake()) }

// The pool starts at the basin's deepest column, so that a survey finds it.
pub const pool_start = World().deepest_column()

// A pool that's four columns wide and one cell deep, with ice on this many of them from the left.
pub fn pool_with_ice(iced: Int) -> World {
  var world = no_lake()
  for k in 0..4 {
    world.lake.dig(Size(pool_start + k), if k < iced { 1 } else { 0 })
  }

  world
}

// ## Ice

// Takes one step with no currents, under air that's this cold. One column can be spared.
pub fn freeze(edit lake: Lake, air: F64, spared: Int? = none) {
  no_trades = lake.columns.map(column => List.filled(column.depth(), Trades {}))
  lake.step(no_trades, List.filled_by(width, x => Weather {
    air: if x == spared { 6.0 } else { air },
  }))
}

pub fn is_all_ice(world: World) -> Bool {
  world.lake.columns.all(column => column.is_frozen() == (column.depth() > 0))
}

pub fn hold_sun_at(edit world: World, height: F64, steps: Int) {
  world.sun.move_to(height)
  for _ in 0..steps { world.step(is_sun_held: true) }
}

// It has had 25 seconds of the lowest sun, which is enough to seal it.
pub fn midwinter() -> World {
  var world = World()
  hold_sun_at(edit world, 0.0, 1500)
  expect is_all_ice(world)
  world
}

// ## Carving

// They're dug down to 20 m, but their slope stops columns 4 and 91 at 10 m.
pub fn dig_both_banks(edit world: World) {
  for _ in 0..30 {
    for x in [4.0, 92.0] { world.basin.carve(x, 20.0) }
  }
}

pub fn fill_in(edit world: World) {
  for x in 0..width { world.basin.carve(F64(x) + 0.5, -60.0) }
}
