// The lake with its bed, its currents and its weather, and what a person can do to them.
import ../rules/amount { amount, degree, milligram }
import ../rules/cell { Cell }
import ../rules/lake { Lake, is_frozen_over, oxygen_in }
import ../rules/surface { Weather }
import ./basin { Basin, Shape, max_depth }
import ./currents { Currents }
import ./shore { column_of, is_in_water, row_of }
import ./sun { Sun }
import ./transport
import ./wind { Wind }

// At the usual speed, the world takes 60 steps a second.
pub const step_seconds = 1.0 / 60.0

// The world opens in late summer, with its layers formed and the overturn not far off.
const opening_date = 0.56

pub data World { lake: Lake, basin: Basin, currents: Currents, sun: Sun, wind: Wind }

pub fn World.new(shape: Shape = :deep) -> World {
  basin = Basin(shape)
  lake = Lake(basin.cell_depths(), List.filled_by(max_depth, y => summer_water(F64(y))))
  World { lake, basin, currents: Currents(), sun: Sun(opening_date), wind: Wind() }
}

// Roughly what the deep lake comes to by itself at the opening date.
fn summer_water(depth: F64) -> Cell {
  upper = 1.0 / (1.0 + ((depth - 9.0) / 1.6).exp())
  bottom = 1.0 / (1.0 + ((23.0 - depth) / 3.0).exp())
  Cell {
    heat: amount((6.0 + 17.0 * upper) * F64(degree)),
    oxygen: amount((10.0 - upper - 9.9 * bottom) * F64(milligram)),
    dissolved: amount(8000.0 * (1.0 - upper) + 12_000.0 * bottom + 500.0),
    algae: amount(4000.0 * upper),
    debris: 400,
  }
}

// The date stands still while the sun is held, but the lake carries on.
pub fn World.step(edit self, is_sun_held: Bool = false) {
  spec before = old @lake.columns

  claim @lake.columns.size == before.size and @lake.land == old @lake.land

  // So the lake's own claims, such as that every column overturns, apply to each step.
  claim if succeeds { Lake.step called }

  // A lake that's frozen from shore to shore gains no oxygen, however it's carved.
  claim if is_frozen_over(before) { oxygen_in(@lake.columns) <= oxygen_in(before) }

  @sun.step(is_sun_held)
  @wind.step(storminess(@sun))
  @basin.step(edit @lake)

  winds = @wind.speeds()
  @currents.step(@lake, winds)
  (air, sunlight) = (@sun.air(), @sun.light())
  weather = winds.map(wind => Weather { air, sunlight, wind })
  @lake.step(transport.trades(@lake, @currents, winds), weather)
}

pub fn World.deepest_column(self) -> Int {
  var deepest = 0
  for x, depth in @basin.depths {
    if depth > @basin.depths[deepest] { deepest = x }
  }

  deepest
}

// The water at a place, or none in the air or the ground.
pub fn World.cell_at(self, x: F64, y: F64) -> read Cell? {
  claim (result is not none) == is_in_water(@lake, x, y)
  claim if result is some(found) { found == @lake.columns[column_of(x)].cells[row_of(y)] }

  column = try @lake.columns.get(column_of(x))
  column.cells.get(row_of(y))
}

// Spring and fall are the windy seasons.
fn storminess(sun: Sun) -> F64 { 0.2 + 0.5 * (1.0 - ((sun.warmth - 0.45) / 0.55).powi(2)) }
