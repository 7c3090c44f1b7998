// Sunlight warms a column and feeds its algae. They die, sink and rot, which uses up oxygen and
// returns their nutrients to the water. Each rate here is a share for one step.
import ./amount { Amount, Transfer, amount, degree, raised, shift, transfer }
import ./cell { Cell, Trade }
import ./column { Column, stays_apart }

// The oxygen that algae give off for each unit of nutrients, and that rot takes back.
const oxygen_per_nutrient = 70.0

// There are always a few spores for a bloom to start from. With fewer, its first growth would round
// away to nothing.
const spores = 400.0

// The share of sunlight that passes through snow and ice.
const light_through_ice = 0.12

pub fn live_and_die(edit column: Column, sunlight: F64) {
  claim column.nutrients() == old column.nutrients()
  claim if column.is_frozen() { column.oxygen() <= old column.oxygen() }
  claim column.depth() == old column.depth() and column.ice == old column.ice

  // Only light brings heat or oxygen to a cell.
  claim if sunlight == 0.0 { stays_apart(old column.cells, column.cells, 0) }

  shine(edit column, sunlight)
  for edit cell in column.cells { decay(edit cell) }
  sink(edit column)
}

// The column after its light and its life alone, for claims to compare with.
pub fn lived(take column: Column, sunlight: F64) -> Column {
  claim result.depth() == old column.depth()

  live_and_die(edit column, sunlight)
  column
}

// Light fades on its way down, and faster through a bloom. Under ice it's too dim to grow by.
fn shine(edit column: Column, sunlight: F64) {
  claim column.nutrients() == old column.nutrients()
  claim if column.is_frozen() { column.oxygen() == old column.oxygen() }
  claim column.depth() == old column.depth() and column.ice == old column.ice
  claim if sunlight == 0.0 { stays_apart(old column.cells, column.cells, 0) }

  is_open = not column.is_frozen()
  var light = if is_open { sunlight } else { sunlight * light_through_ice }
  for edit cell in column.cells {
    invariant if sunlight == 0.0 {
      light == 0.0 and stays_apart(old column.cells, column.cells, 0)
    }

    if is_open { bloom(edit cell, light) }
    light = absorb(edit cell, light)
  }
}

// Warms a cell, and returns the light that gets through it.
fn absorb(edit cell: Cell, light: F64) -> F64 {
  claim cell == Cell { ..old cell, heat: cell.heat }
  claim if light == 0.0 { cell.heat == old cell.heat and result == 0.0 }

  absorbed = light * min(0.17 + F64(cell.algae) * 0.000012, 0.9)
  cell.heat = raised(cell.heat, absorbed * 0.06 * F64(degree))
  light - absorbed
}

fn bloom(edit cell: Cell, light: F64) {
  claim cell.nutrients() == old cell.nutrients() and cell.heat == old cell.heat
  claim if light == 0.0 { cell.oxygen == old cell.oxygen }

  food = F64(cell.dissolved)
  rate = 0.024 * liveliness(cell) * light / (light + 0.2) * food / (food + 2500.0)
  prove if light == 0.0 { rate == 0.0 }
  before = cell.algae
  shift(edit cell.dissolved, edit cell.algae, transfer((F64(cell.algae) + spores) * rate))
  cell.oxygen = raised(cell.oxygen, F64(cell.algae - before) * oxygen_per_nutrient)
}

fn decay(edit cell: Cell) {
  claim cell.nutrients() == old cell.nutrients() and cell.oxygen <= old cell.oxygen
  claim cell.heat == old cell.heat

  dying = F64(cell.algae) * (0.0015 + F64(cell.algae) * 0.00000008)
  shift(edit cell.algae, edit cell.debris, transfer(dying.ceil()))
  cell.debris = rot(cell.debris, edit cell, 0.004 * liveliness(cell))
}

// Dissolves a share of some dead matter into a cell, and returns what's left of it.
fn rot(matter: Amount, edit cell: Cell, rate: F64) -> Amount {
  claim result + cell.dissolved == matter + old cell.dissolved
  claim cell.algae == old cell.algae and cell.debris == old cell.debris
  claim cell.oxygen <= old cell.oxygen

  var left: Amount = matter
  shift(edit left, edit cell.dissolved, transfer(F64(matter) * rate))
  cell.oxygen -= min(amount(F64(matter - left) * oxygen_per_nutrient), cell.oxygen)
  left
}

fn sink(edit column: Column) {
  claim column.nutrients() == old column.nutrients() and column.oxygen() <= old column.oxygen()
  claim column.depth() == old column.depth() and column.ice == old column.ice
  claim stays_apart(old column.cells, column.cells, 0)

  if column.cells.is_empty() { return }
  trade_with_mud(edit column.cells[column.cells.size - 1], edit column.mud)
  for row in reverse 1..column.cells.size {
    falling = Trade { debris: sinking(column.cells[row - 1]) }
    column.cells[row - 1].pass(edit column.cells[row], falling)
  }
}

// Mud binds nutrients while it has oxygen, and lets them go when it's starved.
fn trade_with_mud(edit bottom: Cell, edit mud: Amount) {
  claim bottom.nutrients() + mud == old bottom.nutrients() + old mud
  claim bottom.oxygen <= old bottom.oxygen and bottom.heat == old bottom.heat

  shift(edit bottom.debris, edit mud, sinking(bottom))
  starvation = 1.0 / (1.0 + bottom.oxygen_per_liter())
  mud = rot(mud, edit bottom, (0.00012 + 0.00008 * starvation) * liveliness(bottom))
  bound = F64(bottom.dissolved) * 0.004 * (1.0 - starvation)
  shift(edit bottom.dissolved, edit mud, transfer(bound))
}

fn sinking(cell: Cell) -> Transfer { transfer(F64(cell.debris) * 0.03) }

// Growth and rot are both quicker in warm water. This is 1.0 at 20 °C.
fn liveliness(cell: Cell) -> F64 { 0.4 + cell.celsius() * 0.03 }
