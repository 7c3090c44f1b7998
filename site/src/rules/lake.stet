// The whole lake. Other modules can only change it through these methods, so its claims hold
// whatever the currents, the weather and the person carving it do.
import ./amount { Amount, milligram, shift, supply, transfer }
import ./cell { Cell, Trade }
import ./column { Column, is_in_order, keeps_air_out, keeps_depths_cold, overturned, stays_apart }
import ./life
import ./surface { Weather }

// What the currents ask one cell to pass to the cell below it, and to the one on its right.
pub data Trades { down: Trade = Trade {}, right: Trade = Trade {} }

// The currents ask nothing of column x: not within it, and not across either of its sides.
spec fn is_still(trades: [List<Trades>], x: Int) -> Bool {
  require 0 <= x < trades.size

  asks_nothing_down(trades[x])
    and asks_nothing_across(trades[x])
    and (x == 0 or asks_nothing_across(trades[x - 1]))
}

spec fn asks_nothing_down(trades: [Trades]) -> Bool {
  every asked in trades { asked.down == Trade {} }
}

spec fn asks_nothing_across(trades: [Trades]) -> Bool {
  every asked in trades { asked.right == Trade {} }
}

pub spec fn nutrients_in(columns: [Column]) -> Int { columns.sum(column => column.nutrients()) }

pub spec fn oxygen_in(columns: [Column]) -> Int { columns.sum(column => column.oxygen()) }

pub spec fn heat_in(columns: [Column]) -> Int { columns.sum(column => column.heat()) }

// The lake is frozen over or gone, so the air can't reach any water.
pub spec fn has_no_open_water(columns: [Column]) -> Bool {
  every column in columns { column.has_no_open_water() }
}

// The lake has water, and is frozen from shore to shore.
pub spec fn is_frozen_over(columns: [Column]) -> Bool {
  has_no_open_water(columns) and any column in columns { column.depth() > 0 }
}

const land_at_first = 60_000_000

pub type Lake { pub readonly columns: List<Column>, pub readonly land: Amount }
  // Every nutrient is on the land, in the water, in algae, living or dead, or in the mud.
  claim @land + nutrients_in(@columns) == supply
  claim every column in @columns { column.is_at_freezing_under_ice() }

// A lake with these depths, whose rows start out like `layers`. The mud gets the nutrients that the
// land and the water don't.
pub fn Lake.new(depths: [Size], layers: [Cell]) -> Lake {
  require depths.size > 0 and every depth in depths { depth <= layers.size }
  claim result.columns.size == depths.size and result.land == 60_000_000
  claim every x in 0..depths.size { result.columns[x].depth() == depths[x] }

  var columns = List<Column>(), left: Amount = supply - land_at_first
  for depth in depths {
    invariant land_at_first + nutrients_in(columns) + left == supply

    columns.push(pour(layers[..depth], edit left))
  }

  mud_per_cell = F64(left) / F64(max(depths.sum(), 1))
  for x in 0..columns.size {
    // Saying this keeps the proof quick.
    invariant land_at_first + nutrients_in(columns) + left == supply

    shift(edit left, edit columns[x].mud, transfer(mud_per_cell * F64(depths[x])))
  }

  columns[0].mud += left
  Lake { columns, land: land_at_first }
}

fn pour(layers: [Cell], edit left: Amount) -> Column {
  claim result.nutrients() + left == old left
  claim result.depth() == layers.size and not result.is_frozen()

  var cells = List<Cell>()
  for layer in layers {
    var cell = Cell { heat: layer.heat, oxygen: layer.oxygen }
    shift(edit left, edit cell.dissolved, layer.dissolved)
    shift(edit left, edit cell.algae, layer.algae)
    shift(edit left, edit cell.debris, layer.debris)
    cells.push(cell)
  }

  Column { cells }
}

// `trades` has a list for each column, with an item for each cell.
spec fn fits(trades: [List<Trades>], columns: [Column]) -> Bool {
  trades.size == columns.size
    and every x in 0..columns.size { trades[x].size == columns[x].depth() }
}

// `weather` has an item for each column.
pub fn Lake.step(edit self, trades: [List<Trades>], weather: [Weather]) {
  require weather.size == @columns.size
  proved require fits(trades, @columns)
  spec before = old @columns
  spec moved = carried(before, trades)

  claim @columns.size == before.size and @land == old @land
  claim every x in 0..before.size { @columns[x].depth() == before[x].depth() }

  // A lake that's frozen from shore to shore can only lose oxygen.
  claim if has_no_open_water(before) { oxygen_in(@columns) <= oxygen_in(before) }

  // However much of it is open, a frozen column gains only what the currents bring.
  claim every x in 0..before.size {
    if before[x].has_no_open_water() { @columns[x].oxygen() <= moved[x].oxygen() }
  }

  // Every column overturns in every step, and nothing else mixes it but the currents.
  claim every x in 0..before.size { has_overturned(moved[x], @columns[x], weather[x]) }

  // Still layers that are in order stay locked apart. Light is left out, since it warms the water.
  claim every x in 0..before.size {
    if is_still(trades, x) and weather[x].sunlight == 0.0 and is_in_order(before[x].cells) {
      stays_apart(before[x].cells, @columns[x].cells, 1)
    }
  }

  carry(edit @columns, trades)
  for x, edit column in @columns { step_column(edit column, weather[x]) }
}

// Below the top cell, which meets the air, a column is just as its life and its overturn leave it.
spec fn has_overturned(before: Column, after: Column, weather: Weather) -> Bool {
  expected = overturned(life.lived(before, weather.sunlight))
  after.depth() == expected.depth()
    and every row in 1..after.depth() { after.cells[row] == expected.cells[row] }
}

fn step_column(edit column: Column, weather: Weather) {
  claim column.nutrients() == old column.nutrients() and column.is_at_freezing_under_ice()
  claim if old column.has_no_open_water() { column.oxygen() <= old column.oxygen() }
  claim column.depth() == old column.depth()
  claim has_overturned(old column, column, weather)
  claim if weather.sunlight == 0.0 and is_in_order(old column.cells) {
    stays_apart(old column.cells, column.cells, 1)
  }

  life.live_and_die(edit column, weather.sunlight)
  column.overturn(0)
  column.overturn(1)
  surface.meet_air(edit column, weather)
}

// The lake after the currents alone, for claims to compare with.
fn carried(take columns: List<Column>, trades: [List<Trades>]) -> List<Column> {
  proved require fits(trades, columns)
  claim never panics
  claim result.size == (old columns).size and oxygen_in(result) == oxygen_in(old columns)

  carry(edit columns, trades)
  columns
}

fn carry(edit columns: List<Column>, trades: [List<Trades>]) {
  proved require fits(trades, columns)
  claim nutrients_in(columns) == nutrients_in(old columns)
  claim oxygen_in(columns) == oxygen_in(old columns)
  claim heat_in(columns) == heat_in(old columns)
  claim columns.size == old columns.size
  claim every x in 0..columns.size {
    columns[x].ice == (old columns)[x].ice and columns[x].depth() == (old columns)[x].depth()
  }

  // Still water is left alone, even while currents run elsewhere in the lake.
  claim every x in 0..columns.size {
    if is_still(trades, x) { columns[x].cells == (old columns)[x].cells }
  }

  for x in 0..columns.size {
    carry_down(edit columns[x], trades[x])
    if x + 1 < columns.size {
      carry_across(edit columns[x], edit columns[x + 1], trades[x])
    }
  }
}

fn carry_down(edit column: Column, trades: [Trades]) {
  claim column.nutrients() == old column.nutrients() and column.oxygen() == old column.oxygen()
  claim column.heat() == old column.heat()
  claim if asks_nothing_down(trades) { column.cells == old column.cells }
  claim column.depth() == old column.depth() and column.ice == old column.ice

  for row in 1..column.cells.size {
    column.cells[row - 1].pass(edit column.cells[row], trades[row - 1].down)
  }
}

fn carry_across(edit left: Column, edit right: Column, trades: [Trades]) {
  claim left.nutrients() + right.nutrients() == old left.nutrients() + old right.nutrients()
  claim left.oxygen() + right.oxygen() == old left.oxygen() + old right.oxygen()
  claim left.heat() + right.heat() == old left.heat() + old right.heat()
  claim if asks_nothing_across(trades) {
    left.cells == old left.cells and right.cells == old right.cells
  }

  claim left.depth() == old left.depth() and left.ice == old left.ice
  claim right.depth() == old right.depth() and right.ice == old right.ice

  for row in 0..min(left.depth(), right.depth()) {
    left.cells[row].pass(edit right.cells[row], trades[row].right)
  }

  // Mud creeps along the bottom, and gathers where the water is deep.
  slope = F64(left.mud) / F64(left.depth() + 1) - F64(right.mud) / F64(right.depth() + 1)
  shift(edit left.mud, edit right.mud, transfer(slope * 0.02))
}

pub spec fn differ_only_at(x: Int, before: [Column], now: [Column]) -> Bool {
  before.size == now.size and every k in 0..now.size { k == x or identical(now[k], before[k]) }
}

// The ice that water starts with if it's dug in dry land. In a frozen lake that's as thick as the
// thickest, which is usually the shore's, since a thin skin could melt at once and let the air in.
pub fn Lake.ice_for_new_water(self) -> Amount {
  claim (result > 0) == is_frozen_over(@columns)

  if @columns.any(column => column.is_open()) { return 0 }
  @columns.map(column => column.ice).max() else 0
}

// Makes a column one cell deeper. If it was dry, its water has `new_ice` on it.
pub fn Lake.dig(edit self, x: Size, new_ice: Amount) {
  require x < @columns.size
  claim @columns[x].depth() == (old @columns)[x].depth() + 1
  claim differ_only_at(x, old @columns, @columns) and @land == old @land
  claim keeps_air_out((old @columns)[x], @columns[x])
  claim if (old @columns)[x].depth() == 0 { @columns[x].ice == new_ice }
  claim keeps_depths_cold((old @columns)[x], @columns[x])
  claim if (old @columns)[x].has_no_open_water() { oxygen_in(@columns) == oxygen_in(old @columns) }

  @columns[x].dig(new_ice)
}

// Makes a column one cell shallower, unless it's dry already.
pub fn Lake.fill(edit self, x: Size) {
  require x < @columns.size
  claim @columns[x].depth() == max((old @columns)[x].depth() - 1, 0)
  claim differ_only_at(x, old @columns, @columns) and @land == old @land
  claim keeps_air_out((old @columns)[x], @columns[x])
  claim oxygen_in(@columns) <= oxygen_in(old @columns)

  @columns[x].fill()
}

// ## Runoff and dredging

const runoff_load = 10_000_000

pub spec fn open_count(columns: [Column]) -> Int { columns.count(column => column.is_open()) }

// The open columns share a load equally, and any remainder goes one each from the left.
spec fn share_of(load: Int, columns: [Column], x: Int) -> Int {
  require 0 <= x < columns.size and open_count(columns) > 0

  load / open_count(columns)
    + if open_count(columns[..x]) < load % open_count(columns) { 1 } else { 0 }
}

// The top cell has this much more dissolved in it, and nothing else has changed.
spec fn is_fed(before: Column, now: Column, share: Int) -> Bool {
  now.mud == before.mud
    and now.ice == before.ice
    and now.depth() == before.depth() > 0
    and now.cells[0].dissolved == before.cells[0].dissolved + share
    and now.cells[0] == Cell { ..before.cells[0], dissolved: now.cells[0].dissolved }
    and every row in 1..now.depth() { now.cells[row] == before.cells[row] }
}

// Washes a load off the land, and into the top cells of the open columns.
pub fn Lake.run_off(edit self) {
  spec before = old @columns
  spec washed = if open_count(before) > 0 { min(old @land, 10_000_000) } else { 0 }

  claim @land == old @land - washed and @columns.size == before.size
  claim if washed == 0 { identical(self, old self) }
  claim every x in 0..before.size {
    if before[x].is_open() {
      is_fed(before[x], @columns[x], share_of(washed, before, x))
    } else {
      identical(@columns[x], before[x])
    }
  }

  (load, open) = (min(@land, runoff_load), @columns.count(column => column.is_open()))
  if load == 0 or open == 0 { return }
  var fed = 0
  for x, edit column in @columns {
    invariant fed == open_count(before[..x])
    invariant @land == old @land - fed * (load / open) - min(fed, load % open)
    invariant every k in x..before.size { identical(@columns[k], before[k]) }

    if not column.is_open() { continue }
    share = load / open + if fed < load % open { 1 } else { 0 }
    column.cells[0].dissolved += share
    @land -= share
    fed += 1
  }
}

// The mud that a dredge would lift from a column.
pub fn spoil_in(column: Column) -> Amount {
  if column.is_open() { column.mud / 4 } else { 0 }
}

// Lifts a quarter of each open column's mud onto the land.
pub fn Lake.dredge(edit self) {
  spec before = old @columns

  claim @land == old @land + before.sum(spoil_in) and @columns.size == before.size
  claim every x in 0..before.size {
    if before[x].is_open() {
      identical(@columns[x], Column { ..before[x], mud: before[x].mud - before[x].mud / 4 })
    } else {
      identical(@columns[x], before[x])
    }
  }

  for edit column in @columns {
    spoil = spoil_in(column)
    column.mud -= spoil
    @land += spoil
  }
}

// ## Aerating

const air_per_press = 2 * milligram
const aerated_oxygen = 8 * milligram

// Air is pumped down from the surface, so ice keeps it out.
pub fn takes_air(column: Column) -> Bool {
  column.is_open() and column.cells.any(cell => cell.oxygen < aerated_oxygen)
}

pub spec fn is_aerated(before: Column, now: Column) -> Bool {
  now.depth() == before.depth() and every row in 0..now.depth() {
    had = before.cells[row].oxygen
    now.cells[row].oxygen
      == if had >= 8 * milligram { had } else { min(had + 2 * milligram, 8 * milligram) }
  }
}

// Nothing but oxygen has changed. No cell has lost any, and none has been raised above 8 mg/L.
pub spec fn has_only_gained_air(before: Column, now: Column) -> Bool {
  now.mud == before.mud
    and now.ice == before.ice
    and now.depth() == before.depth()
    and every row in 0..now.depth() {
      (was, cell) = (before.cells[row], now.cells[row])
      cell == Cell { ..was, oxygen: cell.oxygen }
        and was.oxygen <= cell.oxygen <= max(was.oxygen, 8 * milligram)
    }
}

// Pumps air into every cell of the open columns.
pub fn Lake.aerate(edit self) {
  spec before = old @columns

  claim @land == old @land and @columns.size == before.size
  claim every x in 0..before.size { has_only_gained_air(before[x], @columns[x]) }
  claim every x in 0..before.size {
    if before[x].is_open() {
      is_aerated(before[x], @columns[x])
    } else {
      identical(@columns[x], before[x])
    }
  }

  for edit column in @columns {
    if takes_air(column) { pump_air(edit column) }
  }
}

fn pump_air(edit column: Column) {
  for edit cell in column.cells {
    if cell.oxygen < aerated_oxygen {
      cell.oxygen = min(cell.oxygen + air_per_press, aerated_oxygen)
    }
  }
}

// ## Counting

// What a surveyor would find. Debris is dead algae, so it's counted with them.
pub data Tally { water: Int, algae: Int, mud: Int, land: Int }

pub fn Tally.total(self) -> Int { @water + @algae + @mud + @land }

pub spec fn Tally.is_true_of(self, lake: Lake) -> Bool {
  @water == lake.columns.sum(column => column.cells.sum(cell => cell.dissolved))
    and @algae == lake.columns.sum(column => column.cells.sum(cell => cell.algae + cell.debris))
    and @mud == lake.columns.sum(column => column.mud)
    and @land == lake.land
}

pub fn Lake.tally(self) -> Tally {
  claim result.water + result.algae + result.mud + result.land == supply
  claim result.is_true_of(self)

  var water = 0, algae = 0, mud = 0
  for x, column in @columns {
    invariant water + algae + mud == nutrients_in(@columns[..x])

    for row, cell in column.cells {
      invariant water + algae + mud
        == nutrients_in(@columns[..x]) + column.cells[..row].sum(done => done.nutrients())

      water += cell.dissolved
      algae += cell.algae + cell.debris
    }

    mud += column.mud
  }

  Tally { water, algae, mud, land: @land }
}
