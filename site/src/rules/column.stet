// A column of water, from the surface down to the mud, and how it overturns.
import ./amount { Amount, degree, shift }
import ./cell { Cell, are_mixed, density, heaviest_heat }

// The first cell is at the surface, and dry land has none. `ice` is the heat that it would take to
// melt its ice, and `mud` is the nutrients that lie on the bottom.
pub data Column { cells: List<Cell>, mud: Amount = 0, ice: Amount = 0 }

pub fn Column.depth(self) -> Size { @cells.size }

pub fn Column.is_frozen(self) -> Bool { @ice > 0 }

pub fn Column.is_open(self) -> Bool {
  claim result == not @has_no_open_water()

  @depth() > 0 and not @is_frozen()
}

pub spec fn Column.nutrients(self) -> Int { @cells.sum(cell => cell.nutrients()) + @mud }

pub spec fn Column.oxygen(self) -> Int { @cells.sum(cell => cell.oxygen) }

pub spec fn Column.heat(self) -> Int { @cells.sum(cell => cell.heat) }

// It's frozen or dry, so the air can't reach any water in it.
pub spec fn Column.has_no_open_water(self) -> Bool { @ice > 0 or @cells.size == 0 }

// No cell can be below freezing, so this says that no water is colder than what touches the ice.
pub spec fn Column.is_at_freezing_under_ice(self) -> Bool {
  if @is_frozen() { @cells.size > 0 and @cells[0].heat == 0 }
}

// ## Carving

const groundwater = Cell { heat: 6 * degree }
const meltwater = Cell { heat: 0 }

// Summer's warmth reaches this many cells down.
const warm_depth = 10

// Carving breaks no ice, and brings no oxygen to a column that was frozen or dry.
pub spec fn keeps_air_out(before: Column, now: Column) -> Bool {
  (if before.is_frozen() { now.has_no_open_water() })
    and (if before.has_no_open_water() { now.oxygen() <= before.oxygen() })
}

// New water is as warm as the water above it, but no warmer than 6 °C if it's more than 10 m down.
pub spec fn keeps_depths_cold(before: Column, now: Column) -> Bool {
  every row in max(before.depth(), 1)..now.depth() {
    above = now.cells[row - 1].heat
    now.cells[row].heat == if row < 10 { above } else { min(above, 6 * degree) }
  }
}

// The new water is like the water above it, but it brings no nutrients, under ice no oxygen, and
// in the depths no more heat than groundwater has. Dry land starts with `new_ice` on its water.
pub fn Column.dig(edit self, new_ice: Amount) {
  if @cells.is_empty() { @ice = new_ice }
  above = @cells.last() else (if @is_frozen() { meltwater } else { groundwater })
  heat = if @depth() < warm_depth { above.heat } else { min(above.heat, groundwater.heat) }
  @cells.push(Cell { heat, oxygen: if @is_frozen() { 0 } else { above.oxygen } })
}

// Whatever the lowest cell held is buried in the mud.
pub fn Column.fill(edit self) {
  claim if old @nutrients() <= amount.supply { @nutrients() == old @nutrients() }
  claim @depth() == max(old @depth() - 1, 0)
  claim @oxygen() <= old @oxygen()
  claim if old @is_at_freezing_under_ice() { @is_at_freezing_under_ice() }

  var buried = @cells.pop() else return
  shift(edit buried.dissolved, edit @mud, buried.dissolved)
  shift(edit buried.algae, edit @mud, buried.algae)
  shift(edit buried.debris, edit @mud, buried.debris)
  if @cells.is_empty() { @ice = 0 }
}

// ## Overturning

// Whether the cell in this row is heavier than the one below it.
pub spec fn is_top_heavy(cells: [Cell], row: Int) -> Bool {
  0 <= row < cells.size - 1 and density(cells[row]) > density(cells[row + 1])
}

pub spec fn is_in_order(cells: [Cell]) -> Bool {
  every row in 0..cells.size { not is_top_heavy(cells, row) }
}

// From this row down, each cell has the heat that it had, and no more oxygen.
pub spec fn stays_apart(before: [Cell], after: [Cell], top: Size) -> Bool {
  before.size == after.size and every row in top..after.size {
    after[row].heat == before[row].heat and after[row].oxygen <= before[row].oxygen
  }
}

// Cells are paired off from row 0 and then from row 1, so that each has only one partner at a time.
pub type Pairing = Int where 0 <= it <= 1

pub spec fn overturns(cells: [Cell], row: Int, pairing: Pairing) -> Bool {
  row % 2 == pairing and is_top_heavy(cells, row)
}

// A row is mixed with the one below if that pair overturns, and is untouched if it's in no such
// pair.
pub spec fn follows_overturn(before: [Cell], after: [Cell], row: Int, pairing: Pairing) -> Bool {
  require before.size == after.size and 0 <= row < before.size

  if overturns(before, row, pairing) {
    are_mixed(after[row], after[row + 1])
  } else if not overturns(before, row - 1, pairing) {
    after[row] == before[row]
  }
}

// Mixes each pair of cells in which the heavier is on top.
pub fn Column.overturn(edit self, pairing: Pairing) {
  spec before = old @cells

  claim @cells.size == before.size and @mud == old @mud and @ice == old @ice
  claim every row in 0..before.size { follows_overturn(before, @cells, row, pairing) }

  // Layers that are in order stay locked apart.
  claim if is_in_order(before) { @cells == before }
  claim @nutrients() == old @nutrients() and @oxygen() == old @oxygen() and @heat() == old @heat()

  var row: Int = pairing
  while row + 1 < @cells.size {
    invariant row % 2 == pairing and @cells.size == before.size
    invariant every k in 0..min(row, before.size) { follows_overturn(before, @cells, k, pairing) }
    invariant every k in row..before.size { @cells[k] == before[k] }

    if @cells[row].is_heavier_than(@cells[row + 1]) { @cells[row].mix_with(edit @cells[row + 1]) }
    row += 2
  }
}

// The column after a turn for each pairing, for claims to compare with.
pub fn overturned(take column: Column) -> Column {
  claim result.depth() == old column.depth()

  column.overturn(0)
  column.overturn(1)
  column
}

// Once water that's no warmer than 4 °C has stopped overturning, it gets warmer all the way down.
pub proof fn coldest_water_is_on_top(cells: [Cell]) {
  require every cell in cells { cell.heat <= heaviest_heat }
  require is_in_order(cells)
  claim every row in 1..cells.size { cells[row - 1].heat <= cells[row].heat }
}
