// Works out what the currents carry, and what stirring spreads, between each pair of cells. These
// are only requests. The lake makes the trades, and keeps its rules whatever they say.
import ../rules/amount { Amount, Transfer, transfer }
import ../rules/cell { Cell, Trade }
import ../rules/column { Column }
import ../rules/lake { Lake, Trades }
import ./currents { Currents, buoyancy }

// The share of a difference that seeps between neighbors in one step, even in still water.
const seepage_down = 0.003
const seepage_across = 0.05
const strongest_stirring = 0.24

pub fn trades(lake: Lake, currents: Currents, winds: [F64]) -> List<List<Trades>> {
  List.filled_by(lake.columns.size, x => {
    stirring = stirring_by_wind(lake.columns[x], winds[x])
    List.filled_by(lake.columns[x].depth(), y => Trades {
      down: trade_down(lake.columns[x].cells, y, currents.downward(x, y), stirring[y]),
      right: trade_right(lake.columns, x, y, currents.rightward(x, y)),
    })
  })
}

// How hard waves mix each cell with the one below. Their energy is spent on lifting heavy water
// into light, so it stops short at a sharp change in weight. That's what makes a thermocline.
fn stirring_by_wind(column: Column, wind: F64) -> List<F64> {
  var stirring = List.filled(column.depth(), seepage_down)
  var energy = if column.is_frozen() { 0.0 } else { 0.013 * min(wind * wind, 0.55) }
  for y in 1..column.depth() {
    resistance = max(buoyancy(column.cells[y - 1]) - buoyancy(column.cells[y]), 0.0)
    mixing = min(energy / (resistance + 0.0003), strongest_stirring)
    stirring[y - 1] += mixing
    energy = (energy - mixing * resistance) * 0.95
  }

  stirring
}

fn trade_down(cells: [Cell], y: Int, flow: F64, mixing: F64) -> Trade {
  if y + 1 == cells.size { return Trade {} }
  (before, after) = (cells[max(y - 1, 0)], cells[min(y + 2, cells.size - 1)])
  trade(before, cells[y], cells[y + 1], after, flow, mixing)
}

fn trade_right(columns: [Column], x: Int, y: Int, flow: F64) -> Trade {
  if not has_cell(columns, x + 1, y) { return Trade {} }
  before = columns[if has_cell(columns, x - 1, y) { x - 1 } else { x }].cells[y]
  after = columns[if has_cell(columns, x + 2, y) { x + 2 } else { x + 1 }].cells[y]
  trade(before, columns[x].cells[y], columns[x + 1].cells[y], after, flow, seepage_across)
}

fn has_cell(columns: [Column], x: Int, y: Int) -> Bool {
  0 <= x < columns.size and y < columns[x].depth()
}

// What crosses from `b` to `c`, of four cells in a line.
fn trade(a: Cell, b: Cell, c: Cell, d: Cell, flow: F64, mixing: F64) -> Trade {
  Trade {
    heat: crossing(a.heat, b.heat, c.heat, d.heat, flow, mixing),
    oxygen: crossing(a.oxygen, b.oxygen, c.oxygen, d.oxygen, flow, mixing),
    dissolved: crossing(a.dissolved, b.dissolved, c.dissolved, d.dissolved, flow, mixing),
    algae: crossing(a.algae, b.algae, c.algae, d.algae, flow, mixing),
    debris: crossing(a.debris, b.debris, c.debris, d.debris, flow, mixing),
  }
}

// A current carries what's at the edge of the cell upstream. Taking that cell's average instead
// would blur the layers away within a few sloshes.
fn crossing(a: Amount, b: Amount, c: Amount, d: Amount, flow: F64, mixing: F64) -> Transfer {
  reach = (1.0 - flow.abs()) / 2.0
  at_edge = if flow > 0.0 {
    F64(b) + gentle_slope(F64(b - a), F64(c - b)) * reach
  } else {
    F64(c) - gentle_slope(F64(c - b), F64(d - c)) * reach
  }

  transfer(flow * at_edge + mixing * F64(b - c))
}

// Van Leer's blend of the slopes on a cell's two sides, which is flat at a peak or a trough.
fn gentle_slope(before: F64, after: F64) -> F64 {
  if before * after > 0.0 { 2.0 * before * after / (before + after) } else { 0.0 }
}
