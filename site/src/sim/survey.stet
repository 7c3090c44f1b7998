// What an angler with a thermometer would find, which the page puts into words.
import ../rules/amount { milligram }
import ../rules/cell { Cell }
import ../rules/column { Column }
import ../rules/habitat { suits_trout }
import ../rules/lake { Tally, has_no_open_water }
import ./sun { Season }
import ./watch { Watch }
import ./world { World }

pub type Phase =
  | warming
  | layered
  | cooling
  | turning_over
  | mixed
  | stale
  | partly_frozen
  | frozen
  | dry

// The deepest column, which is at `x`. `trout_rows` are those whose water suits trout.
pub data Sounding { x: Int, depth: Int, top: Cell, bottom: Cell, trout_rows: List<Int> }

// `trout_percent` is the share of the whole lake's water that suits them.
pub data Survey {
  season: Season,
  air: F64,
  phase: Phase,
  sounding: Sounding?,
  trout_percent: Int,
  nutrients: Tally,
}

pub fn Survey.new(world: World, watch: Watch) -> Survey {
  proved require watch.has_seen(world)
  spec good = world.lake.columns.sum(column => column.cells.count(suits_trout))
  spec all = world.lake.columns.sum(column => column.depth())
  spec wet = world.lake.columns.count(column => column.depth() > 0)
  spec iced = world.lake.columns.count(column => column.is_frozen())

  // The caption says that no oxygen gets in only if the ice runs from shore to shore. It may be
  // late to say so, but it's never late to speak of ice that covers most of the lake.
  claim if result.phase == :frozen { has_no_open_water(world.lake.columns) }
  claim if has_no_open_water(world.lake.columns) or iced * 2 > wet {
    result.phase is :frozen | :partly_frozen | :dry
  }

  claim (result.phase == :dry) == (result.sounding is none)

  // It never has the wind stirring a lake that's mostly ice, or the top warming in colder air.
  claim if result.phase is :turning_over | :mixed { iced * 2 <= wet }
  claim if result.phase == :warming {
    result.sounding is some(sounding) and sounding.top.celsius() <= result.air
  }

  // Nor does it say that a bottom with under 1 mg/L of oxygen is stirred, or that one with 3 is
  // stale.
  claim if result.phase is :turning_over | :mixed {
    result.sounding is some(sounding) and sounding.bottom.oxygen >= 1 * milligram
  }

  claim if result.phase == :stale {
    watch.is_bottom_stale
      and result.sounding is some(sounding)
      and sounding.bottom.oxygen < 3 * milligram
  }

  claim if watch.is_bottom_stale { result.phase is not (:turning_over | :mixed) }

  // The share is right to within a point, and it says none or all only if that's so.
  claim if 0 < good <= all { (result.trout_percent * all - good * 100).abs() < all }
  claim (result.trout_percent == 0) == (good == 0)
  claim if result.trout_percent == 100 { good >= all }

  // The tally counts what it names, and all of it.
  claim result.nutrients.is_true_of(world.lake)
  claim result.nutrients.total() == 120_000_000

  x = world.deepest_column()
  columns = world.lake.columns
  good_cells = columns.sum(column => column.cells.count(suits_trout))
  Survey {
    season: world.sun.season(),
    air: world.sun.air(),
    phase: Phase.of(world, watch),
    sounding: sound(columns[x], x),
    trout_percent: percent(good_cells, columns.sum(column => column.depth())),
    nutrients: world.lake.tally(),
  }
}

fn percent(part: Int, whole: Int) -> Int {
  if part == 0 { return 0 }
  if part >= whole { 100 } else { (part * 100 / whole).clamp(1, 99) }
}

fn sound(column: Column, x: Int) -> Sounding? {
  claim (result is none) == (column.depth() == 0)
  claim if result is some(sounding) { sounding.bottom == column.cells[column.depth() - 1] }
  claim if result is some(sounding) {
    sounding.trout_rows
      == range_list(0, column.depth()).filter(row => suits_trout(column.cells[row]))
  }

  rows = List.filled_by(column.depth(), row => row)
  Sounding {
    x,
    depth: column.depth(),
    top: try column.cells.first(),
    bottom: try column.cells.last(),
    trout_rows: rows.filter(row => suits_trout(column.cells[row])),
  }
}

// Water is layered if its top is this many degrees warmer than its bottom.
const layering = 3.0
const firm_layering = 9.0

pub fn Phase.of(world: World, watch: Watch) -> Phase {
  phase_of(world.lake.columns[world.deepest_column()], world.sun.air(), watch)
}

// Whether the caption has to change at once, rather than with the next survey.
pub fn is_urgent(shown: Phase, now: Phase) -> Bool {
  cannot_linger = shown is :turning_over | :mixed | :partly_frozen | :frozen
  shown != now and (cannot_linger or now is :partly_frozen | :frozen | :dry)
}

// The ice is judged over the whole lake, by the watch, and the layers by this, its deepest column.
fn phase_of(column: Column, air: F64, watch: Watch) -> Phase {
  if column.depth() == 0 { return :dry }
  if watch.reported_ice == :frozen_over { return :frozen }
  if watch.reported_ice == :partial { return :partly_frozen }

  (top, bottom) = (column.cells[0].celsius(), column.cells[column.depth() - 1].celsius())
  if top - bottom < layering {
    if watch.is_bottom_stale { return :stale }
    return if column.depth() > 12 { :turning_over } else { :mixed }
  }

  if air < top - 3.0 { return :cooling }
  if top - bottom < firm_layering and top <= air { :warming } else { :layered }
}
