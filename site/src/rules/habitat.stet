// The water that suits trout. The fish, their band, the survey and the pointer all go by this file.
import ./amount { degree, milligram }
import ./cell { Cell }

// Trout need water no warmer than this in °C, with at least this many milligrams of oxygen a liter.
pub const warmest = 18
pub const least_oxygen = 5

// Water that's both too warm and too stale is called too warm.
pub type Verdict = good | too_warm | too_stale

pub fn verdict(cell: Cell) -> Verdict {
  // These have their own numbers, so that a slip in a limit can't change both sides.
  claim (result == :good) == (cell.heat <= 18 * degree and cell.oxygen >= 5 * milligram)
  claim (result == :too_warm) == (cell.heat > 18 * degree)

  if heat_to_spare(cell) < 0 { return :too_warm }
  if oxygen_to_spare(cell) < 0 { :too_stale } else { :good }
}

pub fn suits_trout(cell: Cell) -> Bool {
  claim result == (cell.heat <= 18 * degree and cell.oxygen >= 5 * milligram)

  verdict(cell) == :good
}

// The water to a tenth of a degree and of a milligram, for showing beside its verdict. Rounding to
// the nearest could take it back across a limit.
pub fn to_tenths(cell: Cell) -> Cell {
  claim verdict(result) == verdict(cell)
  claim result.heat % 10_000 == 0 and (result.heat - cell.heat).abs() < 10_000
  claim result.oxygen % 10_000 == 0 and (result.oxygen - cell.oxygen).abs() < 10_000

  (heat_step, oxygen_step) = (degree / 10, milligram / 10)
  Cell {
    ..cell,
    heat: cell.heat.ceil_div(heat_step) * heat_step,
    oxygen: cell.oxygen / oxygen_step * oxygen_step,
  }
}

// How far the water is inside the nearer of the two limits, and negative outside them. It's in
// oxygen's units, with two degrees counting as one milligram.
pub fn margin(cell: Cell) -> Int {
  claim (result >= 0) == suits_trout(cell)

  min((heat_to_spare(cell) * milligram).floor_div(2 * degree), oxygen_to_spare(cell))
}

fn heat_to_spare(cell: Cell) -> Int { warmest * degree - cell.heat }

fn oxygen_to_spare(cell: Cell) -> Int { cell.oxygen - least_oxygen * milligram }
