// Where a column meets the air: it warms, cools, freezes, thaws and breathes.
import ./amount { amount, degree, milligram, transfer }
import ./cell { Cell }
import ./column { Column }

// `air` is in °C, `sunlight` runs from 0.0 to 1.0, and a `wind` of 1.0 is a gale from the left.
pub data Weather { air: F64, sunlight: F64 = 0.0, wind: F64 = 0.0 }

// This much ice lets through half of the cold that the first skin does.
pub const thick_ice = 25 * degree

pub fn meet_air(edit column: Column, weather: Weather) {
  // Ice lets no oxygen through, and holds the water that touches it at freezing.
  claim if old column.is_frozen() { column.oxygen() == old column.oxygen() }
  claim column.is_at_freezing_under_ice()
  claim column.depth() == old column.depth() and column.nutrients() == old column.nutrients()

  // The air reaches only the top cell.
  claim every row in 1..column.depth() { column.cells[row] == (old column.cells)[row] }

  if column.cells.is_empty() {
    column.ice = 0
    return
  }

  if not column.is_frozen() { breathe(edit column.cells[0], weather) }

  // Ice is a debt of heat, which the top cell has to pay off before it can warm.
  balance = column.cells[0].heat - column.ice + transfer(warming(column, weather) * F64(degree))
  column.cells[0].heat = balance.clamp(0, amount.supply)
  column.ice = (-balance).clamp(0, amount.supply)
}

// The degrees that the top cell gains in one step.
fn warming(column: Column, weather: Weather) -> F64 {
  if not column.is_frozen() {
    return (weather.air - column.cells[0].celsius()) * (0.02 + weather.wind.abs() * 0.05)
  }

  insulation = if weather.air < 0.0 { 1.0 + F64(column.ice) / F64(thick_ice) } else { 1.0 }
  weather.air * 0.015 / insulation + weather.sunlight * 0.08
}

// Open water drifts toward the most oxygen that it can hold, and waves hurry it along.
fn breathe(edit cell: Cell, weather: Weather) {
  shortfall = saturation(cell.celsius()) - cell.oxygen_per_liter()
  speed = min(0.05 + weather.wind.abs() * 0.2, 0.5)
  cell.oxygen = amount(F64(cell.oxygen) + shortfall * speed * F64(milligram))
}

// The milligrams of oxygen that a liter takes up from the air. Cold water holds more.
pub fn saturation(celsius: F64) -> F64 { 468.0 / (31.6 + celsius) }
