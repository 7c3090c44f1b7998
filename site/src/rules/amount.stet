// Heat, oxygen and nutrients are all kept as whole numbers, so that none is lost to rounding. Rates
// can be floats, since they only say how much should move.

// All the nutrients that the lake and the land have between them.
pub const supply = 120_000_000

// No place can hold less than nothing. The upper limit is the whole supply of nutrients, which is
// far more than any heat or oxygen that water reaches.
pub type Amount = Int where 0 <= it <= supply

// An amount that may go either way.
pub type Transfer = Int where -supply <= it <= supply

// Heat is counted up from freezing, and oxygen in milligrams to a liter.
pub const degree = 100_000
pub const milligram = 100_000

pub fn transfer(wanted: F64) -> Transfer {
  claim if wanted == 0.0 { result == 0 }

  wanted.round().to_int_clamped(-supply, supply)
}

pub fn amount(wanted: F64) -> Amount { wanted.round().to_int_clamped(0, supply) }

pub fn raised(before: Amount, gain: F64) -> Amount {
  claim if gain == 0.0 { result == before }

  (before + transfer(gain)).clamp(0, supply)
}

// Moves what's wanted from one place to the other, or backward if that's negative. It stops short
// if the giver runs out or the taker is full.
pub inline fn shift(edit from: Amount, edit to: Amount, wanted: Transfer) {
  claim from + to == old from + old to
  claim if 0 <= old from - wanted <= supply and 0 <= old to + wanted <= supply {
    to == old to + wanted
  }

  moved = wanted.clamp(-min(to, supply - from), min(from, supply - to))
  from -= moved
  to += moved
}

pub inline fn even_out(edit a: Amount, edit b: Amount) {
  claim a + b == old a + old b
  claim (a - b).abs() <= 1

  shift(edit a, edit b, (a - b) / 2)
}
