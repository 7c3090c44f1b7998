// A cell of water, what it holds and how heavy it is.
import ./amount { Amount, Transfer, degree, even_out, milligram, shift }

// Fresh water is heaviest at 4 °C, and gets lighter both as it warms and as it cools.
pub const heaviest_heat = 4 * degree

// Nutrients are `dissolved` in the water, in living `algae`, or in the `debris` that dead algae
// leave.
pub data Cell {
  heat: Amount = 0,
  oxygen: Amount = 0,
  dissolved: Amount = 0,
  algae: Amount = 0,
  debris: Amount = 0,
}

// What one cell is asked to pass to a neighbor.
pub data Trade {
  heat: Transfer = 0,
  oxygen: Transfer = 0,
  dissolved: Transfer = 0,
  algae: Transfer = 0,
  debris: Transfer = 0,
}

pub fn Cell.nutrients(self) -> Int { @dissolved + @algae + @debris }

pub fn Cell.celsius(self) -> F64 { F64(@heat) / F64(degree) }

pub fn Cell.oxygen_per_liter(self) -> F64 { F64(@oxygen) / F64(milligram) }

// The textbook parabola for the density of fresh water, apart from its scale and its offset.
pub spec fn density(cell: Cell) -> Int { -(cell.heat - 4 * degree) * (cell.heat - 4 * degree) }

pub fn Cell.is_heavier_than(self, other: Cell) -> Bool {
  claim result == (density(self) > density(other))

  (@heat - heaviest_heat).abs() < (other.heat - heaviest_heat).abs()
}

pub fn Cell.pass(edit self, edit other: Cell, trade: Trade) {
  claim @nutrients() + other.nutrients() == old @nutrients() + old other.nutrients()
  claim @oxygen + other.oxygen == old @oxygen + old other.oxygen
  claim @heat + other.heat == old @heat + old other.heat
  claim if trade == Trade {} { self == old self and other == old other }

  shift(edit @heat, edit other.heat, trade.heat)
  shift(edit @oxygen, edit other.oxygen, trade.oxygen)
  shift(edit @dissolved, edit other.dissolved, trade.dissolved)
  shift(edit @algae, edit other.algae, trade.algae)
  shift(edit @debris, edit other.debris, trade.debris)
}

// Two cells are mixed when they hold the same of everything, but for an odd unit.
pub spec fn are_mixed(a: Cell, b: Cell) -> Bool {
  (a.heat - b.heat).abs() <= 1
    and (a.oxygen - b.oxygen).abs() <= 1
    and (a.dissolved - b.dissolved).abs() <= 1
    and (a.algae - b.algae).abs() <= 1
    and (a.debris - b.debris).abs() <= 1
}

pub fn Cell.mix_with(edit self, edit other: Cell) {
  claim are_mixed(self, other)
  claim @nutrients() + other.nutrients() == old @nutrients() + old other.nutrients()
  claim @oxygen + other.oxygen == old @oxygen + old other.oxygen
  claim @heat + other.heat == old @heat + old other.heat

  even_out(edit @heat, edit other.heat)
  even_out(edit @oxygen, edit other.oxygen)
  even_out(edit @dissolved, edit other.dissolved)
  even_out(edit @algae, edit other.algae)
  even_out(edit @debris, edit other.debris)
}
