// How a trout bears bad water, and what it dies of.
import ./amount { degree, milligram }
import ./cell { Cell }
import ./habitat { verdict }

// Strain is counted in the lake's steps, and this is ten seconds of them.
pub const fatal_strain = 600

pub type Strain = Int where 0 <= it < fatal_strain
pub type Cause = heat | stale_water | stranding
pub type Health = alive(Strain) | lost(Cause)

// What becomes of a living trout that spends a step in this water.
pub fn after_step_in(water: Cell, strain: Strain) -> Health {
  spec is_warm = water.heat > 18 * degree
  spec suits = not is_warm and water.oxygen >= 5 * milligram

  claim (result is :lost(_)) == (not suits and strain + 1 == 10 * 60)
  claim if result is :lost(cause) {
    cause == if is_warm { :heat } else { :stale_water }
  }

  claim if result is :alive(now) {
    now == if suits { max(strain - 1, 0) } else { strain + 1 }
  }

  match verdict(water) {
    :good => :alive(max(strain - 1, 0))
    _ if strain + 1 < fatal_strain => :alive(strain + 1)
    :too_warm => :lost(:heat)
    :too_stale => :lost(:stale_water)
  }
}
