// The wind over each column: a breeze that comes and goes, and the gusts that a person drags up.
import ./basin { width }

// A gust is felt for about this many columns to each side.
const gust_radius = 16.0

pub type Wind { gusts: List<F64>, age: F64 = 0.0, breeze: F64 = 0.0 }

pub fn Wind.new() -> Wind { Wind { gusts: List.filled(width, 0.0) } }

pub fn Wind.speeds(self) -> List<F64> { @gusts.map(gust => (gust + @breeze).clamp(-1.3, 1.3)) }

pub fn Wind.average(self) -> F64 { @speeds().sum() / F64(width) }

// Whips up the air around x, in the direction of a drag that went `distance` columns.
pub fn Wind.blow(edit self, x: F64, distance: F64) {
  for column, edit gust in @gusts {
    nearness = (-((F64(column) - x) / gust_radius).powi(2)).exp()
    gust = (gust + distance * nearness * 0.06).clamp(-1.5, 1.5)
  }
}

pub fn Wind.blow_everywhere(edit self, speed: F64) {
  for edit gust in @gusts { gust = (gust + speed).clamp(-1.5, 1.5) }
}

// `storminess` scales the breeze, and 0.0 is a dead calm.
pub fn Wind.step(edit self, storminess: F64) {
  @age += 1.0
  swing = (@age / 290.0 + 0.6).sin() + 0.45 * (@age / 113.0).sin()
  @breeze = storminess * (0.8 * (swing * 2.0).tanh() + 0.2 * (@age / 41.0).sin())

  average = @gusts.sum() / F64(width)
  for edit gust in @gusts { gust = (gust + (average - gust) * 0.01) * 0.996 }
}
