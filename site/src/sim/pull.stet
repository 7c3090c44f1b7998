// Which way a drag of the sun or its slider is going. A hand seldom lets go without slipping back a
// little, and that mustn't turn the year around.

// A height in ten-thousandths of the sun's range, so that five of the slider's steps are exactly a
// tenth. A pointer can go beyond either end.
type Mark = Int

const longest_slip: Mark = 1000

// Moving the sun by less than this share of its range does nothing, so a drag has no way until it
// has gone as far.
pub const least_move = 0.008
const shortest_drag: Mark = mark_at(least_move)

pub fn mark_at(height: F64) -> Mark { (height * 10_000.0).round().to_int_clamped() }

pub type Way = up | down

// `farthest` is as far as the drag has gone since it last turned.
pub type Pull { start: Mark, farthest: Mark, pub readonly way: Way? = none }
  claim if @way is none { @farthest == @start }

pub fn Pull.new(start: Mark) -> Pull { Pull { start, farthest: start } }

pub fn Pull.follow(edit self, to: Mark) {
  spec tip = old @farthest

  // A drag keeps its way just if it comes back by at most a tenth, and not past where it began.
  claim @start == old @start
  claim if old @way == :up {
    @way == if to >= tip - 1000 and not (to < @start < tip) { Way.up } else { Way.down }
  }

  claim if old @way == :down {
    @way == if to <= tip + 1000 and not (tip < @start < to) { Way.down } else { Way.up }
  }

  claim if old @way is none {
    (@way == :up) == (to >= @start + 80) and (@way == :down) == (to <= @start - 80)
  }

  // Each slip is measured from the farthest point, so small ones add up to a turn.
  claim if @way == :up {
    @farthest == if old @way == :up { max(tip, to) } else { to }
  }

  claim if @way == :down {
    @farthest == if old @way == :down { min(tip, to) } else { to }
  }

  // The year never turns against a hand that's going on.
  claim if old @way == :up and to >= tip { @way == :up }
  claim if old @way == :down and to <= tip { @way == :down }

  gone = (to - @farthest).abs()
  way = if to > @farthest { Way.up } else { Way.down }
  passes_start = min(to, @farthest) < @start < max(to, @farthest)
  is_meant = match @way {
    none => gone >= shortest_drag
    some(so_far) => way == so_far or gone > longest_slip or passes_start
  }

  if is_meant { (@way, @farthest) = (way, to) }
}
