import ../sim/sample_lakes { pool_start, pool_with_ice }

// The pool's first column is frozen or open for this many frames.
type Spell { is_frozen: Bool, frames: Int where 1 <= it <= 40 }

test "however ice comes and goes, it's drawn within a second and doesn't flicker" (
  spells: List<Spell>,
) {
  per_second = each(4, 15, 60)
  (open, frozen) = (pool_with_ice(0).lake, pool_with_ice(1).lake)
  var glaze = Glaze(), frames_open = per_second, frames_frozen = 0
  for spell in spells {
    for _ in 0..spell.frames {
      before = glaze.iciness(pool_start)
      glaze.catch_up(if spell.is_frozen { frozen } else { open }, 1.0 / F64(per_second))
      (frames_open, frames_frozen) = if spell.is_frozen {
        (0, frames_frozen + 1)
      } else {
        (frames_open + 1, 0)
      }

      iciness = glaze.iciness(pool_start)
      if frames_frozen >= per_second { expect iciness == 1.0 }
      if frames_open >= per_second { expect iciness == 0.0 }

      // It never jumps, and a thaw of under half a second doesn't show at all.
      expect (iciness - before).abs() * F64(per_second) < 3.0
      if frames_open * 2 < per_second { expect iciness >= before }
      expect glaze.iciness(pool_start + 1) == 0.0
    }
  }
}

test "ice that's only there between two frames is drawn" {
  var glaze = Glaze()
  glaze.notice(pool_with_ice(1).lake)
  glaze.catch_up(pool_with_ice(0).lake, 0.4)
  expect glaze.iciness(pool_start) == 1.0
}

test "the water that's drawn over each shore looks like the column beside it" {
  var glaze = Glaze()
  glaze.catch_up(pool_with_ice(2).lake, 1.0)
  expect List.filled_by(6, k => glaze.iciness(pool_start - 1 + k)) == [1.0, 1.0, 1.0, 0.0, 0.0, 0.0]
}
