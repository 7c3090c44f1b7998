// Each spell is so many tenths of a second, in water of so many degrees and milligrams.
fn after(spells: [(Int, Int, Int)]) -> Health {
  var health = Health.alive(0)
  for (tenths, celsius, oxygen) in spells {
    water = Cell { heat: celsius * degree, oxygen: oxygen * milligram }
    for _ in 0..tenths * 6 {
      if health is :alive(strain) { health = after_step_in(water, strain) }
    }
  }

  health
}

test "good water takes off the strain that bad water adds, and the last water is the cause" {
  (last, cause) = each((10, Cause.stale_water), (19, Cause.heat))
  expect after([(60, 19, 9), (20, 18, 5), (59, last, 4)]) is :alive(_)
  expect after([(60, 19, 9), (20, 18, 5), (61, last, 4)]) == :lost(cause)
}

test "time in good water can't be saved up" {
  expect after([(600, 10, 9), (99, 19, 9)]) is :alive(_)
  expect after([(600, 10, 9), (100, 19, 9)]) == :lost(:heat)
}
