fn seasons_in(edit sun: Sun, steps: Int) -> List<Season> {
  var seasons: List<Season> = [sun.season()]
  for _ in 0..steps {
    sun.step(false)
    if seasons.last() != sun.season() { seasons.push(sun.season()) }
  }

  seasons
}

test "a year goes through the four seasons in order" {
  var sun = Sun(0.05)
  expect seasons_in(edit sun, steps_per_year) == [:winter, :spring, :summer, :fall, :winter]
}

test "a sun that's dragged to either end of its track keeps the seasons in order" {
  var sun = Sun(0.56)
  sun.move_to(0.0)
  expect seasons_in(edit sun, 600) == [:summer, :fall, :winter]
  sun.move_to(1.0)
  expect seasons_in(edit sun, 600) == [:winter, :spring, :summer]
}

fn is_rising(sun: Sun) -> Bool { sun.date < 0.5 }

test "the sun goes where it's put, and carries on in the same direction" {
  var sun = Sun(0.5)
  sun.move_to(0.4)
  expect (sun.height() - 0.4).abs() < 1e-9 and not is_rising(sun)
  sun.move_to(0.6)
  expect (sun.height() - 0.6).abs() < 1e-9 and is_rising(sun)
  sun.move_to(-7.0)
  expect sun.date == 0.0
}

// The heights run from below the sun's track to above it, as a drag's do.
test "however the sun is moved or held, the air never cools in spring or warms in fall" (
  moves: [(i8, Bool); 5],
) {
  var sun = Sun(0.56)
  for (place, is_held) in moves {
    sun.move_to(0.5 + F64(place) / 200.0)
    for _ in 0..300 {
      before = sun.air()
      sun.step(is_held)
      if sun.season() == :spring { expect sun.air() >= before }
      if sun.season() == :fall { expect sun.air() <= before }
    }
  }
}
