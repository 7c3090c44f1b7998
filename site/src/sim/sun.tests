fn seasons_in(edit sun: Sun, steps: Int) -> List<Season> {
  var seasons: List<Season> = [sun.season()]
  for _ in 0..steps {
    sun.step(false)
    if seasons.last() != sun.season() { seasons.push(sun.season()) }
  }

  seasons
}

test "a year goes through the four seasons in order" {
  var sun = Sun(0.05)
  expect seasons_in(edit sun, steps_per_year) == [:winter, :spring, :summer, :fall, :winter]
}

test "a sun that's dragged to either end of its track keeps the seasons in order" {
  var sun = Sun(0.56)
  sun.move_to(0.0)
  expect seasons_in(edit sun, 600) == [:summer, :fall, :winter]
  sun.move_to(1.0)
  expect seasons_in(edit sun, 600) == [:winter, :spring, :summer]
}

test "the sun goes where it's put, and carries on in the same direction" {
  var sun = Sun(0.5)
  sun.move_to(0.4)
  expect (sun.height() - 0.4).abs() < 1e-9 and not sun.is_rising()
  sun.move_to(0.6)
  expect (sun.height() - 0.6).abs() < 1e-9 and sun.is_rising()
  sun.move_to(-7.0)
  expect sun.date == 0.0
}
