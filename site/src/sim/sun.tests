test "a year goes through the four seasons in order" {
  var sun = Sun(0.05), seasons: List<Season> = [sun.season()]
  for _ in 0..steps_per_year {
    sun.step(false)
    if seasons.last() != sun.season() { seasons.push(sun.season()) }
  }

  expect seasons == [:winter, :spring, :summer, :fall, :winter]
}

test "the sun goes where it's put, and carries on in the same direction" {
  var sun = Sun(0.5)
  sun.move_to(0.4)
  expect (sun.height() - 0.4).abs() < 1e-9 and not sun.is_rising()
  sun.move_to(0.6)
  expect (sun.height() - 0.6).abs() < 1e-9 and sun.is_rising()
  sun.move_to(-7.0)
  expect sun.date == 0.0
}
