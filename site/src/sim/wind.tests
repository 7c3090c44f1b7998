test "a drag raises a gust where it is and in its direction, which then dies away" {
  var wind = Wind()
  wind.blow(20.0, -10.0)
  expect wind.speeds()[20] < -0.5 and wind.speeds()[80].abs() < 0.001

  for _ in 0..900 { wind.step(0.0) }
  expect wind.speeds().all(speed => speed.abs() < 0.02)
}
