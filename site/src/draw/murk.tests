const open = Ends { depth: 20, mud: 0, ice: 0, iciness: 0, wind: 0 }

test "mud spreads in from the shores, and is gone in two and a half seconds" {
  var murk = Murk()
  murk.wash_in()
  murk.settle(0.25)
  expect thickness(murk.ages, 0.05, open) > 0.5 and thickness(murk.ages, 0.9, open) == 0
  murk.settle(1.0)
  expect thickness(murk.ages, 0.9, open) > 0.5
  murk.settle(1.25)
  expect murk.ages.is_empty()
}

test "no number of runoffs hides the lake, or muddies its ice" (hundredths: List<u8>, out: u8) {
  (ages, offshore) = (hundredths.map(age => F32(age) / 100), F32(out) / 255)
  expect 0 <= thickness(ages, offshore, open) < 0.9
  expect thickness(ages, offshore, Ends { ..open, iciness: 1 }) == 0
}
