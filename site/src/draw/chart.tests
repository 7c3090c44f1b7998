test "the newest sounding goes at the end, from the surface to the bottom" {
  var chart = Chart()
  chart.step(World())
  newest = chart.records[chart.records.size - rows..]
  expect newest[0].water.celsius > 22 and newest[rows - 1].water.celsius < 7
  expect chart.records.count(record => record.wetness == 1) == rows
}

test "it takes just a year to fill the chart" {
  world = World()
  var chart = Chart()
  for _ in 0..steps_per_year - 40 { chart.step(world) }
  expect chart.records[0].wetness == 0
  chart.step(world)
  expect chart.records[0].wetness == 1 and chart.records.size == rows * soundings_per_year
}

test "the seasons are marked as they came, even if the sun was held" {
  var world = World(), chart = Chart()
  expect chart.spells() == [Spell { season: none, soundings: 180 }]
  for (date, soundings) in [(0.55, 30), (0.8, 10), (0.05, 100), (0.55, 5)] {
    world.sun = sun.Sun(date)
    for _ in 0..soundings * 40 { chart.step(world) }
  }

  expect chart.spells().map(spell => (spell.season, spell.soundings))
    == [(none, 35), (:summer, 30), (:fall, 10), (:winter, 100), (:summer, 5)]
}
