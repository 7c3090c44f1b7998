import ./basin

fn run(edit world: World, edit school: School, steps: Int) {
  for _ in 0..steps {
    world.step(is_sun_held: true)
    school.step(world)
  }
}

test "trout leave warm water and stale water for the band between" {
  var world = World(), school = School()
  for k, edit trout in school.fish {
    trout.at = vec2(45.0 + F64(k), if k % 2 == 0 { 2.0 } else { 30.0 })
  }

  expect school.fish.all(trout => comfort(world, trout.at) < 0.0)

  run(edit world, edit school, 500)
  expect school.fish.all(trout => comfort(world, trout.at) >= 0.0)
}

test "trout stay in the water when the lake shrinks, and languish in a warm pond" {
  set_time_limit(2m)

  var world = World(), school = School()
  world.basin.reshape(:pond)
  run(edit world, edit school, 1800)
  expect school.fish.all(trout => world.cell_at(trout.at.x, trout.at.y) is not none)
  expect school.fish.all(trout => trout.distress > 0.5)
}

test "trout outlast a lake that's been filled in, and find the next one" {
  var world = World(), school = School()
  for _ in 0..30 {
    for x in 0..basin.width { world.basin.carve(F64(x), -5.0) }
  }

  run(edit world, edit school, 200)
  expect world.lake.columns.all(column => column.depth() == 0)

  for _ in 0..30 { world.basin.carve(80.0, 20.0) }
  run(edit world, edit school, 400)
  expect school.fish.all(trout => world.cell_at(trout.at.x, trout.at.y) is not none)
}
