import ./trout { School, depth_under, run, school_at, school_size }

test "trout leave warm water and stale water for the band between" {
  places =
    List.filled_by(school_size, k => vec2(45.0 + F64(k), if k % 2 == 0 { 2.0 } else { 30.0 }))
  var world = World(), school = school_at(world, places)
  expect school.fish.all(trout => comfort(world, trout.at) < 0.0)

  run(edit world, edit school, 500)
  expect school.fish.all(trout => comfort(world, trout.at) >= 0.0)
}

test "trout keep to their own sides of an island, and go on swimming in deep water" {
  set_time_limit(2m)

  var world = World(), school = School(world)
  for _ in 0..30 { world.basin.carve(49.0, -8.0) }
  run(edit world, edit school, 100)
  expect world.lake.columns[49].depth() == 0
  sides = school.fish.map(trout => trout.at.x < 49.0)
  expect sides.has(true) and sides.has(false)

  var swum = List.filled(school_size, 0.0), steps_in_shallows = 0
  for _ in 0..900 {
    before = school.fish.map(trout => trout.at.x)
    run(edit world, edit school, 1)
    expect school.fish.map(trout => trout.at.x < 49.0) == sides
    for k, trout in school.fish { swum[k] += (trout.at.x - before[k]).abs() }
    steps_in_shallows += school.fish.count(trout => depth_under(world, trout.at) < 3.0)
  }

  expect swum.all(distance => distance > 10.0) and steps_in_shallows < 10
}

// Levels the bed at a depth, lets the trout settle, and then watches them for 15 seconds.
// They're sluggish under a high sun, which makes a shallow lake too warm for them.
fn expect_trout_to_roam(depth: F64, is_warm: Bool) {
  var world = World(), school = School(world)
  if not is_warm { world.sun.move_to(0.5) }
  for _ in 0..30 {
    for x in 10..86 { world.basin.carve(F64(x), depth) }
  }

  run(edit world, edit school, 300, are_spared: true)
  var swum = List.filled(school_size, 0.0)
  for _ in 0..900 {
    before = school.fish.map(trout => trout.at.x)
    run(edit world, edit school, 1, are_spared: true)
    for k, trout in school.fish { swum[k] += (trout.at.x - before[k]).abs() }
  }

  places = school.fish.map(trout => trout.at.x).sorted()
  expect places[school_size - 1] - places[0] > 15.0
  expect swum.all(distance => distance > (if is_warm { 5.0 } else { 10.0 }))
}

test "trout don't pile up in a lake that's all shallows" {
  set_time_limit(2m)

  expect_trout_to_roam(2.5, true)
}

test "trout spread out and keep swimming in a lake of any depth" {
  set_time_limit(10m)

  expect_trout_to_roam(each(0.7, 1.5, 3.2, 4.0, 6.5, 15.0), each(false, true))
}
