import ./basin { Shape }
import ./sample_lakes { all_trout_lost, fill_in, freeze, fresh_in_rows }

fn depth_under(world: World, at: Point) -> F64 {
  F64(world.lake.columns[at.x.to_int() else panic("a trout is nowhere")].depth())
}

// After every step, each trout has to be in the water, and to have swum there if it could. Those
// that are spared never build up strain, so that their swimming can be watched in bad water.
fn run(edit world: World, edit school: School, steps: Int, are_spared: Bool = false) {
  for _ in 0..steps {
    if are_spared {
      for edit trout in school.fish { trout.health = :alive(0) }
    }

    before = school.fish.map(trout => trout.at)
    world.step(is_sun_held: true)
    school.step(world)
    expect school.dead.all(dead => 0.0 <= dead.trout.at.y < depth_under(world, dead.trout.at))
    for k, trout in school.fish {
      if not trout.is_alive() { continue }
      expect 0.0 <= trout.at.y < depth_under(world, trout.at)
      expect depth_under(world, before[k]) == 0.0 or (trout.at.x - before[k].x).abs() < 1.0
    }
  }
}

test "trout leave warm water and stale water for the band between" {
  var world = World(), school = School(world)
  for k, edit trout in school.fish {
    trout.at = vec2(45.0 + F64(k), if k % 2 == 0 { 2.0 } else { 30.0 })
  }

  expect school.fish.all(trout => comfort(world, trout.at) < 0.0)

  run(edit world, edit school, 500)
  expect school.fish.all(trout => comfort(world, trout.at) >= 0.0)
}

test "trout stay in the water when the lake shrinks, and languish in a warm pond" {
  set_time_limit(2m)

  var world = World(), school = School(world)
  world.basin.reshape(:pond)
  run(edit world, edit school, 1800, are_spared: true)
  expect school.fish.all(trout => world.cell_at(trout.at.x, trout.at.y) is not none)
  expect school.fish.all(trout => trout.distress > 0.5)
}

test "trout are stranded by a lake that's filled in, and the next one doesn't bring them back" {
  var world = World(), school = School(world)
  for _ in 0..30 {
    for x in 0..basin.width { world.basin.carve(F64(x), -5.0) }
  }

  run(edit world, edit school, 200)
  expect world.lake.columns.all(column => column.depth() == 0)
  stranded = Census { alive: 0, heat: 0, stale_water: 0, stranded: 13 }
  expect school.census() == stranded

  for _ in 0..30 { world.basin.carve(80.0, 20.0) }
  run(edit world, edit school, 400)
  expect world.lake.columns[80].depth() == 20 and school.census() == stranded
}

// The deep lake, with one trout in the stale water at its bottom, a step from death.
fn school_with_one_dying(world: World) -> School {
  var school = School(world)
  school.fish[0] = Trout { ..school.fish[0], at: vec2(50.0, 30.0), health: :alive(599) }
  school
}

test "a dead trout rises for five seconds and is gone, and good water doesn't revive it" {
  var world = World(), school = school_with_one_dying(world)
  run(edit world, edit school, 1)
  expect school.dead.size == 1

  run(edit world, edit school, 299)
  [carcass] = school.dead else panic("it has faded too soon")
  expect carcass.trout.at.y < 20.0 and suits_at(world, carcass.trout.at)

  run(edit world, edit school, 1)
  expect school.dead.is_empty()
  expect school.census() == Census { alive: 12, heat: 0, stale_water: 1, stranded: 0 }
}

test "a dead trout keeps out of a bed that rises during a pause, and goes with the lake" {
  var world = World(), school = school_with_one_dying(world)
  run(edit world, edit school, 1)
  fill_in(edit world)
  while world.lake.columns.any(column => column.depth() > 0) {
    [carcass] = school.dead else panic("it has gone too soon")
    expect 0.0 <= carcass.trout.at.y < depth_under(world, carcass.trout.at)
    expect school.census().alive == 12
    world.basin.step(edit world.lake)
    school.follow_bed(world)
  }

  expect school.dead.is_empty()
  expect school.census() == Census { alive: 0, heat: 0, stale_water: 1, stranded: 12 }
}

test "trout keep to their own sides of an island, and go on swimming in deep water" {
  set_time_limit(2m)

  var world = World(), school = School(world)
  for _ in 0..30 { world.basin.carve(49.0, -8.0) }
  run(edit world, edit school, 100)
  expect world.lake.columns[49].depth() == 0
  sides = school.fish.map(trout => trout.at.x < 49.0)
  expect sides.has(true) and sides.has(false)

  var swum = List.filled(school_size, 0.0), steps_in_shallows = 0
  for _ in 0..900 {
    before = school.fish.map(trout => trout.at.x)
    run(edit world, edit school, 1)
    expect school.fish.map(trout => trout.at.x < 49.0) == sides
    for k, trout in school.fish { swum[k] += (trout.at.x - before[k]).abs() }
    steps_in_shallows += school.fish.count(trout => depth_under(world, trout.at) < 3.0)
  }

  expect swum.all(distance => distance > 10.0) and steps_in_shallows < 10
}

type Across = Int where 10 <= it <= 86
type Earthwork = heap(Across) | scoop(Across) | reshape(Shape)

test "however the bed is carved, trout are in the water after every step" (works: [Earthwork; 3]) {
  set_time_limit(10m)

  var world = World(), school = School(world)
  for work in works {
    match work {
      :heap(x) => for _ in 0..30 { world.basin.carve(F64(x), -20.0) }
      :scoop(x) => world.basin.carve(F64(x), 15.0)
      :reshape(shape) => world.basin.reshape(shape)
    }

    run(edit world, edit school, 45)
  }
}

// Levels the bed at a depth, lets the trout settle, and then watches them for 15 seconds.
// They're sluggish under a high sun, which makes a shallow lake too warm for them.
fn expect_trout_to_roam(depth: F64, is_warm: Bool) {
  var world = World(), school = School(world)
  if not is_warm { world.sun.move_to(0.5) }
  for _ in 0..30 {
    for x in 10..86 { world.basin.carve(F64(x), depth) }
  }

  run(edit world, edit school, 300, are_spared: true)
  var swum = List.filled(school_size, 0.0)
  for _ in 0..900 {
    before = school.fish.map(trout => trout.at.x)
    run(edit world, edit school, 1, are_spared: true)
    for k, trout in school.fish { swum[k] += (trout.at.x - before[k]).abs() }
  }

  places = school.fish.map(trout => trout.at.x).sorted()
  expect places[school_size - 1] - places[0] > 15.0
  expect swum.all(distance => distance > (if is_warm { 5.0 } else { 10.0 }))
}

test "trout don't pile up in a lake that's all shallows" {
  set_time_limit(2m)

  expect_trout_to_roam(2.5, true)
}

test "trout spread out and keep swimming in a lake of any depth" {
  set_time_limit(10m)

  expect_trout_to_roam(each(0.7, 1.5, 3.2, 4.0, 6.5, 15.0), each(false, true))
}

test "stocking replaces the lost, and leaves the survivors and the fading dead as they are" {
  var world = World(), school = school_with_one_dying(world)
  school.fish[1].health = :alive(300)
  run(edit world, edit school, 1)
  (survivors, dead) = (school.living(), copy school.dead)
  school.stock(world)
  expect school.census() == Census { alive: 13, heat: 0, stale_water: 0, stranded: 0 }
  expect school.fish[0].health == :alive(0) and suits_at(world, school.fish[0].at)
  expect school.fish[1..] == survivors and school.dead == dead and dead.size == 1
}

test "trout that are stocked in a thin layer of good water aren't pushed out of it" {
  row = each(0, 1, 20, 34)
  world = fresh_in_rows(row, row + 1)
  var school = all_trout_lost()
  school.stock(world)
  school.follow_bed(world)
  expect school.living().map(trout => shore.row_of(trout.at.y)) == [row; 13]

  // One that's at the layer's very edge may swim over it, which is far slower than a push.
  before = school.fish.map(trout => trout.at)
  school.step(world)
  for k, trout in school.fish {
    expect trout.health == :alive(0) or (trout.at - before[k]).length() < 0.1
  }
}

test "no trout is stocked under ice, however good the water is there" {
  var world = fresh_in_rows(5, 6), school = all_trout_lost()
  freeze(edit world.lake, -400.0, spared: 60)
  expect world.lake.columns[59].is_frozen() and suits_trout(world.lake.columns[59].cells[5])
  school.stock(world)
  expect school.living().map(trout => column_of(trout.at.x)) == [60; 13]
}
