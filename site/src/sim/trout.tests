import ./basin { Shape }
import ./sample_lakes { all_trout_lost, fill_in, freeze, fresh_in_rows }

pub fn depth_under(world: World, at: Point) -> F64 {
  F64(world.lake.columns[at.x.to_int() else panic("a trout is nowhere")].depth())
}

// After every step, each trout has to be in the water, and to have swum there if it could. Those
// that are spared never build up strain, so that their swimming can be watched in bad water.
pub fn run(edit world: World, edit school: School, steps: Int, are_spared: Bool = false) {
  for _ in 0..steps {
    if are_spared {
      for edit trout in school.fish { trout.health = :alive(0) }
    }

    before = school.fish.map(trout => trout.at)
    world.step(is_sun_held: true)
    school.step(world)
    expect school.dead.all(dead => 0.0 <= dead.trout.at.y < depth_under(world, dead.trout.at))
    for k, trout in school.fish {
      if not trout.is_alive() { continue }
      expect 0.0 <= trout.at.y < depth_under(world, trout.at)
      expect depth_under(world, before[k]) == 0.0 or (trout.at.x - before[k].x).abs() < 1.0
    }
  }
}

pub fn school_at(world: World, places: [Point]) -> School {
  var school = School(world)
  for k, edit trout in school.fish { trout.at = places[k] }
  school
}

test "trout stay in the water when the lake shrinks, and languish in a warm pond" {
  set_time_limit(2m)

  var world = World(), school = School(world)
  world.basin.reshape(:pond)
  run(edit world, edit school, 1800, are_spared: true)
  expect school.fish.all(trout => world.cell_at(trout.at.x, trout.at.y) is not none)
  expect school.fish.all(trout => trout.distress > 0.5)
}

test "trout are stranded by a lake that's filled in, and the next one doesn't bring them back" {
  var world = World(), school = School(world)
  for _ in 0..30 {
    for x in 0..basin.width { world.basin.carve(F64(x), -5.0) }
  }

  run(edit world, edit school, 200)
  expect world.lake.columns.all(column => column.depth() == 0)
  stranded = Census { alive: 0, heat: 0, stale_water: 0, stranded: 13 }
  expect school.census() == stranded

  for _ in 0..30 { world.basin.carve(80.0, 20.0) }
  run(edit world, edit school, 400)
  expect world.lake.columns[80].depth() == 20 and school.census() == stranded
}

// The deep lake, with one trout in the stale water at its bottom, a step from death.
fn school_with_one_dying(world: World) -> School {
  var school = School(world)
  school.fish[0] = Trout { ..school.fish[0], at: vec2(50.0, 30.0), health: :alive(599) }
  school
}

test "a dead trout rises for five seconds and is gone, and good water doesn't revive it" {
  var world = World(), school = school_with_one_dying(world)
  run(edit world, edit school, 1)
  expect school.dead.size == 1

  run(edit world, edit school, 299)
  [carcass] = school.dead else panic("it has faded too soon")
  expect carcass.trout.at.y < 20.0 and suits_at(world, carcass.trout.at)

  run(edit world, edit school, 1)
  expect school.dead.is_empty()
  expect school.census() == Census { alive: 12, heat: 0, stale_water: 1, stranded: 0 }
}

test "a dead trout keeps out of a bed that rises during a pause, and goes with the lake" {
  var world = World(), school = school_with_one_dying(world)
  run(edit world, edit school, 1)
  fill_in(edit world)
  while world.lake.columns.any(column => column.depth() > 0) {
    [carcass] = school.dead else panic("it has gone too soon")
    expect 0.0 <= carcass.trout.at.y < depth_under(world, carcass.trout.at)
    expect school.census().alive == 12
    world.basin.step(edit world.lake)
    school.follow_bed(world)
  }

  expect school.dead.is_empty()
  expect school.census() == Census { alive: 0, heat: 0, stale_water: 1, stranded: 12 }
}

type Across = Int where 10 <= it <= 86
type Earthwork = heap(Across) | scoop(Across) | reshape(Shape)

test "however the bed is carved, trout are in the water after every step" (works: [Earthwork; 3]) {
  set_time_limit(10m)

  var world = World(), school = School(world)
  for work in works {
    match work {
      :heap(x) => for _ in 0..30 { world.basin.carve(F64(x), -20.0) }
      :scoop(x) => world.basin.carve(F64(x), 15.0)
      :reshape(shape) => world.basin.reshape(shape)
    }

    run(edit world, edit school, 45)
  }
}

test "stocking replaces the lost, and leaves the survivors and the fading dead as they are" {
  var world = World(), school = school_with_one_dying(world)
  school.fish[1].health = :alive(300)
  run(edit world, edit school, 1)
  (survivors, dead) = (school.living(), copy school.dead)
  school.stock(world)
  expect school.census() == Census { alive: 13, heat: 0, stale_water: 0, stranded: 0 }
  expect school.fish[0].health == :alive(0) and suits_at(world, school.fish[0].at)
  expect school.fish[1..] == survivors and school.dead == dead and dead.size == 1
}

test "trout that are stocked in a thin layer of good water aren't pushed out of it" {
  row = each(0, 1, 20, 34)
  world = fresh_in_rows(row, row + 1)
  var school = all_trout_lost()
  school.stock(world)
  school.follow_bed(world)
  expect school.living().map(trout => shore.row_of(trout.at.y)) == [row; 13]

  // One that's at the layer's very edge may swim over it, which is far slower than a push.
  before = school.fish.map(trout => trout.at)
  school.step(world)
  for k, trout in school.fish {
    expect trout.health == :alive(0) or (trout.at - before[k]).length() < 0.1
  }
}

test "no trout is stocked under ice, however good the water is there" {
  var world = fresh_in_rows(5, 6), school = all_trout_lost()
  freeze(edit world.lake, -400.0, spared: 60)
  expect world.lake.columns[59].is_frozen() and suits_trout(world.lake.columns[59].cells[5])
  school.stock(world)
  expect school.living().map(trout => column_of(trout.at.x)) == [60; 13]
}
