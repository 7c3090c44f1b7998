import ./sample_lakes { all_trout_lost, no_lake, pool_with_ice }
import ./world { World }

fn obstacles(world: World) -> List<Obstacle?> {
  Chore.all.map(chore => obstacle_to(chore, world, all_trout_lost()))
}

test "no chore can be done without open water" {
  expect obstacles(no_lake()).all(found => found == :no_lake)
  expect obstacles(pool_with_ice(4)).all(found => found == :ice)
}

test "runoff needs something on the land, and a dredge needs mud under open water" {
  var world = World()
  expect obstacles(world) == [none, none, none, none]
  for _ in 0..6 { world.lake.run_off() }
  expect obstacles(world) == [:empty_land, none, none, none]

  // All of this lake's mud is under dry land, and its new water has no oxygen.
  expect obstacles(pool_with_ice(3)) == [none, :no_mud, :bad_water, none]
}

test "a lake that has all its trout can't be stocked" {
  expect obstacle_to(:stock, World(), School(World())) == :none_lost
}

test "aerating needs open water with under 8 mg/L, whatever the water under the ice has" {
  var world = each(World(), pool_with_ice(3))
  for _ in 0..4 {
    expect obstacle_to(:aerate, world, all_trout_lost()) is none
    world.lake.aerate()
  }

  expect obstacle_to(:aerate, world, all_trout_lost()) == :enough_oxygen
}
