import ./watch { pool_with_ice }
import ./world { World }

fn obstacles(world: World) -> List<Obstacle?> {
  Chore.all.map(chore => obstacle_to(chore, world.lake))
}

test "no chore can be done without open water" {
  expect obstacles(pool_with_ice(0, wet: 0)).all(found => found == :no_lake)
  expect obstacles(pool_with_ice(4)).all(found => found == :ice)
}

test "runoff needs something on the land, and a dredge needs mud under open water" {
  var world = World()
  expect obstacles(world) == [none, none]
  for _ in 0..6 { world.lake.run_off() }
  expect obstacles(world) == [:empty_land, none]

  // All of this lake's mud is under dry land.
  expect obstacles(pool_with_ice(3)) == [none, :no_mud]
}
