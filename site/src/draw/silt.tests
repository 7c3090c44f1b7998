import ../sim/sample_lakes { pool_with_ice }
import ../sim/world { World }

test "mud rises from the bed to dry land, and only where there's some to lift" {
  var silt = Silt()
  silt.lift_out(pool_with_ice(3).lake)
  expect silt.grains.is_empty()

  world = World()
  silt.lift_out(world.lake)
  expect silt.grains.size > 300
  for grain in silt.grains {
    (start, end) = (grain.place_at(0).to_f64(), grain.place_at(1).to_f64())
    expect world.cell_at(start.x, start.y - 1.0) is not none
      and world.cell_at(start.x, start.y) is none
    expect end.y < 0.0 and world.cell_at(end.x, 0.0) is none
  }

  silt.settle(2.5)
  expect silt.grains.is_empty()
}
