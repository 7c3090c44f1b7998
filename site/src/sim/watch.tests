import ../rules/cell { Cell }
import ../rules/lake { Lake }
import ./basin { max_depth }

// The deep lake with plenty of oxygen, but for its very lowest row.
fn with_bottom_at(oxygen: Amount) -> World {
  world = World()
  layers = List.filled_by(max_depth, row => Cell {
    oxygen: if row == 34 { oxygen } else { 9 * milligram },
  })

  World { ..world, lake: Lake(world.basin.cell_depths(), layers) }
}

test "the bottom starts stale, is fresh from 3 mg/L, and is stale again under 1 mg/L" {
  var watch = Watch(with_bottom_at(200_000))
  expect watch.is_bottom_stale
  for (oxygen, is_stale) in [
    (299_999, true),
    (300_000, false),
    (100_000, false),
    (99_999, true),
    (100_000, true),
  ] {
    watch.look(with_bottom_at(oxygen))
    expect watch.is_bottom_stale == is_stale
  }
}

// A pool that's four columns wide unless it's said to be narrower, with ice on this many of them.
pub fn pool_with_ice(iced: Int, wet: Int = 4) -> World {
  world = World()
  var lake = Lake([0; basin.width], [])
  for k in 0..wet {
    lake.dig(Size(world.deepest_column() + k), if k < iced { 1 } else { 0 })
  }

  World { ..world, lake }
}

fn after(edit watch: Watch, steps: Int, world: World) -> IceExtent {
  for _ in 0..steps { watch.step(world) }
  watch.reported_ice
}

test "an open lake is called partly frozen once more than half of it is" {
  var watch = Watch(pool_with_ice(0))
  expect after(edit watch, 100, pool_with_ice(2)) == :open
  expect after(edit watch, 1, pool_with_ice(each(3, 4))) == :partial
}

test "a partly frozen lake has to be all open or all sealed for a second running" {
  (iced, extent) = each((0, IceExtent.open), (4, IceExtent.frozen_over))
  var watch = Watch(pool_with_ice(3))
  expect after(edit watch, 100, pool_with_ice(1)) == :partial
  expect after(edit watch, 60, pool_with_ice(iced)) == :partial

  // One step of anything else starts the second again, and no time passes during a pause.
  expect after(edit watch, 1, pool_with_ice(each(1, 3, 4 - iced))) == :partial
  expect after(edit watch, 60, pool_with_ice(iced)) == :partial
  watch.look(pool_with_ice(iced))
  expect watch.reported_ice == :partial
  expect after(edit watch, 1, pool_with_ice(iced)) == extent
}

test "a sealed lake that opens is called partly frozen at once, even if all its ice goes" {
  var watch = Watch(pool_with_ice(4))
  expect after(edit watch, 60, pool_with_ice(4)) == :frozen_over
  expect after(edit watch, 1, pool_with_ice(each(0, 3))) == :partial
}

test "a new lake takes nothing from the ice of one that was filled in" {
  var watch = Watch(pool_with_ice(4))
  _ = after(edit watch, each(1, 60), pool_with_ice(4))
  watch.look(pool_with_ice(0, wet: 0))
  expect after(edit watch, 1, pool_with_ice(0)) == :open
}
