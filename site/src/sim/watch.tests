import ./sample_lakes { fresh_in_rows, no_lake, pool_with_ice }

test "the bottom starts stale, is fresh from 3 mg/L, and is stale again under 1 mg/L" {
  var watch = Watch(fresh_in_rows(0, 34, elsewhere: 200_000))
  expect watch.is_bottom_stale
  for (oxygen, is_stale) in [
    (299_999, true),
    (300_000, false),
    (100_000, false),
    (99_999, true),
    (100_000, true),
  ] {
    watch.look(fresh_in_rows(0, 34, elsewhere: oxygen))
    expect watch.is_bottom_stale == is_stale
  }
}

fn after(edit watch: Watch, steps: Int, world: World) -> IceExtent {
  for _ in 0..steps { watch.step(world) }
  watch.reported_ice
}

test "an open lake is called partly frozen once more than half of it is" {
  var watch = Watch(pool_with_ice(0))
  expect after(edit watch, 100, pool_with_ice(2)) == :open
  expect after(edit watch, 1, pool_with_ice(each(3, 4))) == :partial
}

test "a partly frozen lake has to be all open or all sealed for a second running" {
  (iced, extent) = each((0, IceExtent.open), (4, IceExtent.frozen_over))
  var watch = Watch(pool_with_ice(3))
  expect after(edit watch, 100, pool_with_ice(1)) == :partial
  expect after(edit watch, 60, pool_with_ice(iced)) == :partial

  // One step of anything else starts the second again, and no time passes during a pause.
  expect after(edit watch, 1, pool_with_ice(each(1, 3, 4 - iced))) == :partial
  expect after(edit watch, 60, pool_with_ice(iced)) == :partial
  watch.look(pool_with_ice(iced))
  expect watch.reported_ice == :partial
  expect after(edit watch, 1, pool_with_ice(iced)) == extent
}

test "a sealed lake that opens is called partly frozen at once, even if all its ice goes" {
  var watch = Watch(pool_with_ice(4))
  expect after(edit watch, 60, pool_with_ice(4)) == :frozen_over
  expect after(edit watch, 1, pool_with_ice(each(0, 3))) == :partial
}

test "a new lake takes nothing from the ice of one that was filled in" {
  var watch = Watch(pool_with_ice(4))
  _ = after(edit watch, each(1, 60), pool_with_ice(4))
  watch.look(no_lake())
  expect after(edit watch, 1, pool_with_ice(0)) == :open
}
