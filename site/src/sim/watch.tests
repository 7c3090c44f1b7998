import ../rules/cell { Cell }
import ../rules/lake { Lake }
import ./basin { max_depth }

// The deep lake with plenty of oxygen, but for its very lowest row.
fn with_bottom_at(oxygen: Amount) -> World {
  world = World()
  layers = List.filled_by(max_depth, row => Cell {
    oxygen: if row == 34 { oxygen } else { 9 * milligram },
  })

  World { ..world, lake: Lake(world.basin.cell_depths(), layers) }
}

test "the bottom starts stale, is fresh from 3 mg/L, and is stale again under 1 mg/L" {
  var watch = Watch(with_bottom_at(200_000))
  expect watch.is_bottom_stale
  for (oxygen, is_stale) in [
    (299_999, true),
    (300_000, false),
    (100_000, false),
    (99_999, true),
    (100_000, true),
  ] {
    watch.look(with_bottom_at(oxygen))
    expect watch.is_bottom_stale == is_stale
  }
}
