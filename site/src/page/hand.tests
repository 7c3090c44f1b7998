import shading { vec2 }

const window = Stage(1600, 1000)

fn in_lake(x: F32, y: F32) -> Vec2 { window.from_cells(vec2(x, y)) / window.size }

fn dragged(from: Vec2, to: Vec2) -> World {
  var world = World(), hand = Hand()
  for touch in [Touch.press(from), :move(to)] { hand.follow(1, touch, edit world, window) }
  for _ in 0..60 {
    hand.work(edit world, window)
    world.basin.step(edit world.lake)
  }

  world
}

test "a drag in the sky or the water raises wind, and leaves the bed and the sun alone" {
  y: F32 = each(-15, 5)
  world = dragged(in_lake(50, y), in_lake(30, y))
  expect world.wind.speeds()[30] < -0.9
  expect world.basin == World().basin and world.sun == World().sun
}

test "a drag from the bed digs it out or fills it in, and raises no wind" {
  expect dragged(in_lake(15.5, 8), in_lake(15.5, 25)).lake.columns[15].depth() == 25
  filled = dragged(in_lake(50.5, 36), in_lake(50.5, 10))
  expect filled.lake.columns[50].depth() == 10 and filled.wind.average() == 0.0
}

test "the sun follows a drag, wherever on it that starts" {
  off_center = vec2(0, each(0.0, 0.04))
  from = window.sun_place(F32(World().sun.height())) / window.size
  world = dragged(from + off_center, window.sun_place(0.25) / window.size + off_center)
  expect (world.sun.height() - 0.25).abs() < 0.001
}

test "moving without pressing does nothing" {
  var world = World(), hand = Hand()
  for touch in [Touch.press(in_lake(50, 5)), :release, :move(in_lake(20, 30))] {
    hand.follow(1, touch, edit world, window)
  }

  hand.work(edit world, window)
  expect world.basin == World().basin and world.wind.average() == 0.0
}
