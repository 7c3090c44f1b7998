import shading { vec2 }
import ../sim/basin { Basin }
import ../sim/sun { Sun }

const window = Stage(1600, 1000)

fn in_lake(x: F32, y: F32) -> Vec2 { window.from_cells(vec2(x, y)) / window.size }

fn dragged(from: Vec2, to: Vec2) -> World {
  var world = World(), hand = Hand()
  for touch in [Touch.press(from), :move(to)] { hand.follow(1, touch, edit world, window) }
  for _ in 0..60 {
    hand.work(edit world, window)
    world.basin.step(edit world.lake)
  }

  world
}

test "a drag in the sky or the water raises wind, and leaves the bed and the sun alone" {
  y: F32 = each(-15, 5)
  world = dragged(in_lake(50, y), in_lake(30, y))
  expect world.wind.speeds()[30] < -0.9
  expect world.basin == World().basin and world.sun == World().sun
}

test "a drag from the bed digs it out or fills it in, and raises no wind" {
  expect dragged(in_lake(15.5, 8), in_lake(15.5, 25)).lake.columns[15].depth() == 25
  filled = dragged(in_lake(50.5, 36), in_lake(50.5, 10))
  expect filled.lake.columns[50].depth() == 10 and filled.wind.average() == 0.0
}

test "the sun follows a drag, wherever on it that starts" {
  off_center = vec2(0, each(0.0, 0.04))
  from = window.sun_place(F32(World().sun.height())) / window.size
  world = dragged(from + off_center, window.sun_place(0.25) / window.size + off_center)
  expect (world.sun.height() - 0.25).abs() < 0.001
}

test "moving without pressing does nothing" {
  var world = World(), hand = Hand()
  for touch in [Touch.press(in_lake(50, 5)), :release, :move(in_lake(20, 30))] {
    hand.follow(1, touch, edit world, window)
  }

  hand.work(edit world, window)
  expect world.basin == World().basin and world.wind.average() == 0.0
}

// A stretch of a drag, in steps of the slider's 50. It ends by wobbling short of its tip.
type Leg { steps: Int where 6 <= it <= 20, slips: List<Slip> }
type Slip = Int where 0 <= it <= 5

fn at_notch(notch: Int) -> Vec2 { window.sun_place(F32(notch) / 50) / window.size }

// The legs go up and down by turns, and each is too long to be a slip.
test "the year goes the way of a drag's last leg, however the hand wobbles along it" (
  legs: List<Leg>,
  starts_up: Bool,
) {
  var world = World { ..World(), sun: Sun(each(0.25, 0.75)) }, hand = Hand()
  hand.follow(1, :press(at_notch(25)), edit world, window)
  var notch = 25, way = if starts_up { 1 } else { -1 }
  for leg in legs {
    tip = notch + leg.steps * way
    if not (0 < tip < 50) { return }
    for slip in [0] + leg.slips {
      // Passing where the drag began is no slip.
      if (tip - 25) * (tip - slip * way - 25) < 0 { continue }
      hand.follow(1, :move(at_notch(tip - slip * way)), edit world, window)
      expect (world.sun.height() * 50.0 - F64(tip - slip * way)).abs() < 0.001
      var later = copy world.sun
      later.step(false)
      expect (later.height() - world.sun.height()) * F64(way) > 0.0
    }

    (notch, way) = (tip, -way)
  }
}

// A pointer is up to 11 pixels from its press, in a picture that's about 600 high. That grows and
// shrinks by a line as the caption under it changes.
type Wobble {
  across: Int where -8 <= it <= 8,
  down: Int where -8 <= it <= 8,
  growth: Int where -20 <= it <= 20,
}

test "a press that only wobbles carves nothing and is only pointing, anywhere below the sun" (
  place: [u8; 2],
  wobbles: List<Wobble>,
) {
  pressed = vec2(F32(place[0]) * 3, 580 - F32(place[1]) * 1.5)
  var world = World(), hand = Hand()
  hand.follow(1, :press(pressed / vec2(768, 600)), edit world, Stage(768, 600))
  hand.work(edit world, Stage(768, 600))
  for wobble in wobbles {
    (at, high) = (pressed + vec2(F32(wobble.across), F32(wobble.down)), 600 + wobble.growth)
    hand.follow(1, :move(at / vec2(768, F32(high))), edit world, Stage(768, high))
    hand.work(edit world, Stage(768, high))
  }

  expect world.basin == Basin(:deep) and hand.tool_at_work() is none
}

test "a drag can start just above the bed, and carves once it's past a tremor" {
  from = in_lake(50.5, F32(World().basin.depth_at(50.5)) - 1)
  expect dragged(from, from - vec2(0, 0.019)).basin == Basin(:deep)
  expect dragged(from, from - vec2(0, 0.021)).lake.columns[50].depth() == 32
}
