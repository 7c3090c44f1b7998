import ../sim/sample_lakes { pool_start, pool_with_ice }
import ../sim/world { World }

test "bubbles start in just the open columns" {
  var bubbles = Bubbles()
  bubbles.blow(pool_with_ice(3).lake)
  [bubble] = bubbles.rising else panic("one cell of water is open")
  expect bubble.from.x.floor() == F32(pool_start + 3)
}

test "bubbles rise through the whole depth of the lake, and are gone in two seconds" {
  world = World()
  var bubbles = Bubbles()
  bubbles.blow(world.lake)
  starts = bubbles.rising.map(bubble => bubble.from.to_f64())
  expect starts.all(at => world.cell_at(at.x, at.y) is not none)
  expect starts.any(at => at.y < 5.0) and starts.any(at => at.y > 30.0)

  bubbles.rise(0.5)
  expect bubbles.rising.size > 100
  expect bubbles.rising.all(bubble => 0 < bubble.place().y < bubble.from.y - 2)
  bubbles.rise(1.5)
  expect bubbles.rising.is_empty()
}
