import ../rules/amount { degree }
import ./sample_lakes { freeze, layered_lake }

pub fn blown(lake: Lake, wind: F64) -> Currents {
  var currents = Currents()
  for _ in 0..60 { currents.step(lake, [wind; width]) }
  currents
}

test "level layers make no current without wind" {
  expect blown(layered_lake(22.0, 6.0), 0.0).stream.all(stream => stream == 0.0)
}

test "wind drives the surface along with it, and the deep water back" {
  wind = each(-0.5, 0.5)
  currents = blown(layered_lake(4.0, 4.0), wind)
  expect currents.velocity(50.0, 0.5).0 * wind > 0.02
  expect currents.velocity(50.0, 25.0).0 * wind < 0.0
}

test "wind can't reach water through ice" {
  var lake = layered_lake(0.0, 0.0)
  freeze(edit lake, -20.0)
  expect blown(lake, 1.0).stream.all(stream => stream == 0.0)
}

test "the wildest wind keeps to the top speed, and out of the ground" {
  lake = layered_lake(4.0, 4.0)
  currents = blown(lake, 50.0)
  for x in 0..width - 1 {
    for y in 0..max_depth {
      expect currents.rightward(x, y).abs() <= top_speed + 1e-9
      if y >= floor_at(lake, x + 1) { expect currents.rightward(x, y) == 0.0 }
      if y + 1 >= lake.columns[x].depth() { expect currents.downward(x, y) == 0.0 }
    }
  }
}

// Currents go by `buoyancy` and overturning by `is_heavier_than`, so they mustn't disagree.
test "the heavier of two cells is the less buoyant" {
  heats = List.filled_by(121, k => k * degree / 4) + [4 * degree - 1, 4 * degree + 2]
  for a in heats.map(heat => Cell { heat }) {
    for b in heats.map(heat => Cell { heat }) {
      expect a.is_heavier_than(b) == (buoyancy(a) < buoyancy(b))
    }
  }
}
