import ./basin { width }
import ./currents { blown }
import ./sample_lakes { layered_lake }

test "in still water, only a seep of heat crosses between the layers" {
  lake = layered_lake(22.0, 6.0)
  for y, asked in trades(lake, Currents(), [0.0; width])[50] {
    expect asked == Trades { down: Trade { heat: if y == 9 { 4800 } else { 0 } } }
  }
}

test "a current takes as much from even water as it brings" {
  lake = layered_lake(10.0, 10.0)
  asked = trades(lake, blown(lake, 1.0), [1.0; width])
  (out, above, left) = (asked[40][1], asked[40][0], asked[39][1])
  expect out.right.heat.abs() > 10_000
  expect (out.down.heat + out.right.heat - above.down.heat - left.right.heat).abs() <= 2
}

test "waves stir the top layer, and stop at the thermocline" {
  stirring = stirring_by_wind(layered_lake(22.0, 6.0).columns[50], 0.4)
  expect stirring[0] > 0.2 and stirring[8] > 0.2
  expect stirring[9..].all(mixing => mixing < 0.05)
}

test "a current carries from upstream" {
  expect crossing(100, 100, 900, 900, 0.25, 0.0) == 25
  expect crossing(100, 100, 900, 900, -0.25, 0.0) == -225
}
