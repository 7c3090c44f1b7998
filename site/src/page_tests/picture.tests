// What's drawn of the summer lake and its shores, and the lenses.
import test_tabs { css, wait }
import ./helpers/colors {
  color_in_lake, color_in_picture, colors_along, colors_down, has_speck, is_blue, is_flaming,
  is_painted_red, is_sun,
}
import ./helpers/driving { open_lake, pick_basin, skip, stroke }

with test_tabs

test "summer has green water over blue over purple, on black mud in brown earth" {
  set_time_limit(12m)

  tab = open_lake(is_drawn: true)
  top = color_in_lake(tab, 40.0, 3.0)

  // The middle is hatched in gold, so this takes the water between two of the lines.
  middle = colors_down(tab, 50.0, 20.5, 21.5).min_by(color => color.r) else panic("no colors")
  (bottom, earth) = (color_in_lake(tab, 51.0, 32.5), color_in_lake(tab, 4.0, 13.0))
  expect top.g > 150 and top.g > top.b and top.g > top.r + 30
  expect middle.b > middle.g + 25 and middle.g > middle.r + 25
  expect bottom.b > bottom.g + 15 and bottom.r > bottom.g
  expect earth.r > earth.g > earth.b
  mud = color_in_lake(tab, 51.0, 35.2)
  expect mud.r < 35 and mud.b < mud.r
}

test "the sun shines in a blue sky, over a lake in a green meadow" {
  set_time_limit(12m)

  tab = open_lake(is_drawn: true)
  expect is_sun(color_in_picture(tab, 0.715, 0.062))
  (sky, lake) = (color_in_picture(tab, 0.5, 0.01), color_in_picture(tab, 0.3, 0.41))
  expect sky.b > sky.r + 60 and lake.b > lake.r + 30
  meadow = color_in_picture(tab, 0.035, 0.414)
  expect meadow.g > meadow.r and meadow.g > meadow.b + 30
}

test "the maples on the far shore are green in summer, and turn in fall" {
  set_time_limit(12m)

  tab = open_lake(is_drawn: true)
  summer = colors_along(tab, 0.35, 0.65, 0.317, 25)
  expect not summer.any(is_flaming) and summer.any(color => color.g > color.b + 25)
  skip(tab, 22s)
  expect colors_along(tab, 0.35, 0.65, 0.317, 25).any(is_flaming)
}

test "specks of oxygen and algae glint in the water" {
  set_time_limit(12m)

  expect has_speck(colors_along(open_lake(is_drawn: true), 0.35, 0.7, 0.64, 224), 25)
}

test "a pond goes green with algae, and trees stand on the meadow around it" {
  set_time_limit(12m)

  tab = open_lake()
  pick_basin(tab, "Shallow pond")
  tab.press("h")
  tab.press("f")
  skip(tab, 4s)
  expect tab.is_visible("Stirred to the bottom")

  // Specks, trout and a label's edge may cross a few of these 30 places.
  expect colors_along(tab, 0.3, 0.7, 0.435, 30).count(color => color.g > color.b + 35) >= 25

  // A spruce is far darker than the grass behind it.
  expect colors_along(tab, 0.0, 0.07, 0.36, 20).any(color => color.g < 100)
}

test "a red boat floats on the lake, and weeds grow in the shallows" {
  set_time_limit(12m)

  tab = open_lake(is_drawn: true)
  expect is_painted_red(color_in_lake(tab, 36.0, -0.2))
  expect colors_along(tab, 0.11, 0.15, 0.465, 36)
    .any(color => color.g > color.b + 25 and color.r < 70)
}

test "the boat is in view two seconds after an island is raised beside it, even during a pause" {
  set_time_limit(12m)

  tab = open_lake(is_paused: each(false, true))
  stroke(tab, (0.4, 0.95), (0.4, 0.3))
  skip(tab, 1400ms)
  expect not is_blue(color_in_lake(tab, 37.0, 15.0))
  expect colors_along(tab, 0.1, 0.7, 0.417, 40).any(is_painted_red)
}

test "each lens colors the water by its own measure, and has a legend" {
  set_time_limit(12m)

  tab = open_lake(is_drawn: true)
  expect tab.count(css(".legend")) == 0
  tab.click("Heat")
  wait(70ms)
  (warm, cold) = (color_in_lake(tab, 38.0, 2.0), color_in_lake(tab, 50.0, 28.0))
  expect warm.r > warm.b + 100 and cold.b > cold.r + 100
  expect tab.texts(css(".legend span")) == ["0 °C", "25 °C"]

  tab.press("3")
  wait(70ms)
  (fresh, stale) = (color_in_lake(tab, 38.0, 2.0), color_in_lake(tab, 50.0, 30.0))
  expect fresh.b > 180 and stale.b < 90 and tab.is_visible("14 mg/L")

  tab.click("Nutrients")
  wait(70ms)
  expect color_in_lake(tab, 50.0, 30.0).r > color_in_lake(tab, 38.0, 2.0).r + 150
}
