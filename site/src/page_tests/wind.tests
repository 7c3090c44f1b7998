// Making wind, and what it does to the layers.
import test_tabs { wait }
import ./helpers/colors { color_in_lake, is_flaming }
import ./helpers/driving { open_lake, skip, stroke }

with test_tabs

test "a drag across the sky raises a wind, which tilts the layers" {
  set_time_limit(12m)

  tab = open_lake(is_drawn: true)
  tab.click("Heat")
  wait(70ms)
  expect is_flaming(color_in_lake(tab, 27.0, 4.5))
    and not is_flaming(color_in_lake(tab, 74.0, 10.5))
  for left in [0.1, 0.3, 0.5] { stroke(tab, (left, 0.3), (left + 0.25, 0.3)) }
  skip(tab, 1s)
  expect not is_flaming(color_in_lake(tab, 27.0, 4.5))
    and is_flaming(color_in_lake(tab, 74.0, 10.5))
}
