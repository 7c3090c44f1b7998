// Making wind, and what it does to the layers.
import test_tabs { wait }
import ./helpers/colors { color_in_lake, is_flaming }
import ./helpers/driving { open_lake, press, skip, stroke, tab_to_picture }
import ./helpers/places { in_cell }
import ./helpers/words { read_by_mouse, reading }

with test_tabs

test "a drag across the sky raises a wind, which tilts the layers" {
  set_time_limit(12m)

  tab = open_lake(is_drawn: true)
  tab.click("Heat")
  wait(70ms)
  expect is_flaming(color_in_lake(tab, 27.0, 4.5))
    and not is_flaming(color_in_lake(tab, 74.0, 10.5))
  for left in [0.1, 0.3, 0.5] { stroke(tab, (left, 0.3), (left + 0.25, 0.3)) }
  skip(tab, 1s)
  expect not is_flaming(color_in_lake(tab, 27.0, 4.5))
    and is_flaming(color_in_lake(tab, 74.0, 10.5))
}

test "A and D pile the warm water downwind, and leave the wind's hint" {
  set_time_limit(12m)

  (key, upwind, downwind) = each(("d", 27, 74), ("a", 74, 27))
  tab = open_lake(width: 1280, height: 720, is_paused: true)
  tab.press("p")
  press(tab, key, times: 3)
  wait(2s)
  tab.press("p")
  expect read_by_mouse(tab, in_cell(tab, upwind, 7)).last() == "Good for trout"
  expect read_by_mouse(tab, in_cell(tab, downwind, 7)).last() == "Too warm for trout"
  expect tab.is_visible("Drag to make wind")
}

test "on a phone, it takes two steps of an arrow key to turn a reading into a wind" {
  set_time_limit(12m)

  tab = open_lake(width: 1280, height: 720, is_paused: true)
  tab.resize(390, 800)
  tab_to_picture(tab)
  press(tab, "down")
  expect reading(tab).first() == "17 m down"
  tab.key_down("shift")
  press(tab, "right")
  expect reading(tab).first() == "17 m down" and tab.is_visible("Drag to make wind")
  press(tab, "right")
  expect reading(tab).is_empty() and not tab.is_visible("Drag to make wind")
}
