// Digging and filling, and which presses mustn't do either.
import test_tabs { css, wait }
import ./helpers/colors { colors_along, colors_down, is_blue, is_pale }
import ./helpers/driving {
  canvas, drag, open_lake, pick_basin, point_at, press, skip, stroke, tab_to_picture,
}
import ./helpers/places { in_picture }
import ./helpers/words { counted_nutrients, headline, hints, read_by_mouse }

with test_tabs

test "dragging the bed digs water out of the earth" {
  set_time_limit(12m)

  tab = open_lake(is_drawn: true)
  expect not colors_down(tab, 14.4, 15.0, 20.0).any(is_blue)
  stroke(tab, (0.15, 0.6), (0.15, 0.8))
  skip(tab, 1s)

  // A speck or the edge of the trout's band may cross a few of these 20 places.
  expect colors_down(tab, 14.4, 15.0, 20.0).count(is_blue) >= 15
}

test "a ring shows where the spade would dig" {
  set_time_limit(12m)

  tab = open_lake(is_drawn: true)
  expect not colors_along(tab, 0.88, 0.92, 0.65, 36).any(is_pale)
  point_at(tab, in_picture(tab, 0.9, 0.65))
  wait(70ms)
  expect colors_along(tab, 0.88, 0.92, 0.65, 36).any(is_pale)
}

test "the keyboard alone can read the water and carve the bed" {
  set_time_limit(12m)

  tab = open_lake(is_paused: true)
  tab_to_picture(tab)
  press(tab, "down", times: 15)
  expect tab.is_visible("31 m down") and tab.is_visible("Too stale for trout")

  press(tab, "left", times: 34)
  expect tab.count(css(".probe")) == 0
  tab.key_down("shift")
  tab.press("up")
  wait(3s)
  tab.key_up("shift")

  // The bed now passes through the pointer, so the water is just above it.
  press(tab, "up")
  expect tab.is_visible("29 m down") and tab.count(css(".marker")) == 1

  press(tab, "tab")
  expect tab.count(css(".probe")) == 0 and tab.count(css(".marker")) == 0
}

test "a click on the caption digs no hole, but a drag from there does" {
  set_time_limit(12m)

  tab = open_lake(width: 1280, height: 720)
  tab.press("p")
  box = tab.bounding_box(css(".caption h2"))
  (x, y) = (box.x + box.width / 2.0, box.y + box.height / 2.0)
  drag(tab, [(x, y)])
  wait(2s)
  expect read_by_mouse(tab, (x, y - 30.0)).is_empty()

  drag(tab, [(x, y), (x, y + 20.0)])
  wait(2s)
  expect not read_by_mouse(tab, (x, y - 30.0)).is_empty()
}

test "a second finger on the earth doesn't turn a drag in the sky into a spade" {
  set_time_limit(12m)

  tab = open_lake(is_paused: true)
  before = counted_nutrients(tab)
  tab.finger_down(css(canvas), 300.0, 100.0)
  tab.finger_down(css(canvas), 850.0, 300.0, finger: 2)
  tab.finger_move(css(canvas), 320.0, 100.0)
  wait(1s)
  expect counted_nutrients(tab) == before
  expect hints(tab) == ["Drag the sun", "Drag the bed to carve"]
}

test "a pond that's dug deep in summer has cold water under the warm" {
  set_time_limit(12m)

  tab = open_lake()
  tab.click("Hold the season")
  pick_basin(tab, "Shallow pond")
  wait(5s)
  pick_basin(tab, "Deep lake")
  wait(4s)
  [top, bottom, ..] = tab.texts(css(".label")) else panic("there are too few labels")
  expect (top.words().list()[1].to_int() else panic("not a number")) > 22
  expect bottom.starts_with("Bottom 6 °C")
  expect headline(tab) == "The layers are locked apart"
  expect not tab.is_visible("0% of the water suits trout.")
}
