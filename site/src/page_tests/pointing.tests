// Reading the water by mouse, finger and keys.
import test_tabs { css, wait }
import ./helpers/driving {
  canvas, open_lake, pick_basin, point_at, point_away, press, tab_to_picture,
}
import ./helpers/places { in_cell, in_lake }
import ./helpers/words { counted_nutrients, read_by_mouse, reading }

with test_tabs

test "pointing at water says what it's like there" {
  set_time_limit(12m)

  tab = open_lake()
  for (depth, meters, verdict) in [
    (2.5, "3 m down", "Too warm for trout"),
    (15.5, "16 m down", "Good for trout"),
    (30.5, "31 m down", "Too stale for trout"),
  ] {
    point_at(tab, in_lake(tab, 48.0, depth))
    wait(140ms)
    expect tab.is_visible(meters) and tab.is_visible(verdict)
  }

  point_away(tab)
  wait(140ms)
  expect tab.count(css(".probe")) == 0
}

test "a finger that rests on the water reads it, until it starts to drag" {
  set_time_limit(12m)

  tab = open_lake(is_paused: true)
  (x, y) = in_lake(tab, 48.0, 15.5)
  tab.finger_down(css(canvas), x, y)
  tab.finger_move(css(canvas), x + 3.0, y)
  wait(140ms)
  expect tab.is_visible("16 m down") and tab.is_visible("Good for trout")
  expect tab.is_visible("Drag to make wind")

  tab.finger_move(css(canvas), x + 60.0, y)
  wait(140ms)
  expect tab.count(css(".probe")) == 0 and not tab.is_visible("Drag to make wind")
}

test "a mouse, a finger and the arrow keys get the same reading at every depth" {
  set_time_limit(12m)

  tab = open_lake(is_paused: true)
  tab_to_picture(tab)
  press(tab, "up", times: 20)
  for row in 0..=30 by 5 {
    press(tab, "down", times: 5)
    by_keys = tab.texts(css(".probe"))

    (x, y) = in_cell(tab, 48, row)
    point_at(tab, (x, y))
    wait(140ms)
    by_mouse = tab.texts(css(".probe"))
    expect by_mouse.size == 1 and by_keys == by_mouse

    point_away(tab)
    tab.finger_down(css(canvas), x, y)
    wait(140ms)
    expect tab.texts(css(".probe")) == by_mouse
    tab.finger_up()
  }
}

test "a finger that rests just above the bed reads the water, and carves once it slides" {
  set_time_limit(12m)

  tab = open_lake(width: 390, height: 800, has_touch: true)
  tab.press("p")
  wait(500ms)
  (x, y) = in_cell(tab, 50, 33)
  (by_mouse, tally) = (read_by_mouse(tab, (x, y)), counted_nutrients(tab))
  expect by_mouse.first() == "34 m down" and by_mouse.last() == "Too stale for trout"
  tab.finger_down(css(canvas), x, y)
  wait(1s)
  expect reading(tab) == by_mouse
  expect counted_nutrients(tab) == tally and tab.is_visible("Drag the bed to carve")

  // That's 8 m higher.
  tab.finger_move(css(canvas), x, y - 40.0)
  wait(2s)
  tab.finger_up()
  expect read_by_mouse(tab, in_cell(tab, 50, 24)).first() == "25 m down"
  expect read_by_mouse(tab, in_cell(tab, 50, 26)).is_empty()
  expect not tab.is_visible("Drag the bed to carve")

  pick_basin(tab, "Shallow pond")
  wait(3s)
  tab.scroll_by(css(".readings"), 0.0, -800.0)
  in_pond = in_cell(tab, 54, 7)
  tab.finger_down(css(canvas), in_pond.0, in_pond.1)
  wait(1s)
  expect tab.is_visible("8 m down")
}
