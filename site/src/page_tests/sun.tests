// The sun, its slider and its hint, and which way the year goes after a drag.
import test_tabs { BrowserTab, becomes_true, css, wait }
import ./helpers/colors { color_at, color_in_lake, color_in_picture, is_blue, is_pale, is_sun }
import ./helpers/driving {
  Pointer, canvas, drag, open_lake, pick_basin, press, skip, slider, stroke, tab_to_picture,
}
import ./helpers/places { Place, expect_no_overlap, in_picture, sun_place }
import ./helpers/words { hints, season, sun_notch }

with test_tabs

// The stops are in pixels above the place where the sun was caught.
fn drag_sun(tab: BrowserTab, stops: [F64]) {
  (x, y) = sun_place(tab, sun_notch(tab))
  drag(tab, [(x, y)] + stops.map(up => (x, y - up)))
}

// The slider's thumb is 16 pixels wide.
fn slider_place(tab: BrowserTab, notch: Int) -> Place {
  box = tab.bounding_box(slider)
  (8.0 + (box.width - 16.0) * F64(notch) / 50.0, box.height / 2.0)
}

fn drag_slider(tab: BrowserTab, stops: [Int], pointer: Pointer = :mouse) {
  places = ([sun_notch(tab)] + stops).map(notch => slider_place(tab, notch))
  drag(tab, places, pointer: pointer, target: slider)
  expect sun_notch(tab) == stops.last()
}

// Each drag starts at 25, and has the way that the sun should then go.
const unsteady_drags: List<(List<Int>, Int)> = [
  ([39, 34], 1),
  ([39, 33], -1),
  ([11, 16], -1),
  ([11, 17], 1),
  ([39, 36, 33], -1),
  ([39, 35, 38, 34], 1),
  ([42, 30, 33], -1),
  ([28, 25], 1),
  ([28, 24], -1),
  ([39, 22, 25], -1),
  ([39, 22, 26], 1),
]

test "dragging the sun lowers it in the picture" {
  set_time_limit(12m)

  tab = open_lake()
  stroke(tab, (0.715, 0.063), (0.76, 0.2))
  skip(tab, 1s)
  expect is_sun(color_in_picture(tab, 0.778, 0.205))
    and not is_sun(color_in_picture(tab, 0.715, 0.062))
}

test "a slider that's dragged down slowly still leaves the sun sinking" {
  set_time_limit(12m)

  tab = open_lake()
  tab.point_at(slider, 50.0, 8.0)
  tab.pointer_down()
  wait(3s)
  tab.point_at(slider, 48.0, 8.0)
  wait(140ms)
  tab.pointer_up()
  left_at = sun_notch(tab)
  wait(2s)
  expect sun_notch(tab) < left_at
}

// Each grip has a place where the half-risen sun is caught, and the way to move to raise it.
test "however the sun is dragged, it waits for the pointer and then carries on the same way" {
  set_time_limit(12m)

  tab = open_lake()
  (grip, (x, y), across, down) =
    each((css(canvas), in_picture(tab, 0.76, 0.143), 0.0, -8.0), (slider, (48.0, 8.0), 8.0, 0.0))
  way = each(-1.0, 1.0)
  tab.type(slider, "25")
  wait(140ms)
  tab.point_at(grip, x, y)
  tab.pointer_down()

  // A hand strays, so this ends well off the slider.
  tab.point_at(grip, x + across * way + down * 5.0, y + down * way - across * 5.0)
  wait(200ms)
  left_at = sun_notch(tab)
  expect F64(left_at - 25) * way > 0.0

  // A slider that's held shows where the pointer is, so this reads the sun just after it's let go.
  wait(2s)
  tab.pointer_up()
  wait(140ms)
  expect (sun_notch(tab) - left_at).abs() <= 1
  wait(1500ms)
  expect F64(sun_notch(tab) - left_at) * way > 0.0
}

test "a sun that's dragged up from midwinter brings summer, though the hand slips back" {
  set_time_limit(12m)

  tab = open_lake(width: 1280, height: 720)
  wait(55s)
  if each(none, some(27), some(24)) is some(notch) {
    drag_slider(tab, [28, notch])
  } else {
    drag_sun(tab, [60.0, 59.0])
  }

  wait(24s)
  expect season(tab) == "Summer"
}

test "a sun that's dragged up from midwinter and half way back sinks again" {
  set_time_limit(12m)

  tab = open_lake(width: 1280, height: 720)
  wait(55s)
  drag_sun(tab, [60.0, 30.0])
  wait(15s)
  expect season(tab) == "Winter" and sun_notch(tab) <= 3
}

test "a sun that's dragged down from summer brings winter, though the hand slips back" {
  set_time_limit(12m)

  tab = open_lake(width: 1280, height: 720)
  drag_sun(tab, [-60.0, -59.0])
  wait(30s)
  expect season(tab) == "Winter"
}

test "the sun and its slider tell a slip from a turn alike, by mouse and by finger" {
  set_time_limit(12m)

  tab = open_lake()
  (is_slider, pointer) = (each(true, false), each(Pointer.mouse, Pointer.finger))
  for (stops, way) in unsteady_drags {
    // A browser takes a finger's first 15 pixels for a tap, and doesn't move the slider.
    if is_slider and pointer == :finger and stops[0] == 28 { continue }
    tab.click("Pause")
    tab.type(slider, "25")
    wait(67ms)
    if is_slider {
      drag_slider(tab, stops, pointer: pointer)
    } else {
      // A pointer's place is rounded, so these stop a little short of each limit.
      (x, y) = sun_place(tab, 25)
      places = ([25] + stops).map(notch => (x, y + (sun_place(tab, notch).1 - y) * 0.99))
      drag(tab, places, pointer: pointer)
    }

    left_at = sun_notch(tab)
    expect left_at == stops.last()
    tab.click("Fast forward")
    wait(267ms)
    expect (sun_notch(tab) - left_at) * way > 0
  }
}

test "the slider brings on winter, and the menu reshapes the basin" {
  set_time_limit(12m)

  tab = open_lake()
  pick_basin(tab, "Shallow pond")
  tab.type(slider, "0")
  tab.press("f")
  expect becomes_true(7s, () => tab.is_visible("Sealed under ice"))
  expect tab.has_text(css(".season"), "Winter")
  tab.set_gpu_drawing(true)
  wait(140ms)
  expect not is_blue(color_in_lake(tab, 50.0, 15.0)) and is_pale(color_in_lake(tab, 50.0, 0.2))
}

test "each press of W or S sets the way that the sun goes on" {
  set_time_limit(12m)

  (raises, left_at, later) = each((0, 28, 22), (1, 32, 38))
  tab = open_lake(width: 1280, height: 720, is_paused: true)
  expect sun_notch(tab) == 48
  press(tab, "s", times: 5)
  expect sun_notch(tab) == 28
  press(tab, "w", times: raises)
  expect sun_notch(tab) == left_at
  tab.press("p")
  wait(5s)
  expect sun_notch(tab) == later
}

test "S lowers a sun that's held, which goes on sinking once the season is let go" {
  set_time_limit(12m)

  tab = open_lake(width: 1280, height: 720, is_paused: true)
  for key in ["h", "p"] { tab.press(key) }
  press(tab, "s", times: 2)
  expect sun_notch(tab) == 40
  wait(5s)
  expect sun_notch(tab) == 40
  tab.press("h")
  wait(5s)
  expect sun_notch(tab) == 35
}

test "a click on the slider's track is a drag from where the sun was" {
  set_time_limit(12m)

  tab = open_lake(width: 1280, height: 720, is_paused: true)
  drag(tab, [slider_place(tab, 25)], target: slider)
  expect sun_notch(tab) == 25
  tab.press("p")
  wait(5s)
  expect sun_notch(tab) == 19
}

test "the arrow keys drag the sun, and one step back is only a slip" {
  set_time_limit(12m)

  tab = open_lake(width: 1280, height: 720, is_paused: true)
  tab_to_picture(tab)
  press(tab, "right", times: 20)
  press(tab, "up", times: 41)
  tab.key_down("shift")
  press(tab, "down", times: 6)
  expect sun_notch(tab) == 25
  press(tab, "up")
  expect sun_notch(tab) == 29
  tab.key_up("shift")
  tab.press("p")
  wait(5s)
  expect sun_notch(tab) == 22 and hints(tab) == ["Drag to make wind", "Drag the bed to carve"]
}

test "the sun's hint is beside it and clear of it, at its highest and at its lowest" {
  set_time_limit(12m)

  tab = open_lake(is_paused: true)
  (width, height) = each((390, 800), (900, 540))
  tab.resize(width, height)
  for notch in ["50", "0"] {
    tab.type(slider, notch)
    skip(tab, 70ms)
    (picture, hint) = (tab.bounding_box(css(canvas)), tab.bounding_box(css(".hint.sun")))
    expect hint.x > 0.0 and hint.y > 0.0
    expect_no_overlap(tab.bounding_boxes(css(".hint")))

    // These go right from the hint's end, five pixels apart.
    (x, y) = (hint.x + hint.width - picture.x, hint.y + hint.height / 2.0 - picture.y)
    beside = List.filled_by(6, k => color_at(tab, (x + F64(k) * 5.0, y)))
    expect not is_sun(beside[0]) and beside[3..].all(is_sun)
  }
}
