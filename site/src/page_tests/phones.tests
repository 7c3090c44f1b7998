// The layout, on phones and in windows of every size.
import test_tabs { BoundingBox, BrowserTab, css, wait }
import ./helpers/driving {
  canvas, chores, drag, open_lake, pick_basin, point_at, press, slider, stroke,
}
import ./helpers/places { expect_no_overlap, in_picture }
import ./helpers/words { hints, reading, sun_notch }

with test_tabs

// These are phones each way up, tablets and desktops, and each side of where the layout changes.
const window_widths = [320, 360, 390, 412, 568, 844, 895, 896, 932, 1280]

const window_heights = [320, 340, 390, 430, 535, 536, 800]

const page_parts =
  ".label, .hint, .caption > *, .nutrients :is(dt, dd), .bar :is(h1, input, button, small, figure)"

fn part_boxes(tab: BrowserTab) -> List<BoundingBox> {
  tab.bounding_boxes(css(page_parts)).filter(box => box.width > 0.0)
}

fn is_across(box: BoundingBox, width: Int) -> Bool {
  box.x >= 0.0 and box.x + box.width <= F64(width)
}

fn is_within(box: BoundingBox, width: Int, height: Int) -> Bool {
  is_across(box, width) and box.y >= -0.5 and box.y + box.height <= F64(height) + 0.5
}

fn expect_phone_to_fit(tab: BrowserTab) {
  expect not tab.overflows_horizontally(css("html")) and tab.count(css(".nutrients dl div")) == 5
  boxes = part_boxes(tab)
  expect boxes.all(box => is_across(box, 390))
  expect_no_overlap(boxes)
  for box in tab.bounding_boxes(css(".chores :is(button, small)")) {
    expect box.y + box.height <= 800.0
  }

  expect not chores.any(chore => tab.overflows_horizontally(chore))
}

// Swipes below the picture, as close to it as there's room for, until all of the target shows.
fn swipe_to(tab: BrowserTab, target: Str, width: Int, height: Int) {
  for _ in 0..20 {
    (box, picture) = (tab.bounding_box(target), tab.bounding_box(css(canvas)))
    if is_within(box, width, height) { return }
    top = max(picture.y + picture.height, 0.0) + 2.0
    expect top <= F64(height) - 42.0
    (from, to) = if box.y < 0.0 {
      (top, F64(height) - 2.0)
    } else {
      (max(top, 102.0), max(top, 102.0) - 100.0)
    }

    tab.finger_down(css("main"), F64(width) / 2.0, from - picture.y)
    tab.finger_move(css("main"), F64(width) / 2.0, to - picture.y)
    tab.finger_up()
    wait(67ms)
  }

  panic("no swipe brings {target} into view")
}

test "the page fits a phone, with the readings below the picture" {
  set_time_limit(12m)

  tab = open_lake()
  tab.resize(360, 740)
  wait(200ms)
  expect not tab.overflows_horizontally(css("html"))
  expect not tab.bounding_box(css(".caption")).overlaps(tab.bounding_box(css(canvas)))
}

test "on a phone, the tally, the trout and every button fit, with nothing overlapping" {
  set_time_limit(12m)

  tab = open_lake(is_paused: true)
  tab.resize(390, 800)
  wait(1s)
  expect tab.texts(css(".label"))[..2]
    == ["Top 23 °C · 9 mg/L oxygen", "Bottom 6 °C · 0 mg/L oxygen"]
  expect_phone_to_fit(tab)

  // Three reasons at once.
  press(tab, "r", times: 6)
  press(tab, "o", times: 4)
  expect chores.filter(chore => tab.is_disabled(chore)) == ["Runoff", "Stock trout", "Aerate"]
  expect_phone_to_fit(tab)

  // The longest reason, and a longer line about trout.
  pick_basin(tab, "Shallow pond")
  tab.click("Hold the season")
  tab.click("Pause")
  wait(13s)
  expect tab.is_visible("No open water suits them")
  expect_phone_to_fit(tab)
}

test "on a phone, the readings of a hole by either bank stay in the picture" {
  set_time_limit(12m)

  tab = open_lake(is_paused: true)
  tab.resize(360, 740)
  wait(200ms)
  across = each(0.11, 0.89)
  stroke(tab, (across, 0.8), (across, 0.97))
  wait(3s)
  point_at(tab, in_picture(tab, across, 0.5))
  wait(140ms)
  expect tab.count(css(".probe")) == 1
  box = tab.bounding_box(css(canvas))
  for label in tab.bounding_boxes(css(".label")) {
    expect box.x <= label.x and label.x + label.width <= box.x + box.width
  }
}

test "on a narrow phone, a tap on the middle of the slider picks a middling sun, and the chores fit" {
  set_time_limit(12m)

  width = each(320, 360, 390)
  tab = open_lake(width: width, height: 800, has_touch: true)
  tab.press("p")
  expect tab.bounding_box(slider).width >= 90.0
  tab.tap(slider)
  wait(140ms)
  expect 23 <= sun_notch(tab) <= 27
  expect chores.map(chore => tab.bounding_box(chore)).all(box => is_across(box, width))
  expect_no_overlap(part_boxes(tab))
}

test "on a phone that's held sideways, a finger alone reaches everything and gets back" {
  set_time_limit(12m)

  (width, height) = each((844, 340), (667, 331))
  tab = open_lake(width: width, height: height, has_touch: true)
  expect is_within(tab.bounding_box(css(canvas)), width, height)
  expect_no_overlap(part_boxes(tab))
  for reading in [".caption", ".nutrients"] { swipe_to(tab, css(reading), width, height) }
  for button in ["Pause", "Aerate", "Basin", "Twin basins", "Help"] {
    swipe_to(tab, button, width, height)
    tab.tap(button)
    wait(267ms)
  }

  for _ in 0..8 {
    tab.finger_down(css("dialog"), 100.0, 220.0)
    tab.finger_move(css("dialog"), 100.0, 20.0)
    tab.finger_up()
  }

  expect is_within(tab.bounding_box("Close"), width, height)
  tab.tap("Close")
  swipe_to(tab, css(canvas), width, height)
  expect tab.attribute("Pause", "aria-pressed") == "true" and tab.count(css("dialog")) == 0
  expect hints(tab) == ["Drag to make wind", "Drag the sun", "Drag the bed to carve"]

  // A drag in the picture doesn't scroll.
  drag(tab, [(300.0, 100.0), (300.0, 10.0)], pointer: :finger)
  expect tab.bounding_box(css(canvas)).y == 0.0 and not tab.is_visible("Drag to make wind")
}

test "in any window the picture fits, and the rest is in view or has a strip to swipe on" {
  set_time_limit(12m)

  tab = open_lake(width: 320, height: 320, has_touch: each(false, true))
  tab.press("p")
  tab.set_frame_rate(2)
  for width in window_widths {
    for height in window_heights {
      tab.resize(width, height)

      // The hints take this long to slide into place.
      wait(700ms)
      (picture, parts) = (tab.bounding_box(css(canvas)), part_boxes(tab))
      expect is_within(picture, width, height) and picture.height >= 260.0
      expect parts.all(box => box.y >= 0.0)
      expect parts.all(box => box.y + box.height <= F64(height))
        or picture.height <= F64(height - 44)
      expect_no_overlap(parts)
    }
  }
}

test "at any width, by mouse or touch, the slider has room and every control is in the window" {
  set_time_limit(12m)

  tab = open_lake(width: 320, height: 800, has_touch: each(false, true))
  tab.press("p")
  tab.set_frame_rate(2)

  // The controls rearrange themselves among the narrow widths, so those are tried closely.
  for width in List.filled_by(20, k => 320 + k * 8) + window_widths {
    tab.resize(width, 800)
    expect tab.bounding_box(slider).width >= 90.0
    controls = tab.bounding_boxes(css(".bar :is(input, button)")).filter(box => box.height > 0.0)
    expect controls.size == 14 and controls.all(box => is_across(box, width))
    expect_no_overlap(controls)
    expect not tab.overflows_horizontally(css("html, .chores button"))
  }
}
