import test_tabs { BoundingBox, BrowserTab, TestColor, css, open_blank_tab, open_tab, wait }

with test_tabs

const canvas = ".picture canvas"

fn open_lake() -> BrowserTab {
  tab = open_blank_tab()
  tab.add_gpu()
  tab.resize(900, 540)
  tab.set_frame_rate(15)
  tab.visit("/")
  wait(200ms)
  tab
}

// The color at a place in the cutaway, which is given in the lake's cells.
fn color_in_lake(tab: BrowserTab, x: F64, depth: F64) -> TestColor {
  box = tab.bounding_box(css(canvas))
  tab.color_at(css(canvas), x / 96.0 * box.width, (0.42 + depth / 40.0 * 0.55) * box.height)
}

fn color_in_picture(tab: BrowserTab, across: F64, down: F64) -> TestColor {
  box = tab.bounding_box(css(canvas))
  tab.color_at(css(canvas), across * box.width, down * box.height)
}

// Lets time pass without drawing, which is slow in a test.
fn skip(tab: BrowserTab, time: Duration) {
  tab.set_gpu_drawing(false)
  wait(time)
  tab.set_gpu_drawing(true)
  wait(140ms)
}

fn drag(tab: BrowserTab, from: (F64, F64), to: (F64, F64)) {
  box = tab.bounding_box(css(canvas))
  tab.set_gpu_drawing(false)
  tab.point_at(css(canvas), from.0 * box.width, from.1 * box.height)
  tab.pointer_down()
  tab.point_at(css(canvas), to.0 * box.width, to.1 * box.height)
  wait(500ms)
  tab.pointer_up()
}

fn is_blue(color: TestColor) -> Bool { color.b > color.r + 30 }

// For tests that only read the page's words.
fn open_undrawn_lake() -> BrowserTab {
  tab = open_lake()
  tab.set_gpu_drawing(false)
  tab
}

// It's paused before its first frame, so it shows a world that has taken no step.
fn open_paused_lake() -> BrowserTab {
  tab = open_blank_tab()
  tab.add_gpu()
  tab.resize(900, 540)
  tab.set_frame_rate(15)
  tab.set_gpu_drawing(false)
  tab.visit("/")
  tab.click("Pause")
  wait(500ms)
  tab
}

test "a browser with no GPU is told so" {
  expect open_tab("/").is_visible("This page needs WebGPU.")
}

test "the lake comes back as it was after the GPU is lost" {
  set_time_limit(12m)

  tab = open_undrawn_lake()
  tab.click("Basin")
  tab.click("Shallow pond")
  wait(2s)
  tab.lose_gpu(missing_for: 3s)
  skip(tab, 7s)
  expect is_blue(color_in_picture(tab, 0.5, 0.01)) and not is_blue(color_in_lake(tab, 50.0, 15.0))
}

test "the page fits a phone, with the readings below the picture" {
  set_time_limit(12m)

  tab = open_undrawn_lake()
  tab.resize(360, 740)
  wait(200ms)
  expect not tab.overflows_horizontally(css("html"))
  expect not tab.bounding_box(css(".caption")).overlaps(tab.bounding_box(css(canvas)))
}

const slider = "Height of the sun"

fn sun_notch(tab: BrowserTab) -> Int { tab.value(slider).to_int() else panic("not a number") }

test "on a phone, the readings of a hole by either bank stay in the picture" {
  set_time_limit(12m)

  tab = open_paused_lake()
  tab.resize(360, 740)
  wait(200ms)
  across = each(0.11, 0.89)
  drag(tab, (across, 0.8), (across, 0.97))
  wait(3s)
  box = tab.bounding_box(css(canvas))
  tab.point_at(css(canvas), across * box.width, 0.5 * box.height)
  wait(140ms)
  expect tab.count(css(".probe")) == 1
  for label in tab.bounding_boxes(css(".label")) {
    expect box.x <= label.x and label.x + label.width <= box.x + box.width
  }
}

fn press_often(tab: BrowserTab, key: Str, times: Int) {
  for _ in 0..times { tab.press(key) }
  wait(140ms)
}

fn pick_basin(tab: BrowserTab, shape: Str) {
  tab.click("Basin")
  tab.click(shape)
}

const chores: List<Text> = ["Runoff", "Dredge", "Stock trout", "Aerate"]

fn expect_no_overlap(boxes: [BoundingBox]) {
  for k, box in boxes { expect not boxes[..k].any(other => other.overlaps(box)) }
}

test "on a phone, the tally, the trout and every button fit, with nothing overlapping" {
  set_time_limit(12m)

  tab = open_paused_lake()
  tab.resize(390, 800)
  wait(1s)
  expect tab.texts(css(".label"))[..2]
    == ["Top 23 °C · 9 mg/L oxygen", "Bottom 6 °C · 0 mg/L oxygen"]
  expect_phone_to_fit(tab)

  // Three reasons at once.
  press_often(tab, "r", 6)
  press_often(tab, "o", 4)
  expect chores.filter(chore => tab.is_disabled(chore)) == ["Runoff", "Stock trout", "Aerate"]
  expect_phone_to_fit(tab)

  // The longest reason, and a longer line about trout.
  pick_basin(tab, "Shallow pond")
  tab.click("Hold the season")
  tab.click("Pause")
  wait(13s)
  expect tab.is_visible("No open water suits them")
  expect_phone_to_fit(tab)
}

fn expect_phone_to_fit(tab: BrowserTab) {
  expect not tab.overflows_horizontally(css("html")) and tab.count(css(".nutrients dl div")) == 5
  boxes = part_boxes(tab)
  expect boxes.all(box => box.x >= 0.0 and box.x + box.width <= 390.0)
  expect_no_overlap(boxes)
  for box in tab.bounding_boxes(css(".chores :is(button, small)")) {
    expect box.y + box.height <= 800.0
  }

  expect not chores.any(chore => tab.overflows_horizontally(chore))
}

// An undrawn lake that was opened in a window of this size.
fn open_window(width: Int, height: Int, has_touch: Bool = false) -> BrowserTab {
  tab = open_blank_tab()
  tab.add_gpu()
  if has_touch { tab.add_touch_screen() }
  tab.resize(width, height)
  tab.set_frame_rate(15)
  tab.set_gpu_drawing(false)
  tab.visit("/")
  wait(200ms)
  tab
}

type Pointer = mouse | finger

// Presses at the first of these places in the target, and drags through the rest.
fn drag_through(tab: BrowserTab, pointer: Pointer, target: Str, places: [(F64, F64)]) {
  for k, (x, y) in places {
    match pointer {
      :mouse => {
        tab.point_at(target, x, y)
        if k == 0 { tab.pointer_down() }
      }
      :finger => if k == 0 { tab.finger_down(target, x, y) } else { tab.finger_move(target, x, y) }
    }

    wait(67ms)
  }

  if pointer == :mouse { tab.pointer_up() } else { tab.finger_up() }
}

fn is_across(box: BoundingBox, width: Int) -> Bool {
  box.x >= 0.0 and box.x + box.width <= F64(width)
}

fn is_within(box: BoundingBox, width: Int, height: Int) -> Bool {
  is_across(box, width) and box.y >= -0.5 and box.y + box.height <= F64(height) + 0.5
}

const page_parts =
  ".label, .hint, .caption > *, .nutrients :is(dt, dd), .bar :is(h1, input, button, small, figure)"

fn part_boxes(tab: BrowserTab) -> List<BoundingBox> {
  tab.bounding_boxes(css(page_parts)).filter(box => box.width > 0.0)
}

// Swipes below the picture, as close to it as there's room for, until all of the target shows.
fn swipe_to(tab: BrowserTab, target: Str, width: Int, height: Int) {
  for _ in 0..20 {
    (box, picture) = (tab.bounding_box(target), tab.bounding_box(css(canvas)))
    if is_within(box, width, height) { return }
    top = max(picture.y + picture.height, 0.0) + 2.0
    expect top <= F64(height) - 42.0
    (from, to) = if box.y < 0.0 {
      (top, F64(height) - 2.0)
    } else {
      (max(top, 102.0), max(top, 102.0) - 100.0)
    }

    tab.finger_down(css("main"), F64(width) / 2.0, from - picture.y)
    tab.finger_move(css("main"), F64(width) / 2.0, to - picture.y)
    tab.finger_up()
    wait(67ms)
  }

  panic("no swipe brings {target} into view")
}

test "on a phone that's held sideways, a finger alone reaches everything and gets back" {
  set_time_limit(12m)

  (width, height) = each((844, 340), (667, 331))
  tab = open_window(width, height, has_touch: true)
  expect is_within(tab.bounding_box(css(canvas)), width, height)
  expect_no_overlap(part_boxes(tab))
  for reading in [".caption", ".nutrients"] { swipe_to(tab, css(reading), width, height) }
  for button in ["Pause", "Aerate", "Basin", "Twin basins", "Help"] {
    swipe_to(tab, button, width, height)
    tab.tap(button)
    wait(267ms)
  }

  for _ in 0..8 {
    tab.finger_down(css("dialog"), 100.0, 220.0)
    tab.finger_move(css("dialog"), 100.0, 20.0)
    tab.finger_up()
  }

  expect is_within(tab.bounding_box("Close"), width, height)
  tab.tap("Close")
  swipe_to(tab, css(canvas), width, height)
  expect tab.attribute("Pause", "aria-pressed") == "true" and tab.count(css("dialog")) == 0
  expect tab.texts(css(".hint")) == ["Drag to make wind", "Drag the sun", "Drag the bed to carve"]

  // A drag in the picture doesn't scroll.
  drag_through(tab, :finger, css(canvas), [(300.0, 100.0), (300.0, 10.0)])
  expect tab.bounding_box(css(canvas)).y == 0.0 and not tab.is_visible("Drag to make wind")
}

// These are phones each way up, tablets and desktops, and each side of where the layout changes.
const window_widths = [320, 360, 390, 412, 568, 844, 895, 896, 932, 1280]

const window_heights = [320, 340, 390, 430, 535, 536, 800]

test "in any window the picture fits, and the rest is in view or has a strip to swipe on" {
  set_time_limit(12m)

  tab = open_window(320, 320, has_touch: each(false, true))
  tab.press("p")
  tab.set_frame_rate(2)
  for width in window_widths {
    for height in window_heights {
      tab.resize(width, height)

      // The hints take this long to slide into place.
      wait(700ms)
      (picture, parts) = (tab.bounding_box(css(canvas)), part_boxes(tab))
      expect is_within(picture, width, height) and picture.height >= 260.0
      expect parts.all(box => box.y >= 0.0)
      expect parts.all(box => box.y + box.height <= F64(height))
        or picture.height <= F64(height - 44)
      expect_no_overlap(parts)
    }
  }
}

test "at any width, by mouse or touch, the slider has room and every control is in the window" {
  set_time_limit(12m)

  tab = open_window(320, 800, has_touch: each(false, true))
  tab.press("p")
  tab.set_frame_rate(2)

  // The controls rearrange themselves among the narrow widths, so those are tried closely.
  for width in List.filled_by(20, k => 320 + k * 8) + window_widths {
    tab.resize(width, 800)
    expect tab.bounding_box(slider).width >= 90.0
    controls = tab.bounding_boxes(css(".bar :is(input, button)")).filter(box => box.height > 0.0)
    expect controls.size == 14 and controls.all(box => is_across(box, width))
    expect_no_overlap(controls)
    expect not tab.overflows_horizontally(css("html, .chores button"))
  }
}

test "on a narrow phone, a tap on the middle of the slider picks a middling sun, and the chores fit" {
  set_time_limit(12m)

  width = each(320, 360, 390)
  tab = open_window(width, 800, has_touch: true)
  tab.press("p")
  expect tab.bounding_box(slider).width >= 90.0
  tab.tap(slider)
  wait(140ms)
  expect 23 <= sun_notch(tab) <= 27
  expect chores.map(chore => tab.bounding_box(chore)).all(box => is_across(box, width))
  expect_no_overlap(part_boxes(tab))
}
