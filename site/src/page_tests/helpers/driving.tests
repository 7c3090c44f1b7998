// Opens the page, and works it as a person would.
import test_tabs { BrowserTab, css, open_blank_tab, wait }
import ./places { Place, in_picture }

pub const canvas = ".picture canvas"

pub const slider = "Height of the sun"

pub const chores: List<Text> = ["Runoff", "Dredge", "Stock trout", "Aerate"]

// The page gets a frame every 67 ms. Drawing is slow in a test, so it's off unless it's asked for.
// A paused lake is paused before its first frame, so it shows a world that has taken no step.
pub fn open_lake(
  width: Int = 900,
  height: Int = 540,
  is_drawn: Bool = false,
  is_paused: Bool = false,
  has_touch: Bool = false,
) -> BrowserTab {
  tab = open_blank_tab()
  tab.add_gpu()
  if has_touch { tab.add_touch_screen() }
  tab.resize(width, height)
  tab.set_frame_rate(15)
  tab.set_gpu_drawing(is_drawn)
  tab.visit("/")
  if is_paused { tab.click("Pause") }
  wait(200ms)
  tab
}

// Lets time pass without drawing, and then draws two frames.
pub fn skip(tab: BrowserTab, time: Duration) {
  tab.set_gpu_drawing(false)
  wait(time)
  tab.set_gpu_drawing(true)
  wait(140ms)
}

// One frame is all that a key takes to show.
pub fn press(tab: BrowserTab, key: Str, times: Int = 1) {
  for _ in 0..times { tab.press(key) }
  wait(67ms)
}

pub fn tab_to_picture(tab: BrowserTab) { tab.press_in("Lake", "shift+tab") }

pub fn pick_basin(tab: BrowserTab, shape: Str) {
  tab.click("Basin")
  tab.click(shape)
}

pub fn point_at(tab: BrowserTab, place: Place) { tab.point_at(css(canvas), place.0, place.1) }

// The top corner of the sky has no water to read.
pub fn point_away(tab: BrowserTab) { point_at(tab, (10.0, 10.0)) }

pub type Pointer = mouse | finger

// Presses at the first of these places in the target, and drags through the rest. It waits for
// `pace` at each, and for `hold` as well before it lets go. Nothing is drawn from then on.
pub fn drag(
  tab: BrowserTab,
  places: [Place],
  pointer: Pointer = :mouse,
  target: Str? = none,
  pace: Duration = 67ms,
  hold: Duration = 0ms,
) {
  on: Text = target else css(canvas)
  tab.set_gpu_drawing(false)
  for k, (x, y) in places {
    match pointer {
      :mouse => {
        tab.point_at(on, x, y)
        if k == 0 { tab.pointer_down() }
      }
      :finger => if k == 0 { tab.finger_down(on, x, y) } else { tab.finger_move(on, x, y) }
    }

    wait(pace)
  }

  wait(hold)
  if pointer == :mouse { tab.pointer_up() } else { tab.finger_up() }
}

// A quick drag that's then held for half a second. Its ends are shares of the picture.
pub fn stroke(tab: BrowserTab, from: (F64, F64), to: (F64, F64)) {
  drag(
    tab,
    [from, to].map(((across, down)) => in_picture(tab, across, down)),
    pace: 0ms,
    hold: 500ms,
  )
}

// Drags the spade from the left bank across the sky, all within one frame.
pub fn fill_in(tab: BrowserTab) {
  shares = [(0.02, 0.8), (0.02, 0.01), (0.98, 0.01)]
  drag(tab, shares.map(((across, down)) => in_picture(tab, across, down)), pace: 0ms)
}
