// How ice is drawn, from a thin skin to midwinter's.
import test_tabs { BrowserTab, TestColor, css, wait }
import ../sim/basin { Shape }
import ../sim/world { World }
import ./helpers/colors {
  color_in_lake, color_in_picture, colors_along, has_speck, is_blue, is_painted_red, is_pale,
}
import ./helpers/driving { open_lake, pick_basin, point_at, press, skip, slider }
import ./helpers/places { expect_no_overlap, in_cell }
import ./helpers/words { counted_nutrients, headline }

with test_tabs

// After a minute, the right half of the chart has a record, and the ice is in the part called
// winter.
fn expect_chart_of_winter(tab: BrowserTab) {
  (box, winter) =
    (tab.bounding_box(css(".chart canvas")), tab.bounding_box(css("[data-season=winter]")))
  expect tab.is_visible("Fall") and tab.texts(css("[data-season=winter] span")) == ["Winter"]
  expect (tab.bounding_box(css("[data-season=summer]")).x - box.x - box.width / 2.0).abs() < 3.0
  expect (winter.x + winter.width - box.x - box.width).abs() < 1.0
  expect is_pale(tab.color_at(css(".chart canvas"), box.width - 3.0, 1.0))
  expect not is_pale(tab.color_at(css(".chart canvas"), winter.x - box.x - 3.0, 1.0))
  expect_no_overlap([box, winter, tab.bounding_box(css(".chart figcaption"))])
}

// A sunset's clouds and glitter are pale on open water too, but they're warm or gray.
fn is_icy(color: TestColor) -> Bool { is_pale(color) and color.b > max(color.r, 225) }

// Whether a column looks frozen on the surface and in the cutaway, or none if the boat hides it. A
// snowflake, a speck or the angler's line may cross one of each three places.
fn ice_seen(tab: BrowserTab, column: Int) -> (Bool, Bool)? {
  x = F64(column) + 0.5
  if is_painted_red(color_in_lake(tab, x, -0.2)) { return none }
  on_top = [-1.5, -1.1, -0.7].count(depth => is_icy(color_in_lake(tab, x, depth)))
  in_cut = [-0.2, 0.0, 0.2].count(aside => is_icy(color_in_lake(tab, x + aside, 0.7)))
  (on_top >= 2, in_cut >= 2)
}

// The lake after 80 seconds with the sun held at a notch, which pass quickly.
fn open_chilled_lake(notch: Str) -> BrowserTab {
  tab = open_lake()
  tab.press("h")
  tab.type(slider, notch)
  tab.press("f")
  wait(20s)
  tab.press("f")
  tab
}

// The page's world, which is found by stepping a copy until its tally is the one that's shown.
fn world_behind(tab: BrowserTab, shape: Shape, notch: Int) -> World {
  var world = World()
  world.sun.move_to(F64(notch) / 50.0)
  world.basin.reshape(shape)
  while not world.basin.is_at_rest() { world.basin.step(edit world.lake) }
  shown = counted_nutrients(tab)
  for _ in 0..6000 {
    world.step(is_sun_held: true)
    tally = world.lake.tally()
    if [tally.water, tally.algae, tally.mud] == shown[..3] { return world }
  }

  panic("the page's lake isn't the one that was expected")
}

test "winter puts ice on the lake, with the coldest and palest water just under it" {
  set_time_limit(12m)

  tab = open_lake(is_drawn: true)
  expect not is_pale(color_in_lake(tab, 50.0, 0.7))
  skip(tab, 60s)
  expect_chart_of_winter(tab)
  expect is_pale(color_in_lake(tab, 50.0, 0.7)) and is_pale(color_in_picture(tab, 0.035, 0.414))

  // Snowflakes are sparse enough to miss any one line across the sky.
  expect [0.006, 0.012, 0.018, 0.024].any(
    down => has_speck(colors_along(tab, 0.3, 0.7, down, 240), 90)
  )
  expect colors_along(tab, 0.3, 0.45, 0.385, 30).any(is_painted_red)
  expect color_in_lake(tab, 50.0, 2.5).g > color_in_lake(tab, 50.0, 20.0).g + 40
}

test "ice that comes and goes is drawn steadily, and air goes down just under its gaps" {
  set_time_limit(12m)

  tab = open_chilled_lake("10")
  expect headline(tab) == "Ice covers part of the lake"
  tab.set_gpu_drawing(true)
  wait(140ms)
  for _ in 0..8 {
    wait(67ms)
    expect [20, 50, 55, 60, 74].all(column => ice_seen(tab, column) == (true, true))
  }

  tab.set_gpu_drawing(false)
  tab.press("p")
  skip(tab, 860ms)
  looks = List.filled_by(18, k => ice_seen(tab, 42 + k))
  tab.set_gpu_drawing(false)
  press(tab, "o", times: 4)

  // The bottom of each of these columns was stale.
  columns = World().lake.columns
  got_air = List.filled_by(18, k => {
    point_at(tab, in_cell(tab, 42 + k, columns[42 + k].depth() - 1))
    wait(67ms)
    tab.is_visible("8.0 mg/L oxygen")
  })

  expect got_air.has(true) and got_air.has(false)
  expect looks == got_air.map(is_open => some((not is_open, not is_open)))
}

test "a lake that's sealed under thin ice is drawn with no open water" {
  set_time_limit(12m)

  tab = open_chilled_lake("9")
  skip(tab, 70ms)
  expect headline(tab) == "Sealed under ice"
  for (left, right, down) in [(0.05, 0.92, 0.417), (0.1, 0.89, 0.4), (0.25, 0.8, 0.365)] {
    expect not colors_along(tab, left, right, down, 100)
      .any(color => is_blue(color) and not is_pale(color))
  }
}

test "a second into a pause, each column looks frozen just if it is, whatever the ice and the basin" {
  set_time_limit(20m)

  // These have sparse ice, a thin skin with gaps, and the edge of a freeze.
  (shape, notch, time) = each((Shape.deep, 11, 15s), (Shape.pond, 10, 6s), (Shape.twin, 7, 5s))
  tab = open_lake(is_paused: true)
  pick_basin(tab, shape.label)
  wait(3s)
  tab.press("h")
  tab.type(slider, "{notch}")
  tab.press("f")
  wait(time)
  tab.press("p")
  skip(tab, 860ms)
  columns = world_behind(tab, shape, notch).lake.columns
  expect columns.any(column => column.is_frozen()) and columns.any(column => column.is_open())
  for x, column in columns {
    if column.depth() >= 2 and ice_seen(tab, x) is some(seen) {
      expect (x, seen) == (x, (column.is_frozen(), column.is_frozen()))
    }
  }
}
