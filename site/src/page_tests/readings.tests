// The caption, the labels, the tally and the chart.
import test_tabs { BrowserTab, css, wait }
import ../sim/world { World }
import ./helpers/driving { fill_in, open_lake, pick_basin, point_at, skip }
import ./helpers/places { in_cell }
import ./helpers/words { census, counted_nutrients, headline }

with test_tabs

// After 37 seconds, the chart's record begins 69% of the way across.
fn expect_chart_of_overturn(tab: BrowserTab) {
  box = tab.bounding_box(css(".chart canvas"))
  bottoms = [0.65, 0.74, 0.995].map(
    x => tab.color_at(css(".chart canvas"), x * box.width, 0.95 * box.height)
  )
  [unrecorded, summer, fall] = bottoms else panic("three were asked for")
  expect unrecorded.b < 55 and summer.r > summer.g + 10 and fall.g > fall.r + 30
}

test "the readings follow the lake into its overturn, and the nutrients still add up" {
  set_time_limit(12m)

  tab = open_lake(is_drawn: true)
  expect tab.is_visible("Summer · air 25 °C") and tab.is_visible("The layers are locked apart")
  expect tab.texts(css(".label"))
    == ["Top 23 °C · 9 mg/L oxygen", "Bottom 6 °C · 0 mg/L oxygen", "Trout water"]
  summer = counted_nutrients(tab)

  skip(tab, 37s)
  expect tab.is_visible("The lake turns over") and tab.is_visible("100% of the water suits trout.")
  fall = counted_nutrients(tab)
  expect_chart_of_overturn(tab)
  expect summer[2] > summer[0] > summer[1] > 0 and fall[..3] != summer[..3]
  for counts in [summer, fall] {
    expect counts[..3].sum() == 60_000_000 and counts[3..] == [60_000_000, 120_000_000]
  }
}

test "each figure in the tally stands by its own label" {
  set_time_limit(12m)

  tab = open_lake(is_paused: true)
  columns = World().lake.columns
  cells = columns.flat_map(column => column.cells)
  water = cells.sum(cell => cell.dissolved)
  algae = cells.sum(cell => cell.algae) + cells.sum(cell => cell.debris)
  mud = columns.sum(column => column.mud)
  expect tab.texts(css(".nutrients dt"))
    == ["In the water", "In algae", "In the mud", "On the land", "All nutrients"]
  expect counted_nutrients(tab) == [water, algae, mud, 60_000_000, 120_000_000]

  widths =
    ["water", "algae", "mud", "land"].map(bar => tab.bounding_box(css(".shares .{bar}")).width)
  for k, count in [water, algae, mud, 60_000_000] {
    expect (widths[k] / widths.sum() - F64(count) / 120_000_000.0).abs() < 0.005
  }
}

// The pointer's reading is new on every frame, so it shows whether the caption has fallen behind.
test "on no frame is a pond called stirred while the pointer finds under 1 mg/L at its bottom" {
  set_time_limit(12m)

  tab = open_lake()
  tab.click("Hold the season")
  pick_basin(tab, "Shallow pond")
  pond = World(:pond)
  x = pond.deepest_column()
  point_at(tab, in_cell(tab, x, pond.lake.columns[x].depth() - 1))
  wait(9s)
  expect headline(tab) == "Stirred to the bottom"
  var stale_frames = 0
  for _ in 0..75 {
    wait(67ms)
    if tab.texts(css(".probe span"))[1].starts_with("0.") {
      expect headline(tab) == "The bottom is still stale"
      stale_frames += 1
    }
  }

  expect stale_frames > 0
}

// The page takes a survey on every third frame here, so each start falls differently among them.
test "the lake is said to be gone on the very frame that its last water goes" {
  set_time_limit(12m)

  tab = open_lake(is_paused: true)
  wait(67ms * each(0..3))
  fill_in(tab)
  point_at(tab, in_cell(tab, World().deepest_column(), 0))
  for _ in 0..60 {
    wait(67ms)
    expect (headline(tab) == "The lake is gone") == (tab.count(css(".probe")) == 0)
    expect (headline(tab) == "The lake is gone") == census(tab).starts_with("0 of 13")
  }

  expect headline(tab) == "The lake is gone"
}
