// The trout and their gold band.
import test_tabs { BrowserTab, css, wait }
import ./helpers/colors { color_in_lake, colors_along, colors_down, is_blue, is_gold }
import ./helpers/driving { chores, fill_in, open_lake, pick_basin, point_at, press, skip }
import ./helpers/places { at_depth, in_lake }
import ./helpers/words { census, counted_nutrients }

with test_tabs

// In a green pond, only a trout has much blue or red in it.
fn shows_pale_trout(tab: BrowserTab) -> Bool {
  [2.0, 2.5].any(depth => {
    colors = colors_along(tab, 0.15, 0.85, at_depth(depth), 70)
    is_gray =
      colors.map(color => color.r > 130 and color.g < color.r + 35 and color.b > color.r - 35)
    List.filled_by(69, k => is_gray[k] and is_gray[k + 1]).has(true)
  })
}

test "trout swim in a band that has a gold line above it and below it" {
  set_time_limit(12m)

  tab = open_lake(is_drawn: true)
  expect colors_down(tab, 50.0, 6.5, 9.0).any(is_gold)
    and colors_down(tab, 50.0, 21.5, 24.5).any(is_gold)
  expect not colors_down(tab, 50.0, 26.0, 30.0).any(is_gold)

  // Only a trout's stripe is pink.
  band = [41.0, 45.0, 49.0].flat_map(x => colors_down(tab, x, 11.0, 19.5))
  expect band.any(color => color.r > color.g + 20 and color.r > color.b)
}

test "the band's gold lines are drawn where the pointer's verdict changes" {
  set_time_limit(12m)

  tab = open_lake(is_paused: true)
  skip(tab, 70ms)
  for edge in [8.0, 24.0] {
    expect colors_down(tab, 50.0, edge - 0.75, edge + 1.0).any(is_gold)
  }

  tab.set_gpu_drawing(false)
  for (depth, verdict) in [
    (7.5, "Too warm for trout"),
    (8.5, "Good for trout"),
    (23.5, "Good for trout"),
    (24.5, "Too stale for trout"),
  ] {
    point_at(tab, in_lake(tab, 48.0, depth))
    wait(140ms)
    expect tab.is_visible(verdict)
  }
}

test "aerating moves the gold band's lower edge down to the bed on the next frame" {
  set_time_limit(12m)

  tab = open_lake(is_paused: true)
  skip(tab, 70ms)
  expect colors_down(tab, 50.0, 23.25, 25.0).any(is_gold)
  for _ in 0..3 { tab.press("o") }
  wait(67ms)
  expect not colors_down(tab, 50.0, 23.25, 25.0).any(is_gold)
  expect is_blue(color_in_lake(tab, 51.0, 32.5))
}

test "filling in the lake strands its trout, and digging it again brings none back" {
  set_time_limit(12m)

  tab = open_lake(is_paused: true)
  fill_in(tab)
  wait(4s)
  expect census(tab) == "0 of 13 trout alive. Lost: 13 stranded."
  expect chores.all(chore => tab.is_disabled(chore))
  expect tab.texts(css(".chores small")) == List.filled(4, Text("There's no lake"))
  before = tab.screen()
  press(tab, "o")
  expect tab.screen() == before

  pick_basin(tab, "Deep lake")
  wait(4s)
  expect census(tab) == "0 of 13 trout alive. Lost: 13 stranded."
  expect counted_nutrients(tab)[3] == 60_000_000 and tab.is_enabled("Runoff")
}

test "trout die in a summer pond and fade from the picture, and T restocks a deep lake" {
  set_time_limit(12m)

  tab = open_lake()
  tab.click("Hold the season")
  pick_basin(tab, "Shallow pond")
  wait(8s)
  expect census(tab) == "13 of 13 trout alive."
  skip(tab, 3500ms)
  expect census(tab) == "0 of 13 trout alive. Lost: 13 to heat." and shows_pale_trout(tab)
  skip(tab, 8200ms)
  expect not shows_pale_trout(tab)
  expect tab.is_disabled("Stock trout") and tab.is_visible("No open water suits them")

  tab.set_gpu_drawing(false)
  pick_basin(tab, "Deep lake")
  wait(4s)
  tab.click("Pause")
  press(tab, "t")
  expect census(tab) == "13 of 13 trout alive." and tab.is_disabled("Stock trout")
}
