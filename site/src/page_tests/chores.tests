// Runoff, Dredge and Aerate, what disables them, and how they look.
import test_tabs { BrowserTab, TestColor, css, wait }
import ../sim/world { World }
import ./helpers/colors { color_in_picture, colors_along }
import ./helpers/driving { chores, open_lake, press, skip, slider }
import ./helpers/places { at_depth }
import ./helpers/words { census, counted_nutrients, headline, trout_percent }

with test_tabs

fn is_silty(color: TestColor) -> Bool { color.r > color.b + 15 and color.r > color.g }

// The deep water is dark, and has little red in it.
fn bubbles_seen(tab: BrowserTab) -> Int {
  colors_along(tab, 0.4, 0.66, at_depth(25.0), 120)
    .count(color => color.r > 150 and color.b > color.r)
}

test "runoff empties the land into the water in six presses, even during a pause" {
  set_time_limit(12m)

  tab = open_lake(is_paused: true)
  [water, algae, mud, ..] = counted_nutrients(tab) else panic("there are too few rows")
  expect water + algae + mud == 60_000_000
  expect census(tab) == "13 of 13 trout alive."
  expect tab.is_disabled("Stock trout") and tab.is_visible("All 13 are alive")
  for presses in 0..=6 {
    washed = presses * 10_000_000
    expect counted_nutrients(tab) == [water + washed, algae, mud, 60_000_000 - washed, 120_000_000]
    expect tab.is_disabled("Runoff") == (presses == 6)
    expect tab.is_visible("The land has none") == (presses == 6)
    press(tab, "r")
  }

  expect counted_nutrients(tab) == [water + 60_000_000, algae, mud, 0, 120_000_000]
}

test "a dredge moves a quarter of the mud to the land, and runoff can then bring it back" {
  set_time_limit(12m)

  tab = open_lake(is_paused: true)
  for _ in 0..6 { tab.click("Runoff") }
  wait(67ms)
  [water, algae, mud, ..] = counted_nutrients(tab) else panic("there are too few rows")

  // The focus was on a button that's now disabled.
  press(tab, "m")
  lifted = World().lake.columns.sum(column => column.mud / 4)
  expect counted_nutrients(tab) == [water, algae, mud - lifted, lifted, 120_000_000]
  expect tab.is_enabled("Runoff")
}

test "four presses of O take the bottom to 8 mg/L during a pause, and a fifth changes nothing" {
  set_time_limit(12m)

  tab = open_lake(is_paused: true)
  tally = counted_nutrients(tab)
  expect trout_percent(tab) < 50
  for presses in 0..=4 {
    if presses > 0 { press(tab, "o") }
    expect tab.texts(css(".label"))[..2]
      == ["Top 23 °C · 9 mg/L oxygen", "Bottom 6 °C · {presses * 2} mg/L oxygen"]
    expect counted_nutrients(tab) == tally and tab.is_disabled("Aerate") == (presses == 4)
    expect tab.is_visible("No open water needs air") == (presses == 4)
  }

  expect trout_percent(tab) > 60
  before = tab.screen()
  press(tab, "o")
  expect tab.screen() == before
}

test "a chore's key acts once however long it's held, and so does Enter on its button" {
  set_time_limit(12m)

  tab = open_lake(is_paused: true)
  lifted = World().lake.columns.sum(column => column.mud / 4)
  tab.focus("Runoff")
  var land = 60_000_000
  for (key, gain) in [("m", lifted), ("r", -10_000_000), ("enter", -10_000_000)] {
    tab.key_down(key)
    for _ in 0..3 { tab.key_repeat(key) }
    tab.key_up(key)
    wait(67ms)
    land += gain
    expect counted_nutrients(tab)[3] == land
  }
}

test "O acts once however long it's held, and so does Aerate's button" {
  set_time_limit(12m)

  tab = open_lake(is_paused: true)
  tab.key_down("o")
  for _ in 0..3 { tab.key_repeat("o") }
  tab.key_up("o")
  wait(67ms)
  expect tab.is_visible("Bottom 6 °C · 2 mg/L oxygen")
  tab.click("Aerate")
  wait(67ms)
  expect tab.is_visible("Bottom 6 °C · 4 mg/L oxygen")
}

test "ice disables all four chores, and their keys" {
  set_time_limit(12m)

  tab = open_lake()
  tab.type(slider, "0")
  tab.click("Hold the season")
  wait(25s)
  tab.click("Pause")
  wait(500ms)
  expect headline(tab) == "Sealed under ice" and chores.all(chore => tab.is_disabled(chore))
  expect tab.texts(css(".chores small"))
    == ["Ice is in the way", "Ice is in the way", "All 13 are alive", "Ice is in the way"]
  before = tab.screen()
  for key in ["r", "m", "t", "o"] { press(tab, key) }
  expect tab.screen() == before
}

test "runoff is seen washing in, and mud being lifted out, even during a pause" {
  set_time_limit(12m)

  // Each has a depth that its silt is passing, this long after the press.
  (key, depth, time) = each(("r", 1.0, 1400ms), ("m", 22.0, 450ms))
  tab = open_lake(is_paused: true)
  tab.press(key)
  skip(tab, time)
  down = at_depth(depth)
  expect colors_along(tab, 0.42, 0.62, down, 60).any(is_silty)
  skip(tab, 2s)
  expect not colors_along(tab, 0.42, 0.62, down, 60).any(is_silty)
}

test "six runoffs muddy the surface from its shores, with no stripes and the lake showing" {
  set_time_limit(12m)

  tab = open_lake()
  gap = each(0ms, 160ms)
  for _ in 0..6 {
    wait(gap)
    tab.press("r")
  }

  skip(tab, 360ms)
  (far, near) = (colors_along(tab, 0.4, 0.66, 0.36, 78), colors_along(tab, 0.4, 0.66, 0.405, 78))
  expect far.count(is_silty) > 39 and near.count(color => color.g > color.r + 10) > 39

  // A stripe has sharp edges, and these places are three pixels apart.
  expect List.filled_by(77, k => (far[k + 1].g - far[k].g).abs()).all(change => change < 15)

  // The meadow is still green, and the beach is paler than the mud.
  meadow = color_in_picture(tab, 0.035, 0.414)
  expect meadow.g > meadow.r and meadow.g > meadow.b + 30
  expect colors_along(tab, 0.04, 0.07, 0.412, 27).any(color => color.r > 180 and color.g > 160)
}

test "six runoffs turn the water greener" {
  set_time_limit(12m)

  greenness = [0, 6].map(presses => {
    tab = open_lake()
    tab.press("h")
    press(tab, "r", times: presses)
    skip(tab, 6s)
    colors = colors_along(tab, 0.25, 0.75, 0.5, 20)
    tab.close()
    colors.sum(color => color.g - color.b) / 20
  })

  expect greenness[1] > greenness[0] + 30
}

test "bubbles are seen for a moment after aerating, even during a pause" {
  set_time_limit(12m)

  tab = open_lake(is_paused: true)
  press(tab, "o", times: 4)
  skip(tab, 273ms)
  expect bubbles_seen(tab) >= 5

  // This press is refused, so it blows none.
  skip(tab, 1500ms)
  tab.press("o")
  skip(tab, 340ms)
  expect bubbles_seen(tab) == 0
}

// Whether muddy water, clods and bubbles show. Clods are sought below the trout and their gold
// band, which could both pass for silt.
fn chores_seen(tab: BrowserTab) -> [Bool; 3] {
  [
    colors_along(tab, 0.4, 0.66, 0.36, 20).count(is_silty) > 10,
    colors_along(tab, 0.42, 0.62, at_depth(28.0), 60).any(is_silty),
    bubbles_seen(tab) > 0,
  ]
}

test "fast forward doesn't hurry the muddy water, the clods or the bubbles" {
  set_time_limit(12m)

  tab = open_lake(width: 1280, height: 720, is_paused: true)
  for key in ["f", "r", "m", "o"] { tab.press(key) }
  skip(tab, 660ms)
  expect chores_seen(tab) == [true, true, true]

  // This is as far on as they would have been by the lake's time.
  skip(tab, 2260ms)
  expect chores_seen(tab) == [false, false, false]
}
