// The pace, the hints and help.
import test_tabs { css, open_tab, wait }
import ./helpers/driving { chores, open_lake, stroke }
import ./helpers/words { counted_nutrients, hints, sun_notch }

with test_tabs

test "pausing stops the lake, and holding the season stops only the sun" {
  set_time_limit(12m)

  tab = open_lake()
  tab.click("Pause")
  wait(500ms)
  paused = counted_nutrients(tab)
  wait(1s)
  expect counted_nutrients(tab) == paused

  tab.press("h")
  tab.click("Fast forward")
  wait(3s)
  expect counted_nutrients(tab) != paused and sun_notch(tab) == 48

  // Three seconds are a tenth of a year, at this pace.
  tab.click("Hold the season")
  wait(3s)
  expect sun_notch(tab) == 38
}

test "Pause and Fast forward are never both on, and the end of a pause is at the usual pace" {
  set_time_limit(12m)

  tab = open_lake(width: 1280, height: 720, is_paused: true)
  for (key, paused, fast) in [
    ("f", "false", "true"), ("p", "true", "false"), ("p", "false", "false"),
  ] {
    tab.press(key)
    expect tab.attribute("Pause", "aria-pressed") == paused
    expect tab.attribute("Fast forward", "aria-pressed") == fast
  }
}

test "a key that's held down flips its switch just once" {
  (key, switch) = each(("p", "Pause"), ("f", "Fast forward"), ("h", "Hold the season"))
  tab = open_tab("/")
  tab.key_down(key)
  for _ in 0..3 {
    tab.key_repeat(key)
    expect tab.attribute(switch, "aria-pressed") == "true"
  }
}

test "a hint goes once it's been tried, and help lists the keys" {
  set_time_limit(12m)

  tab = open_lake()
  expect hints(tab) == ["Drag to make wind", "Drag the sun", "Drag the bed to carve"]
  stroke(tab, (0.2, 0.3), (0.5, 0.3))
  expect hints(tab) == ["Drag the sun", "Drag the bed to carve"]
  tab.click("Help")
  expect tab.is_visible("Blow to the left")
}

test "help opens at its top, even if it's taller than the window" {
  set_time_limit(2m)

  tab = open_tab("/")
  tab.resize(900, each(400, 720))
  tab.click("Help")
  expect tab.bounding_box(css("dialog h2")).y >= tab.bounding_box(css("dialog")).y
}

test "help gives each chore's key, and suggests two kills, first aid and a rescue" {
  tab = open_tab("/")
  tab.click("Help")
  for words in [
    "For a summer kill",
    "For first aid in a summer kill, press O",
    "For a winter kill",
    "For a rescue",
  ] {
    expect tab.has_text(css("dialog ul"), words)
  }

  (labels, keys) = (tab.texts(css(".shortcuts dt")), tab.texts(css(".shortcuts dd")))
  expect chores.map(chore => keys[labels.find(chore) else panic("it isn't listed")])
    == ["R", "M", "T", "O"]
}
