// Reads the page's words and numbers.
import test_tabs { BrowserTab, css, wait }
import ./driving { point_at, point_away, slider }
import ./places { Place }

pub fn season(tab: BrowserTab) -> Text { tab.texts(css(".season"))[0].cut(' ').0 }

pub fn headline(tab: BrowserTab) -> Text { tab.texts(css(".caption h2")).join("") }

pub fn trout_percent(tab: BrowserTab) -> Int {
  tab.texts(css(".caption .trout"))[0].cut('%').0.to_int() else panic("not a number")
}

pub fn census(tab: BrowserTab) -> Text { tab.texts(css(".census")).join("") }

pub fn counted_nutrients(tab: BrowserTab) -> List<Int> {
  tab.texts(css(".nutrients dd"))
    .map(text => text.replace(",", "").to_int() else panic("not a number"))
}

pub fn sun_notch(tab: BrowserTab) -> Int { tab.value(slider).to_int() else panic("not a number") }

// The pointer's reading, a line at a time.
pub fn reading(tab: BrowserTab) -> List<Text> { tab.texts(css(".probe > *")) }

// What the mouse reads at a place, which is nothing unless there's water.
pub fn read_by_mouse(tab: BrowserTab, place: Place) -> List<Text> {
  point_at(tab, place)
  wait(140ms)
  found = reading(tab)
  point_away(tab)
  found
}

pub fn hints(tab: BrowserTab) -> List<Text> { tab.texts(css(".hint")) }
