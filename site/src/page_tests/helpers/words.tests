// Reads the page's words and numbers.
import test_tabs { BrowserTab, css }
import ./driving { slider }

pub fn season(tab: BrowserTab) -> Text { tab.texts(css(".season"))[0].cut(' ').0 }

pub fn sun_notch(tab: BrowserTab) -> Int { tab.value(slider).to_int() else panic("not a number") }
