// Reads the picture's pixels, and says what they look like.
import test_tabs { BrowserTab, TestColor, css }
import ./driving { canvas }
import ./places { Place, in_lake, in_picture }

pub fn color_at(tab: BrowserTab, place: Place) -> TestColor {
  tab.color_at(css(canvas), place.0, place.1)
}

pub fn color_in_picture(tab: BrowserTab, across: F64, down: F64) -> TestColor {
  color_at(tab, in_picture(tab, across, down))
}

pub fn color_in_lake(tab: BrowserTab, x: F64, depth: F64) -> TestColor {
  color_at(tab, in_lake(tab, x, depth))
}

// Evenly spaced colors along a level line, whose ends are shares of the picture's width.
pub fn colors_along(
  tab: BrowserTab,
  left: F64,
  right: F64,
  down: F64,
  count: Size,
) -> List<TestColor> {
  (from, to) = (in_picture(tab, left, down), in_picture(tab, right, down))
  List.filled_by(
    count,
    k => color_at(tab, (from.0 + (to.0 - from.0) * F64(k) / F64(count), from.1)),
  )
}

// Evenly spaced colors down one column of the lake, four to a cell.
pub fn colors_down(tab: BrowserTab, x: F64, top: F64, bottom: F64) -> List<TestColor> {
  count = ((bottom - top) * 4.0).to_int_clamped(0, 200)
  List.filled_by(count, k => color_in_lake(tab, x, top + F64(k) / 4.0))
}

pub fn is_blue(color: TestColor) -> Bool { color.b > color.r + 30 }

pub fn is_pale(color: TestColor) -> Bool { min(color.r, min(color.g, color.b)) > 170 }

pub fn is_gold(color: TestColor) -> Bool { color.r > 140 and color.r > color.b + 10 }

pub fn is_flaming(color: TestColor) -> Bool { color.r > color.b + 60 and color.r > color.g + 25 }

pub fn is_painted_red(color: TestColor) -> Bool { color.r > 120 and color.g < 80 and color.b < 80 }

// No cloud is this bright.
pub fn is_sun(color: TestColor) -> Bool { color.r == 255 and color.g >= 250 }

// Water and sky change smoothly, so only a speck is much brighter than a pixel close beside it.
pub fn has_speck(colors: [TestColor], brightness: Int) -> Bool {
  List.filled_by(colors.size - 2, k => colors[k + 2].r - colors[k].r).any(rise => rise > brightness)
}
