// Where things are in the picture. This has its own numbers, so that it checks draw/stage.stet.
import test_tabs { BoundingBox, BrowserTab, css }
import ./driving { canvas }

// In pixels, from the top left corner.
pub type Place = (F64, F64)

// `across` and `down` are shares of the picture.
pub fn in_picture(tab: BrowserTab, across: F64, down: F64) -> Place {
  box = tab.bounding_box(css(canvas))
  (across * box.width, down * box.height)
}

// How far down the picture a depth in meters is.
pub fn at_depth(depth: F64) -> F64 { 0.42 + depth / 40.0 * 0.55 }

// `x` and `depth` are in the lake's cells.
pub fn in_lake(tab: BrowserTab, x: F64, depth: F64) -> Place {
  in_picture(tab, x / 96.0, at_depth(depth))
}

pub fn in_cell(tab: BrowserTab, column: Int, row: Int) -> Place {
  in_lake(tab, F64(column) + 0.5, F64(row) + 0.5)
}

// The sun's center, when its slider is at this notch.
pub fn sun_place(tab: BrowserTab, notch: Int) -> Place {
  height = F64(notch) / 50.0
  in_picture(tab, 0.78 - 0.07 * height * height, 0.2312 - 0.1768 * height)
}

pub fn expect_no_overlap(boxes: [BoundingBox]) {
  for k, box in boxes { expect not boxes[..k].any(other => other.overlaps(box)) }
}
