// Keeps a swimmer in the water. Its steering is in floats and only says where it wants to be, and
// these functions decide where it gets to. Places are in cells.
import ../rules/lake { Lake }
import ./basin { max_depth, width }

// A place that's outside the picture is in the column or the row just beyond it.
pub fn column_of(x: F64) -> Int { x.floor().to_int_clamped(-1, width) }

pub fn row_of(y: F64) -> Int { y.floor().to_int_clamped(-1, max_depth) }

// The cells of water in a column.
fn depth_of(lake: Lake, column: Int) -> Int {
  if 0 <= column < min(width, lake.columns.size) { lake.columns[column].depth() } else { 0 }
}

// The cells of water that a swimmer needs. A boat needs more than a fish, and the rest is land to
// it.
pub type Draft = Int where it >= 1

pub fn is_deep_enough(lake: Lake, column: Int, draft: Draft) -> Bool {
  depth_of(lake, column) >= draft
}

pub fn is_wet(lake: Lake, column: Int) -> Bool { depth_of(lake, column) > 0 }

pub spec fn has_water(lake: Lake) -> Bool { has_depth(lake, 1) }

pub spec fn has_depth(lake: Lake, draft: Draft) -> Bool {
  any column in 0..min(width, lake.columns.size) { lake.columns[column].cells.size >= draft }
}

pub spec fn is_in_water(lake: Lake, x: F64, y: F64) -> Bool {
  0 <= column_of(x) < lake.columns.size and 0 <= row_of(y) < lake.columns[column_of(x)].cells.size
}

// A swimmer whose column still has water goes no farther than the next, so it can't cross land.
pub spec fn is_swimmable(lake: Lake, from: F64, to: F64) -> Bool {
  if is_wet(lake, column_of(from)) { (column_of(to) - column_of(from)).abs() <= 1 }
}

// The shore stops a swimmer. One whose column has been filled in is put in the nearest water.
pub fn reach_across(lake: Lake, from: F64, wanted: F64, draft: Draft = 1) -> F64 {
  claim if has_depth(lake, draft) { is_deep_enough(lake, column_of(result), draft) }
  claim if draft == 1 { is_swimmable(lake, from, result) }
  claim if is_deep_enough(lake, column_of(wanted), draft)
      and (column_of(wanted) - column_of(from)).abs() <= 1 {
    identical(result, wanted)
  }

  (here, there) = (column_of(from), column_of(wanted))
  if is_deep_enough(lake, there, draft) and (there - here).abs() <= 1 { return wanted }
  nearest_water(lake, from, draft)
}

// This is `x` itself if the water there is deep enough, or if none is.
pub fn nearest_water(lake: Lake, x: F64, draft: Draft = 1) -> F64 {
  if is_deep_enough(lake, column_of(x), draft) { return x }
  middle(nearest_column(lake, column_of(x), draft) else return x)
}

// The surface and the bed stop a swimmer too.
pub fn reach_down(lake: Lake, x: F64, wanted: F64) -> F64 {
  claim if is_wet(lake, column_of(x)) { is_in_water(lake, x, result) }
  claim if is_in_water(lake, x, wanted) { identical(result, wanted) }

  depth = depth_of(lake, column_of(x))
  if depth == 0 or 0 <= row_of(wanted) < depth { return wanted }
  middle(row_of(wanted).clamp(0, depth - 1))
}

fn nearest_column(lake: Lake, from: Int, draft: Draft) -> Int? {
  claim if result is some(column) {
    is_deep_enough(lake, column, draft)
  } else {
    not has_depth(lake, draft)
  }

  var nearest: Int? = none
  for column in 0..width {
    if not is_deep_enough(lake, column, draft) { continue }
    if nearest is some(found) and (found - from).abs() <= (column - from).abs() { continue }
    nearest = column
  }

  nearest
}

// The middle of a column or a row.
pub fn middle(index: Int) -> F64 {
  proved require 0 <= index < width
  claim column_of(result) == index and row_of(result) == min(index, max_depth)

  F64(index) + 0.5
}

// The deepest column that can be reached from this one without leaving the water.
pub fn deepest_within_reach(lake: Lake, depths: [F64], from: Int, draft: Draft = 1) -> Int {
  var first = from
  while is_deep_enough(lake, first - 1, draft) { first -= 1 }

  var deepest = first, column = first
  while is_deep_enough(lake, column, draft) {
    if depths[column] > depths[deepest] { deepest = column }
    column += 1
  }

  deepest
}
