// The shape of the lake's bed. It's smooth, and the lake's whole cells follow it.
// Places are measured in cells: x from the left edge, and y down from the surface.
import ../rules/amount { Amount }
import ../rules/column { keeps_air_out, keeps_depths_cold }
import ../rules/lake { Lake, differ_only_at, is_frozen_over, has_no_open_water, oxygen_in }

pub const width = 96
pub const max_depth = 40

// The brush reaches this many columns to each side.
const brush_radius = 16.0

pub table Shape | label: Str {
  deep          | "Deep lake"
  twin          | "Twin basins"
  pond          | "Shallow pond"
}

// `depths` eases toward `goals`, so that a change of shape can be watched.
pub type Basin { pub readonly depths: List<F64>, goals: List<F64> }

pub fn Basin.new(shape: Shape) -> Basin { Basin { depths: outline(shape), goals: outline(shape) } }

fn outline(shape: Shape) -> List<F64> {
  List.filled_by(width, x => {
    at = (F64(x) + 0.5) / F64(width)
    depth = match shape {
      :deep =>
        bowl(at, 0.54, 0.39) * 26.0 + bowl(at, 0.48, 0.43).sqrt() * 9.0 - bowl(at, 0.33, 0.1) * 3.0
      :twin => bowl(at, 0.27, 0.19) * 17.0 + bowl(at, 0.67, 0.23) * 31.0 + bowl(at, 0.5, 0.45) * 6.0
      :pond => bowl(at, 0.5, 0.42).sqrt() * 7.0 + bowl(at, 0.58, 0.2) * 2.0
    }

    within_banks(x, depth)
  })
}

// A smooth dip that's 1.0 at its center, and 0.0 from `radius` outward.
fn bowl(at: F64, center: F64, radius: F64) -> F64 {
  max(1.0 - ((at - center) / radius).powi(2), 0.0).pow(1.5)
}

// The banks are steep, but they always keep the water from the edges of the picture.
fn within_banks(x: Int, depth: F64) -> F64 {
  from_edge = F64(min(x, width - 1 - x))
  depth.clamp(0.0, ((from_edge - 2.0) * 5.0).clamp(0.0, F64(max_depth)))
}

pub fn Basin.reshape(edit self, shape: Shape) { @goals = outline(shape) }

// Makes the bed pass through a place, by scooping a round hollow or heaping a round mound.
pub fn Basin.carve(edit self, x: F64, y: F64) {
  before = @goals
  for column in 1..width - 1 {
    away = (F64(column) + 0.5 - x).abs()
    if away > brush_radius { continue }

    // The soil slumps a little too, which takes the corners off the cut.
    slump = (before[column - 1] + before[column + 1]) / 2.0 - before[column]
    slumped = before[column] + slump * 0.3 * (1.0 - away / brush_radius)
    leeway = away * away * 0.22
    @goals[column] = within_banks(column, slumped.clamp(y - leeway, y + leeway))
  }
}

// Eases the bed along, and digs or fills a cell wherever the lake is out of step with it.
pub fn Basin.step(edit self, edit lake: Lake) {
  spec before = old lake.columns

  claim lake.columns.size == before.size and lake.land == old lake.land
  claim every x in 0..before.size { keeps_air_out(before[x], lake.columns[x]) }
  claim every x in 0..before.size { keeps_depths_cold(before[x], lake.columns[x]) }
  claim if has_no_open_water(before) { oxygen_in(lake.columns) <= oxygen_in(before) }

  // Water that's dug in dry land starts frozen just if the whole lake is, so the lake stays sealed.
  claim every x in 0..before.size {
    if before[x].depth() == 0 and lake.columns[x].depth() > 0 {
      lake.columns[x].is_frozen() == is_frozen_over(before)
    }
  }

  claim if is_frozen_over(before) { has_no_open_water(lake.columns) }

  // This is settled first, since the same step may fill in the last of the old water.
  new_ice = lake.ice_for_new_water()
  for x, edit depth in @depths {
    invariant every k in x..before.size { identical(lake.columns[k], before[k]) }

    depth += ((@goals[x] - depth) * 0.3).clamp(-0.9, 0.9)
    carve_toward(edit lake, x, depth.round().to_int_clamped(0, max_depth), new_ice)
  }
}

fn carve_toward(edit lake: Lake, x: Size, cells: Int, new_ice: Amount) {
  require x < lake.columns.size
  claim differ_only_at(x, old lake.columns, lake.columns) and lake.land == old lake.land
  claim keeps_air_out((old lake.columns)[x], lake.columns[x])
  claim keeps_depths_cold((old lake.columns)[x], lake.columns[x])
  claim if (old lake.columns)[x].depth() == 0 and cells > 0 { lake.columns[x].ice == new_ice }
  claim if (old lake.columns)[x].has_no_open_water() {
    oxygen_in(lake.columns) <= oxygen_in(old lake.columns)
  }

  depth = lake.columns[x].depth()
  if depth < cells { lake.dig(x, new_ice) } else if depth > cells { lake.fill(x) }
}

// The bed has eased to within a millimeter of where it's going.
pub fn Basin.is_at_rest(self) -> Bool {
  for x, depth in @depths {
    if (@goals[x] - depth).abs() >= 0.001 { return false }
  }

  true
}

pub fn Basin.cell_depths(self) -> List<Size> {
  @depths.map(depth => depth.round().to_int_clamped(0, max_depth))
}

// The depth at any x, between the columns' centers.
pub fn Basin.depth_at(self, x: F64) -> F64 {
  left = (x - 0.5).floor().to_int_clamped(0, width - 2)
  share = (x - 0.5 - F64(left)).clamp(0.0, 1.0)
  @depths[left] + (@depths[left + 1] - @depths[left]) * share
}
