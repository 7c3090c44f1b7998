// The currents that wind and weight drive. They're kept as a stream function at the cells' corners:
// the flow through a cell's side is the difference between that side's two ends. So whatever flows
// into a cell also flows out, and nothing flows through the shore, where the function is zero.
import ../rules/cell { Cell }
import ../rules/lake { Lake }
import ./basin { max_depth, width }

// Speeds are in cells for each step. Anything faster would carry more than a cell has.
pub const top_speed = 0.36

const viscosity = 0.14
const drag = 0.003

// Corners are stored a column at a time, so this is the distance to the one on the right.
const stride = max_depth + 1
const corner_count = (width + 1) * stride

type Corner = Int where 0 <= it < corner_count

fn corner(x: Int, y: Int) -> Corner { x * stride + y }

// `spin` is how fast the water at a corner turns clockwise, and `stream` follows from it.
pub type Currents { spin: List<F64>, stream: List<F64> }

pub fn Currents.new() -> Currents {
  Currents { spin: List.filled(corner_count, 0.0), stream: List.filled(corner_count, 0.0) }
}

// The flows out through a cell's right side, and through its bottom.
pub fn Currents.rightward(self, x: Int, y: Int) -> F64 {
  @stream[corner(x + 1, y + 1)] - @stream[corner(x + 1, y)]
}

pub fn Currents.downward(self, x: Int, y: Int) -> F64 {
  @stream[corner(x, y + 1)] - @stream[corner(x + 1, y + 1)]
}

// How strongly a cell floats. It has the same order as the real density, but is straightened out
// away from 4 °C, so that the slight differences of fall still make currents that can be seen.
pub fn buoyancy(cell: Cell) -> F64 {
  away = (cell.celsius() - 4.0).abs()
  0.0022 * away * away / (away + 2.0)
}

// `winds` has the wind over each column.
pub fn Currents.step(edit self, lake: Lake, winds: [F64]) {
  floors = List.filled_by(width + 1, x => floor_at(lake, x))
  var spin = List.filled(corner_count, 0.0)
  for x in 1..width {
    for y in 1..floors[x] {
      spin[corner(x, y)] = @carried_spin(corner(x, y)) + twist(lake, winds[x], x, y)
    }
  }

  @spin = spin
  @follow_spin(floors)
  @keep_under_top_speed(floors)
}

// The first row of corners that touches the bed, between columns x - 1 and x.
fn floor_at(lake: Lake, x: Int) -> Int {
  if x == 0 or x == width { 0 } else { min(lake.columns[x - 1].depth(), lake.columns[x].depth()) }
}

// The spin that's at a corner after it has drifted, spread and faded for a step.
fn Currents.carried_spin(self, at: Corner) -> F64 {
  here = @spin[at]
  (left, right) = (@spin[at - stride] - here, @spin[at + stride] - here)
  (above, below) = (@spin[at - 1] - here, @spin[at + 1] - here)
  across = (@stream[at + 1] - @stream[at - 1]) / 2.0
  down = (@stream[at - stride] - @stream[at + stride]) / 2.0
  drift = across.abs() * (if across > 0.0 { left } else { right })
    + down.abs() * (if down > 0.0 { above } else { below })
  (here + drift * 0.5 + (left + right + above + below) * viscosity) * (1.0 - drag)
}

// Water is set turning where light lies beside heavy, and where wind drags on an open surface.
fn twist(lake: Lake, wind: F64, x: Int, y: Int) -> F64 {
  (left, right) = (lake.columns[x - 1], lake.columns[x])
  above = buoyancy(left.cells[y - 1]) - buoyancy(right.cells[y - 1])
  below = buoyancy(left.cells[y]) - buoyancy(right.cells[y])
  is_exposed = y <= 7 and not left.is_frozen() and not right.is_frozen()
  push = if is_exposed { 0.0022 * wind * (0.3 + wind.abs()) } else { 0.0 }
  (above + below) / 2.0 + push
}

// Brings the stream function close to the one that has this spin, by successive over-relaxation.
// It changes little from step to step, so a few rounds are enough.
fn Currents.follow_spin(edit self, floors: [Int]) {
  for x in 1..width {
    @stream[corner(x, floors[x])..=corner(x, max_depth)].fill(0.0)
  }

  for _ in 0..8 {
    for x in 1..width {
      for at in corner(x, 1)..corner(x, floors[x]) {
        around = @stream[at - 1] + @stream[at + 1] + @stream[at - stride] + @stream[at + stride]
        @stream[at] += ((around + @spin[at]) / 4.0 - @stream[at]) * 1.7
      }
    }
  }
}

// Slowing every current by the same share keeps each cell's inflow equal to its outflow.
fn Currents.keep_under_top_speed(edit self, floors: [Int]) {
  var fastest = 0.0
  for x in 0..width {
    for y in 0..max(floors[x], floors[x + 1]) {
      fastest = max(fastest, max(@rightward(x, y).abs(), @downward(x, y).abs()))
    }
  }

  if fastest <= top_speed { return }
  for edit stream in @stream { stream *= top_speed / fastest }
  for edit spin in @spin { spin *= top_speed / fastest }
}

// The flow at any place, as (rightward, downward).
pub fn Currents.velocity(self, x: F64, y: F64) -> (F64, F64) {
  (column, row) = (x.to_int_clamped(0, width - 1), y.to_int_clamped(0, max_depth - 1))
  (across, down) = ((x - F64(column)).clamp(0.0, 1.0), (y - F64(row)).clamp(0.0, 1.0))
  at = corner(column, row)
  (top_left, bottom_left) = (@stream[at], @stream[at + 1])
  (top_right, bottom_right) = (@stream[at + stride], @stream[at + stride + 1])
  (
    (bottom_left - top_left) * (1.0 - across) + (bottom_right - top_right) * across,
    (top_left - top_right) * (1.0 - down) + (bottom_left - bottom_right) * down,
  )
}
