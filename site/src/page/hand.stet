// What a drag does. There are no tools to pick, since the place where it starts says which it is.
import shading { Vec2 }
import ../draw/stage { Stage }
import ../sim/pull { Pull, mark_at }
import ../sim/world { World }

pub type Tool = sun | wind | spade

// Places run from (0, 0) to (1, 1) across the picture. A `step` is a move that's made by a key.
pub type Touch = press(Vec2) | move(Vec2) | step(Vec2) | release | leave

// The sun can be caught from this far away, and the bed from this many cells above it.
const sun_reach: F32 = 7
const bed_reach = 2.0

// A finger that's meant to be still wanders by up to this much.
const tremor: F32 = 2

// Where a press was made. It's kept in pixels, since the picture's units change if the caption
// grows under a resting finger.
type Spot { pixels: Vec2 }

fn Spot.new(at: Vec2, stage: Stage) -> Spot { Spot { pixels: at / stage.pixel } }

fn Spot.is_far_from(self, at: Vec2, stage: Stage) -> Bool {
  (at - @pixels * stage.pixel).length() > tremor
}

// What a press is doing. It catches the sun at once, and `to_center` keeps that from jumping when
// it's caught by its edge. A finger can't hover, so anywhere else a press starts out resting, which
// is only pointing, and becomes a drag when it leaves its spot.
type Grip =
  | on_sun(to_center: Vec2, pull: Pull)
  | resting_above_bed(Spot)
  | blowing
  | resting_on_bed(Spot)
  | carving

fn Grip.new(at: Vec2, world: World, stage: Stage) -> Grip {
  match tool_at(at, world, stage) {
    :sun => {
      to_center = stage.sun_place(F32(world.sun.height())) - at
      :on_sun(to_center, Pull(mark_at(F64(stage.sun_height_at(at + to_center)))))
    }
    :wind => :resting_above_bed(Spot(at, stage))
    :spade => :resting_on_bed(Spot(at, stage))
  }
}

fn tool_at(at: Vec2, world: World, stage: Stage) -> Tool {
  if (at - stage.sun_place(F32(world.sun.height()))).length() < sun_reach { return :sun }
  cells = stage.to_cells(at).to_f64()
  if cells.y > world.basin.depth_at(cells.x) - bed_reach { :spade } else { :wind }
}

fn Grip.tool(self) -> Tool {
  match self {
    :on_sun(_, _) => :sun
    :resting_above_bed(_) | :blowing => :wind
    :resting_on_bed(_) | :carving => :spade
  }
}

// A key's step can be shorter than a tremor, but on the bed it's meant to carve.
fn Grip.after_move(self, to: Vec2, is_step: Bool, stage: Stage) -> Grip {
  match self {
    :resting_above_bed(spot) if spot.is_far_from(to, stage) => :blowing
    :resting_on_bed(spot) if is_step or spot.is_far_from(to, stage) => :carving
    else => self
  }
}

// Each finger, pen or mouse has its own number as `pointer`.
data Press { pointer: Int, grip: Grip }

// `at` is in the picture's units, and `press` is the one that's being held.
pub type Hand { pub readonly at: Vec2? = none, press: Press? = none }

pub fn Hand.new() -> Hand { Hand {} }

// The tool that's held, or that a press would take up.
pub fn Hand.tool(self, world: World, stage: Stage) -> Tool? {
  if @press is some(press) { press.grip.tool() } else { tool_at(try @at, world, stage) }
}

// The tool that's held, unless the press is still resting.
pub fn Hand.tool_at_work(self) -> Tool? {
  grip = try @press?.grip
  if grip is :resting_above_bed(_) | :resting_on_bed(_) { none } else { grip.tool() }
}

pub fn Hand.follow(edit self, pointer: Int, touch: Touch, edit world: World, stage: Stage) {
  // A drag belongs to the pointer that began it. Until it ends, no other one does anything.
  claim if old @press is none and @press is some(press) { press.pointer == pointer }
  claim if old @press is some(was) and @press is some(press) { press.pointer == was.pointer }
  claim if old @press is some(press) and pointer != press.pointer {
    identical(self, old self) and identical(world, old world)
  }

  // A press carves nothing until it becomes a drag.
  claim if old @press is none and touch is :press(_) {
    @press?.grip is some(:on_sun(_, _) | :resting_above_bed(_) | :resting_on_bed(_))
  }

  claim if @press?.grip is not some(:carving) { identical(world.basin, old world.basin) }

  if @press is some(press) and pointer != press.pointer { return }
  match touch {
    :press(uv) => {
      at = uv * stage.size
      (@at, @press) = (at, Press { pointer, grip: Grip(at, world, stage) })
    }
    :move(uv) | :step(uv) => {
      to = uv * stage.size
      if edit @press is some(press) {
        press.grip = press.grip.after_move(to, touch is :step(_), stage)
        press.grip.drag(@at else to, to, edit world, stage)
      }

      @at = to
    }
    :release => @press = none
    :leave => (@at, @press) = (none, none)
  }
}

// A puff of wind does no harm, so that doesn't wait for a drag as carving does.
fn Grip.drag(edit self, from: Vec2, to: Vec2, edit world: World, stage: Stage) {
  (start, end) = (stage.to_cells(from).to_f64(), stage.to_cells(to).to_f64())
  match edit self {
    :on_sun(to_center, pull) =>
      world.sun.drag_to(F64(stage.sun_height_at(to + to_center)), edit pull)
    :resting_above_bed(_) | :blowing => world.wind.blow(end.x, end.x - start.x)
    :resting_on_bed(_) => {}
    :carving => {
      // A quick stroke carves all along its way, and not just where the pointer was seen.
      strokes = (end.x - start.x).abs().to_int_clamped(0, 100)
      for k in 0..strokes {
        along = start.mix(end, F64(k) / F64(strokes))
        world.basin.carve(along.x, along.y)
      }
    }
  }
}

// A spade that's been dragged and is then held still goes on drawing the bed toward it.
pub fn Hand.work(self, edit world: World, stage: Stage) {
  claim if @press?.grip is not some(:carving) { identical(world, old world) }

  if @tool_at_work() == :spade and @at is some(at) {
    cells = stage.to_cells(at).to_f64()
    world.basin.carve(cells.x, cells.y)
  }
}
