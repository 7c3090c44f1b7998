// What a drag does. There are no tools to pick, since the place where it starts says which it is.
import shading { Vec2 }
import ../draw/stage { Stage }
import ../sim/pull { Pull, mark_at }
import ../sim/world { World }

pub type Tool = sun | wind | spade

// Places run from (0, 0) to (1, 1) across the picture. A `step` is a move that's made by a key.
pub type Touch = press(Vec2) | move(Vec2) | step(Vec2) | release | leave

// The sun can be caught from this far away, and the bed from this many cells above it.
const sun_reach: F32 = 7
const bed_reach = 2.0

// A finger that's meant to be still wanders by up to this much.
const tremor: F32 = 2

// `at` is in the picture's units, and `holder` is the pointer that made the last press. That's at
// `resting_at` until it becomes a drag. This place is in pixels, since the units change if the
// caption grows under a resting finger. `to_sun` goes from the press to the sun's center, so that
// the sun doesn't jump when it's caught by its edge, and `pull` is which way it's being dragged.
pub type Hand {
  pub readonly at: Vec2? = none,
  pub readonly held: Tool? = none,
  holder: Int = 0,
  resting_at: Vec2? = none,
  to_sun: Vec2 = Vec2.zero(),
  pull: Pull = Pull(0),
}

pub fn Hand.new() -> Hand { Hand {} }

// The tool that's in use, or that a press would take up.
pub fn Hand.tool(self, world: World, stage: Stage) -> Tool? {
  if @held is some(tool) { return tool }
  at = try @at
  if (at - stage.sun_place(F32(world.sun.height()))).length() < sun_reach { return :sun }
  cells = stage.to_cells(at).to_f64()
  if cells.y > world.basin.depth_at(cells.x) - bed_reach { :spade } else { :wind }
}

// A finger can't hover, so one that rests on the water or the bed is only pointing at it.
pub fn Hand.tool_at_work(self) -> Tool? {
  if @held != :sun and @resting_at is not none { none } else { @held }
}

// Each finger, pen or mouse has its own number as `pointer`.
pub fn Hand.follow(edit self, pointer: Int, touch: Touch, edit world: World, stage: Stage) {
  // A drag belongs to the pointer that began it. Until it ends, no other one does anything.
  claim if old @held is none and @held is not none { @holder == pointer }
  claim if old @held is not none { @holder == old @holder }
  claim if old @held is not none and pointer != old @holder {
    identical(self, old self) and identical(world, old world)
  }

  // A press carves nothing until it becomes a drag.
  claim if old @held is none and touch is :press(_) { @resting_at is not none }
  claim if @resting_at is not none { identical(world.basin, old world.basin) }

  if @held is not none and pointer != @holder { return }
  match touch {
    :press(uv) => {
      (@at, @held, @holder) = (uv * stage.size, none, pointer)
      @held = @tool(world, stage)
      @resting_at = uv * stage.size / stage.pixel
      @to_sun = stage.sun_place(F32(world.sun.height())) - uv * stage.size
      @pull = Pull(mark_at(@sun_height_at(uv * stage.size, stage)))
    }
    :move(uv) => @drag_to(uv * stage.size, edit world, stage)
    :step(uv) => {
      // A step can be shorter than a tremor, but it's meant.
      if @held == :spade { @resting_at = none }
      @drag_to(uv * stage.size, edit world, stage)
    }
    :release => @held = none
    :leave => (@at, @held) = (none, none)
  }
}

fn Hand.sun_height_at(self, at: Vec2, stage: Stage) -> F64 {
  F64(stage.sun_height_at(at + @to_sun))
}

fn Hand.drag_to(edit self, at: Vec2, edit world: World, stage: Stage) {
  (from, to) = (stage.to_cells(@at else at).to_f64(), stage.to_cells(at).to_f64())
  @at = at
  if @resting_at is some(rest) and (at - rest * stage.pixel).length() > tremor {
    @resting_at = none
  }

  match (@held else return) {
    :sun => world.sun.drag_to(@sun_height_at(at, stage), edit @pull)
    :wind => world.wind.blow(to.x, to.x - from.x)
    :spade if @resting_at is not none => {}
    :spade => {
      // A quick stroke carves all along its way, and not just where the pointer was seen.
      strokes = (to.x - from.x).abs().to_int_clamped(0, 100)
      for k in 0..strokes {
        along = from.mix(to, F64(k) / F64(strokes))
        world.basin.carve(along.x, along.y)
      }
    }
  }
}

// A spade that's been dragged and is then held still goes on drawing the bed toward it.
pub fn Hand.work(self, edit world: World, stage: Stage) {
  claim if @resting_at is not none { identical(world, old world) }

  if @tool_at_work() == :spade and @at is some(at) {
    cells = stage.to_cells(at).to_f64()
    world.basin.carve(cells.x, cells.y)
  }
}
