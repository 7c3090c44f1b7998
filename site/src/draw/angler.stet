// An angler, who keeps a lure in the trout's band: from a boat, or in winter from a hut on the ice.
import gpu
import graphics { RenderPass }
import shading { Quad, Rgba, Vec2, saturate, sin, srgb, vec2 }
import ../rules/amount { degree }
import ../rules/habitat { suits_trout }
import ../sim/shore { column_of, has_depth, is_deep_enough, nearest_water, reach_across }
import ../sim/world { World }
import ./fields { Fields }
import ./light { Light }
import ./sketch { Sketch }
import ./stage { Stage }
import ./surface

const safe_ice = 6 * degree
const draft = 2

// `x` and `lure_depth` are in cells. `hut` runs from 0.0 in the boat to 1.0 in the hut.
pub data Angler { x: F64 = 36.0, lure_depth: F64 = 12.0, hut: F64 = 0.0 }

// He's on water that's 2 m deep, if there is any.
pub spec fn Angler.is_afloat(self, world: World) -> Bool {
  if has_depth(world.lake, 2) { is_deep_enough(world.lake, column_of(@x), 2) }
}

// An angler who's left aground is put on the nearest water that will float him.
pub fn Angler.follow_bed(edit self, world: World) {
  claim @is_afloat(world)

  @x = nearest_water(world.lake, @x, draft)
}

// The best spot is well to one side of the deepest place, where the labels are, and on this side of
// any island.
fn best_spot(world: World, from: F64) -> F64 {
  deepest = deepest_from(world, from)
  spots = [14.0, 7.0].map(gap => deepest - gap)
  spots.first_where(x => world.basin.depth_at(x) > 4.0 and deepest_from(world, x) == deepest)
    else deepest
}

fn deepest_from(world: World, x: F64) -> F64 {
  F64(shore.deepest_within_reach(world.lake, world.basin.depths, column_of(x), draft))
}

pub fn Angler.step(edit self, world: World) {
  claim @is_afloat(world)

  @follow_bed(world)
  column = world.lake.columns[@x.to_int_clamped(0, world.lake.columns.size - 1)]
  if not column.is_frozen() {
    pull = ((best_spot(world, @x) - @x) * 0.01).clamp(-0.1, 0.1) + world.wind.average() * 0.03
    @x = reach_across(world.lake, @x, @x + pull, draft)
  }

  top_of_band = F64(column.cells.find_where(suits_trout) else 0)
  @lure_depth += (min(top_of_band + 4.0, F64(column.depth()) * 0.7) - @lure_depth) * 0.01
  @hut = (@hut + (if column.ice > safe_ice { 0.02 } else { -0.02 })).clamp(0.0, 1.0)
}

// He fades out of a lake that's too shallow everywhere.
fn Angler.presence(self, world: World) -> F32 {
  if is_deep_enough(world.lake, column_of(@x), draft) {
    1
  } else {
    saturate(F32(world.basin.depth_at(@x)) - 1)
  }
}

// `at` is on the waterline, and the line hangs `line` below it. Both are in the picture's units.
data Pose { at: Vec2, line: F32, hut: F32, presence: F32 }

pub fn Angler.draw(
  self,
  edit pass: RenderPass,
  world: World,
  fields: Fields,
  light: Light,
  stage: Stage,
) {
  pose = Pose {
    at: stage.from_cells(vec2(F32(@x), 0)),
    line: F32(@lure_depth) * stage.cell.y + sin(light.time * 1.7) * 0.3,
    hut: F32(@hut),
    presence: @presence(world),
  }

  pass.draw_quads(
    gpu.Buffer.of([pose]),
    :premultiplied,
    one => Quad.rectangle(one.at + vec2(0, one.line / 2 - 3), vec2(16, one.line + 10), 0),
    (pixel, one) => one.color_at(pixel.position_2d(), fields, light, stage) * one.presence,
  )
}

const rod_tip = vec2(6.4, -4.9)

fn Pose.color_at(self, place: Vec2, fields: Fields, light: Light, stage: Stage) -> Rgba {
  var tackle = Sketch { at: place - @at, stage }
  line_top = rod_tip * (1 - @hut)
  hook = vec2(line_top.x, @line)
  tackle.line(srgb(0xd8e2e8), line_top, hook, 0.01)
  tackle.line(srgb(0xff8a3c), hook, hook + vec2(0, 0.5), 0.24)

  lift = surface.swell(@at.x, fields.ends_at(@at.x / stage.cell.x), light)
  rocked = (tackle.at + vec2(0, lift)).rotate(shading.direction(lift * 0.2))
  with_boat(Sketch { ..tackle, at: rocked }).mix(with_hut(tackle), @hut).times(light.sun.opaque())
}

const red_paint = srgb(0xb8352b)

fn with_boat(behind: Sketch) -> Rgba {
  var sketch = behind
  (rod, coat, sleeve) = (srgb(0x2c2420), srgb(0xe8a92e), srgb(0xc98a1e))
  (face, hat, trim) = (srgb(0xe9b894), srgb(0x3c4a2e), srgb(0xf3ead8))
  sketch.line(rod, vec2(0.6, -1.9), rod_tip, 0.06)
  sketch.line(coat, vec2(-0.6, -0.8), vec2(-0.4, -2.2), 0.62)
  sketch.line(sleeve, vec2(-0.3, -2.2), vec2(0.9, -2), 0.2)
  sketch.line(face, vec2(-0.3, -3.1), vec2(-0.3, -3.3), 0.42)
  sketch.line(hat, vec2(-1.05, -3.45), vec2(0.45, -3.5), 0.1)
  sketch.line(hat, vec2(-0.45, -3.7), vec2(-0.2, -3.7), 0.3)

  (x, y) = (sketch.at.x, sketch.at.y)
  (gunwale, keel) = (-1 - x * x * 0.028, 0.55 - (x / 3.5).powi(4) * 1.3)
  sketch.shape(if y < gunwale + 0.3 { trim } else { red_paint }, max(gunwale - y, y - keel))
  sketch.color
}

fn with_hut(behind: Sketch) -> Rgba {
  var sketch = behind
  (chimney, snow) = (srgb(0x35323a), srgb(0xf6f8ff) * 1.2)
  (door, window) = (srgb(0x4a2420), srgb(0xffd670) * 1.4)
  (x, y) = (sketch.at.x, sketch.at.y)
  roof = -5.2 + x.abs() * 0.6
  sketch.line(chimney, vec2(1.2, -4), vec2(1.2, -5.5), 0.2)
  sketch.shape(red_paint * (0.9 + sin(x * 11) * 0.1), max(x.abs() - 2.1, max(y, roof - y)))
  sketch.shape(snow, max((y - roof).abs() - 0.3, x.abs() - 2.5))
  sketch.box(door, vec2(-0.9, -1.35), vec2(0.55, 1.35))
  sketch.box(window, vec2(0.9, -2.2), vec2(0.5, 0.5))
  sketch.color
}
