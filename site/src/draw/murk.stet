// Muddy water that shows runoff spreading in from the shores. The nutrients have already moved, so
// it's only a tint.
import gpu
import graphics { RenderPass }
import shading { Quad, Rgba, Vec2, exp, noise, saturate, smoothstep, srgb, vec2 }
import ./fields { Ends, Fields }
import ./light { Light }
import ./stage { Stage }
import ./surface

// In seconds.
const lifetime: F32 = 2.5

// However many runoffs there are, they hide no more of the lake than this.
const thickest: F32 = 0.85

// It billows this many cells down into the cutaway, at most.
const deepest: F32 = 5

// Each runoff has a plume, and these are their ages. `time` keeps their eddies moving.
pub type Murk { ages: List<F32> = [], time: F32 = 0 }

pub fn Murk.new() -> Murk { Murk {} }

pub fn Murk.wash_in(edit self) { @ages.push(0) }

pub fn Murk.settle(edit self, seconds: F64) {
  if @ages.is_empty() { return }
  @time += F32(seconds)
  for edit age in @ages { age += F32(seconds) }
  @ages.retain(age => age < lifetime)
}

// How muddy a column's water is, where `offshore` runs from 0.0 at the shore to about 1.0 in the
// middle of a deep lake.
fn thickness(ages: [F32], offshore: F32, ends: Ends) -> F32 {
  var mud: F32 = 0
  for age in ages {
    front = age.sqrt() * 1.1
    mud += smoothstep(front, front - 0.45, offshore) * smoothstep(lifetime, 1.5, age) * 2.5
  }

  (1 - exp(-mud)) * thickest * (1 - ends.iciness)
}

pub fn Murk.draw(self, edit pass: RenderPass, fields: Fields, light: Light, stage: Stage) {
  if @ages.is_empty() { return }
  (ages, time) = (gpu.Buffer.of(@ages), @time)
  (top, bottom) = (stage.horizon, stage.from_cells(vec2(0, deepest)).y)
  band = Quad.rectangle(vec2(stage.size.x, top + bottom) / 2, vec2(stage.size.x, bottom - top), 0)
  pass.draw_quads(
    gpu.Buffer.of([band]),
    :alpha,
    quad => quad,
    (pixel, _) => color_at(pixel.position_2d(), ages.items(), time, fields, light, stage),
  )
}

fn color_at(at: Vec2, ages: [F32], time: F32, fields: Fields, light: Light, stage: Stage) -> Rgba {
  cells = stage.to_cells(at)
  ends = fields.ends_at(cells.x)
  distance = saturate((stage.waterline - at.y) / (stage.waterline - stage.horizon))
  from_shore = -surface.inland(at.x, distance, ends)

  // The surface is seen at a slant, so its eddies look flatter than those in the cutaway.
  eddy = eddies(vec2(at.x * 0.1, if cells.y < 0 { distance * -4.5 } else { cells.y * 0.25 }), time)
  offshore = from_shore * (0.6 + ends.depth / 80) + (eddy - 0.5) * 0.35
  extent = if cells.y < 0 {
    smoothstep(0.005, 0.06, from_shore) * (0.9 - smoothstep(0.1, 1.1, offshore + eddy - 0.4) * 0.8)
  } else {
    fields.wetness(at, stage) * smoothstep(deepest * (1 - eddy * 0.8), 2 - eddy * 3, cells.y)
  }

  mud = srgb(0x8a5c2c).mix(srgb(0xa07640), eddy) * light.sun
  mud.with_alpha(thickness(ages, offshore, ends) * extent)
}

fn eddies(at: Vec2, time: F32) -> F32 {
  curl = noise(at * 1.7 + vec2(time * 0.5, 0))
  noise(at + vec2(curl * 1.2, curl * 0.6 - time * 0.6)) * 0.7 + noise(at * 3.1) * 0.3
}
