// Bubbles that show air being pumped in. The oxygen is already there, so these are only markers.
import gpu
import graphics { RenderPass }
import shading { Quad, Rgba, Vec2, random, sin, smoothstep, srgb, vec2 }
import ../rules/lake { Lake }
import ./fields { Fields }
import ./stage { Stage }

// A column gets a bubble for every so many of its cells.
const cells_per_bubble = 7

// In seconds. One that hasn't reached the surface by then has dissolved.
const lifetime: F32 = 2

// `from` is in cells.
data Bubble { from: Vec2, seed: F32, age: F32 = 0 }

// `blown` counts all that there have been, so that each press has a pattern of its own.
pub type Bubbles { rising: List<Bubble> = [], blown: Int = 0 }

pub fn Bubbles.new() -> Bubbles { Bubbles {} }

pub fn Bubbles.blow(edit self, lake: Lake) {
  for x, column in lake.columns {
    if not column.is_open() { continue }
    for _ in 0..column.depth().ceil_div(cells_per_bubble) {
      // More of them start low, since the upper water soon gets those from below.
      depth = F32(column.depth()) * random(@blown * 3).sqrt()
      from = vec2(F32(x) + random(@blown * 3 + 1), depth)
      @rising.push(Bubble { from, seed: random(@blown * 3 + 2) })
      @blown += 1
    }
  }
}

pub fn Bubbles.rise(edit self, seconds: F64) {
  for edit bubble in @rising { bubble.age += F32(seconds) }
  @rising.retain(bubble => bubble.age < lifetime and bubble.place().y > 0)
}

// It wobbles on the way up, and the larger ones are the quicker.
fn Bubble.place(self) -> Vec2 {
  @from + vec2(sin(@age * 7 + @seed * 90) * 0.2, -@age * (6 + @seed * 7))
}

// In the picture's units.
fn Bubble.radius(self) -> F32 { 0.35 + @seed * @seed * 0.55 }

pub fn Bubbles.draw(self, edit pass: RenderPass, fields: Fields, stage: Stage) {
  pass.draw_quads(
    gpu.Buffer.of(@rising),
    :alpha,
    bubble => Quad.square(stage.from_cells(bubble.place()), bubble.radius() + stage.pixel),
    (pixel, bubble) => bubble.color_at(pixel.position_2d(), fields, stage),
  )
}

// A bright rim around a clear middle, with a glint toward the sky.
fn Bubble.color_at(self, at: Vec2, fields: Fields, stage: Stage) -> Rgba {
  offset = (at - stage.from_cells(@place())) / @radius()
  rim = 0.1 + smoothstep(0.55, 0.95, offset.length()) * 0.75
  glint = smoothstep(0.35, 0.1, (offset - vec2(0.3, -0.35)).length())
  inside = stage.coverage((offset.length() - 1) * @radius()) * fields.wetness(at, stage)
  opacity = smoothstep(0, 0.1, @age) * smoothstep(lifetime, lifetime - 0.6, @age)
  srgb(0xeafaff).with_alpha(max(rim, glint) * inside * opacity)
}
