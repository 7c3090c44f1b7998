// Silt that shows mud being dredged out. The nutrients have already moved, so these grains are only
// markers.
import gpu
import graphics { RenderPass }
import shading { Quad, Rgba, Vec2, fract, random, saturate, smoothstep, srgb, vec2 }
import ../rules/lake { Lake, spoil_in }
import ../sim/basin
import ./stage { Stage }
import ./trail { TrailPlace, place_on_trail }

const grains_per_column = 4

// In seconds. The grains set off one after another, until the last has waited `longest_wait`.
const journey: F32 = 1.6
const longest_wait: F32 = 0.7

// Places are in cells. A grain rises straight up `from` the bed, and is then thrown `to` a bank.
data Grain { from: Vec2, to: Vec2, seed: F32, age: F32 = 0 }

pub type Silt { grains: List<Grain> = [] }

pub fn Silt.new() -> Silt { Silt {} }

// Mud rises from each column that's about to be dredged, and is thrown onto the nearer bank.
pub fn Silt.lift_out(edit self, lake: Lake) {
  for k, column in lake.columns {
    if spoil_in(column) == 0 { continue }
    for (x, seed) in scattered_over(k) {
      bank = if k < basin.width / 2 { seed * 3 } else { F32(basin.width) - seed * 3 }
      from = vec2(x, F32(column.depth()))
      @grains.push(Grain { from, to: vec2(bank, -0.5), seed })
    }
  }
}

// A place across a column and a seed, for each of its grains.
fn scattered_over(column: Int) -> List<(F32, F32)> {
  List.filled_by(grains_per_column, k => {
    number = column * grains_per_column + k
    (F32(column) + random(number * 2), random(number * 2 + 1))
  })
}

pub fn Silt.settle(edit self, seconds: F64) {
  for edit grain in @grains { grain.age += F32(seconds) }
  @grains.retain(grain => grain.progress() < 1)
}

fn Grain.progress(self) -> F32 { saturate((@age - @seed * longest_wait) / journey) }

// It reaches the waterline halfway through its journey.
fn Grain.place_at(self, progress: F32) -> Vec2 {
  (waterline, onward) = (vec2(@from.x, 0), progress * 2 - 1)
  if onward < 0 { return @from.mix(waterline, saturate(progress * 2)) }
  arch = onward * (1 - onward) * (26 + @seed * 14)
  waterline.mix(@to, onward) - vec2(0, arch)
}

// A streak from `tail` to `head`, in the picture's units.
data Smear { head: Vec2, tail: Vec2, radius: F32, color: Rgba }

// Mud comes up in clods.
fn Grain.smear(self, stage: Stage) -> Smear {
  progress = @progress()
  opacity = smoothstep(0, 0.04, progress) * smoothstep(1, 0.8, progress)
  head = stage.from_cells(@place_at(progress))
  tail = stage.from_cells(@place_at(progress - 0.008)) + vec2(0.001, 0)
  color = srgb(0x5a4326).mix(srgb(0xa88457), @seed).with_alpha(opacity)
  Smear { head, tail, radius: 0.35 + fract(@seed * 13) * 0.35, color }
}

pub fn Silt.draw(self, edit pass: RenderPass, stage: Stage) {
  pass.draw_quads(
    gpu.Buffer.of(@grains.map(grain => grain.smear(stage))),
    :alpha,
    smear => Quad.stroke(smear.head, smear.tail, smear.radius),
    (pixel, smear) => smear.color_at(pixel.position_2d()),
  )
}

fn Smear.color_at(self, at: Vec2) -> Rgba {
  TrailPlace { along, nearness } = place_on_trail(at, @head, @tail - @head, @radius)
  @color.rgb().with_alpha(@color.a * smoothstep(0, 0.35, nearness) * (1 - along * 0.6))
}
