// Silt that shows runoff washing in, and mud being dredged out. The nutrients have already moved,
// so these grains are only markers.
import gpu
import graphics { RenderPass }
import shading { Quad, Rgba, Vec2, fract, random, saturate, smoothstep, srgb, vec2 }
import ../rules/lake { Lake, spoil_in }
import ../sim/basin
import ./stage { Stage }

const grains_per_column = 4

// In seconds. The grains set off one after another, until the last has waited `longest_wait`.
const journey: F32 = 1.6
const longest_wait: F32 = 0.7

// The far shore is this many cells above the waterline.
const far_shore: F32 = -6

// Places are in cells. A grain goes `from` one `to` the other, and passes the waterline at `x`.
data Grain { is_washing_in: Bool, from: Vec2, x: F32, to: Vec2, seed: F32, age: F32 = 0 }

pub type Silt { grains: List<Grain> = [] }

pub fn Silt.new() -> Silt { Silt {} }

// Runoff streams from the far shore, and clouds the top of each open column.
pub fn Silt.wash_in(edit self, lake: Lake) {
  for k, column in lake.columns {
    if not column.is_open() { continue }
    for (x, seed) in scattered_over(k) {
      from = vec2(x + (x - F32(basin.width) / 2) * 0.12, far_shore)
      to = vec2(x, min(F32(column.depth()) / 2, 1 + seed * 2))
      @grains.push(Grain { is_washing_in: true, from, x, to, seed })
    }
  }
}

// Mud rises from each column that's about to be dredged, and is thrown onto the nearer bank.
pub fn Silt.lift_out(edit self, lake: Lake) {
  for k, column in lake.columns {
    if spoil_in(column) == 0 { continue }
    for (x, seed) in scattered_over(k) {
      bank = if k < basin.width / 2 { seed * 3 } else { F32(basin.width) - seed * 3 }
      from = vec2(x, F32(column.depth()))
      @grains.push(Grain { is_washing_in: false, from, x, to: vec2(bank, -0.5), seed })
    }
  }
}

// A place across a column and a seed, for each of its grains.
fn scattered_over(column: Int) -> List<(F32, F32)> {
  List.filled_by(grains_per_column, k => {
    number = column * grains_per_column + k
    (F32(column) + random(number * 2), random(number * 2 + 1))
  })
}

pub fn Silt.settle(edit self, seconds: F64) {
  for edit grain in @grains { grain.age += F32(seconds) }
  @grains.retain(grain => grain.progress() < 1)
}

fn Grain.progress(self) -> F32 { saturate((@age - @seed * longest_wait) / journey) }

// It reaches the waterline halfway through its journey.
fn Grain.place_at(self, progress: F32) -> Vec2 {
  (waterline, onward) = (vec2(@x, 0), progress * 2 - 1)
  if onward < 0 { return @from.mix(waterline, saturate(progress * 2)) }
  arch = if @is_washing_in { 0 } else { onward * (1 - onward) * (26 + @seed * 14) }
  waterline.mix(@to, onward) - vec2(0, arch)
}

// A streak from `tail` to `head`, in the picture's units. `blur` is the share of it that's soft.
data Smear { head: Vec2, tail: Vec2, radius: F32, blur: F32, color: Rgba }

// Runoff is a soft stream that billows out under the waterline, and mud comes up in clods.
fn Grain.smear(self, stage: Stage) -> Smear {
  progress = @progress()
  opacity = smoothstep(0, 0.04, progress) * smoothstep(1, 0.8, progress)
  head = stage.from_cells(@place_at(progress))
  lag: F32 = if @is_washing_in { 0.2 } else { 0.008 }
  tail = stage.from_cells(@place_at(progress - lag)) + vec2(0.001, 0)
  if @is_washing_in {
    radius = 0.9 + smoothstep(0.45, 0.9, progress) * 1.7
    return Smear { head, tail, radius, blur: 1, color: srgb(0x94763f).with_alpha(opacity * 0.7) }
  }

  color = srgb(0x5a4326).mix(srgb(0xa88457), @seed).with_alpha(opacity)
  Smear { head, tail, radius: 0.35 + fract(@seed * 13) * 0.35, blur: 0.35, color }
}

pub fn Silt.draw(self, edit pass: RenderPass, stage: Stage) {
  pass.draw_quads(
    gpu.Buffer.of(@grains.map(grain => grain.smear(stage))),
    :alpha,
    smear => Quad.stroke(smear.head, smear.tail, smear.radius),
    (pixel, smear) => smear.color_at(pixel.position_2d()),
  )
}

fn Smear.color_at(self, at: Vec2) -> Rgba {
  trail = @tail - @head
  along = saturate((at - @head).dot(trail) / (trail.length_squared() + 0.0001))
  nearness = 1 - (at - @head - trail * along).length() / @radius
  @color.rgb().with_alpha(@color.a * smoothstep(0, @blur, nearness) * (1 - along * 0.6))
}
