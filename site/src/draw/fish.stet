// Draws the trout, and shades the water that suits them.
import gpu
import graphics { RenderPass }
import shading { Quad, Rgb, Rgba, Vec2, direction, fract, noise, sin, smoothstep, srgb, vec2 }
import ../rules/habitat { least_oxygen, warmest }
import ../rules/health { fatal_strain }
import ../sim/trout { Carcass, Point, School, Trout, fading_steps }
import ./fields { Fields, Patch }
import ./stage { Stage }

// The band is hatched in gold, and has a line along each edge.
pub fn with_band(water: Rgb, at: Vec2, patch: Patch, stage: Stage) -> Rgb {
  outside = outside_band(patch, stage)
  hatch = stage.coverage((fract((at.x + at.y) / 1.7) - 0.5).abs() * 1.2 - 0.07)
  shade = (0.012 + hatch * 0.04) * (1 + smoothstep(-5, 0, outside) * 2.5) * stage.coverage(outside)
  water.mix(
    srgb(0xffd670),
    max(shade, stage.coverage(outside.abs() - max(0.1, stage.pixel * 0.9)) * 0.75),
  )
}

// How far it is to the band's edge, in the picture's units. It's negative inside.
fn outside_band(patch: Patch, stage: Stage) -> F32 {
  heat_slope = (vec2(patch.across.celsius, patch.down.celsius) / stage.cell).length()
  oxygen_slope = (vec2(patch.across.oxygen, patch.down.oxygen) / stage.cell).length()
  max(
    (patch.water.celsius - F32(warmest)) / max(heat_slope, 0.01),
    (F32(least_oxygen) - patch.water.oxygen) / max(oxygen_slope, 0.01),
  )
}

// `pallor` runs from 0.0 with no strain to 1.0 at death.
data Fish { quad: Quad, stroke: F32, pallor: F32, opacity: F32 = 1 }

pub fn draw(edit pass: RenderPass, school: School, fields: Fields, stage: Stage) {
  living = school.living().map(one => pose(one, stage))
  pass.draw_quads(
    gpu.Buffer.of(living + school.dead.map(one => belly_up(one, stage))),
    :alpha,
    fish => fish.quad,
    (pixel, fish) => {
      color = fish.color_at(pixel.uv, stage)
      underwater = color.rgb().mix(srgb(0x2a78a8), 0.14) * 0.85
      underwater.with_alpha(color.a * fish.opacity * fields.wetness(pixel.position_2d(), stage))
    },
  )
}

// A fish looks shorter as it turns, and one that's short of breath hangs with its nose up.
fn pose(trout: Trout, stage: Stage) -> Fish {
  pitch =
    (trout.velocity.y / (trout.velocity.x.abs() + 0.03)).clamp(-0.6, 0.6) - trout.distress * 0.35
  (facing, half) = (F32(trout.facing), F32(trout.size) * 3.3)
  forward = direction(F32(pitch) * facing)
  quad = Quad {
    center: stage.from_cells(trout.at.to_f32()),
    across: forward * (half * facing),
    down: forward.perpendicular() * (half * 0.45),
  }

  pallor = if trout.health is :alive(strain) { F32(strain) / F32(fatal_strain) } else { 1 }
  Fish { quad, stroke: F32(trout.stroke), pallor }
}

// A dead fish levels out and rolls over in its first second, and then begins to fade.
fn belly_up(carcass: Carcass, stage: Stage) -> Fish {
  (fish, age) = (pose(carcass.trout, stage), F32(carcass.age) / F32(fading_steps))
  level = pose(Trout { ..carcass.trout, velocity: Point.zero(), distress: 0.0 }, stage).quad
  rolled = smoothstep(0, 0.2, age)
  quad = Quad {
    ..level,
    across: fish.quad.across.mix(level.across, rolled),
    down: fish.quad.down.mix(-level.down, rolled),
  }

  Fish { ..fish, quad, opacity: smoothstep(1, 0.3, age) }
}

// x runs from 0.0 at the tail to 1.0 at the nose, and y is measured down from the spine.
fn Fish.color_at(self, uv: Vec2, stage: Stage) -> Rgba {
  x = uv.x
  y = (uv.y - 0.5) * 0.45 + sin(@stroke + x * 5) * (1 - x).powi(2) * 0.035
  girth = 0.022 + 0.088 * sin(shading.saturate((x - 0.14) / 0.84).pow(1.25) * 3.14).abs().pow(0.75)
  body = max(y.abs() - girth * smoothstep(0.99, 0.95, x), max(0.12 - x, x - 0.98))
  tail = max(y.abs() - (0.21 - x) * 0.58, 0.06 - y.abs() * 0.4 - x)
  dorsal = max(-y - 0.06 - (0.66 - x) * 0.62, max(0.5 - y * 0.2 - 0.04 - x, y))
  belly_fin = max(y - 0.05 - (0.42 - x) * 0.8, max(0.3 - x, -y))
  fins = min(tail, min(dorsal, belly_fin))

  color = if body < 0.01 { flank(x, y / girth) } else { srgb(0x8a9460) }
  eye = smoothstep(0.02, 0.012, vec2(x - 0.895, y + 0.012).length())
  faded = color.mix(srgb(0xb9c0bd), @pallor * 0.6).mix(srgb(0x10140f), eye)
  faded.with_alpha(stage.coverage(min(body, fins) * 6))
}

// A rainbow trout has a spotted olive back, a pink stripe and a white belly.
fn flank(x: F32, down: F32) -> Rgb {
  spots = smoothstep(0.66, 0.78, noise(vec2(x * 42, down * 5))) * smoothstep(0.4, -0.1, down)
  srgb(0x55683a)
    .mix(srgb(0xc5c890), smoothstep(-0.9, -0.2, down))
    .mix(srgb(0xf4f1e4), smoothstep(0.1, 0.7, down))
    .mix(srgb(0xf0707c), smoothstep(0.42, 0.05, down.abs()) * 0.85)
    .mix(srgb(0x232a1a), spots * smoothstep(0.85, 0.78, x) * 0.8)
}
