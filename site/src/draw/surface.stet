// The top of the lake and the meadow around it, from the far shore to the waterline.
import graphics { Texture }
import shading { Rgb, Vec2, exp, noise, saturate, sin, smoothstep, srgb, vec2 }
import ./fields { Ends, Fields }
import ./light { Light }
import ./stage { Stage }

// How far inland a place is. It's negative on the water, which reaches farther back where it's
// deeper. `distance` runs from 0.0 at the waterline to 1.0 at the far shore.
pub fn inland(x: F32, distance: F32, ends: Ends) -> F32 {
  coves = 0.98 + noise(vec2(x * 0.11, distance * 3)) * 0.16
  distance + smoothstep(0.5, 0, ends.depth) * 0.15 - ends.depth / (ends.depth + 3.5) * coves
}

// How frozen the surface looks. The ice's edges are ragged, but keep to their own columns.
fn ragged_iciness(at: Vec2, fields: Fields, stage: Stage) -> F32 {
  fields.iciness_at(at.x / stage.cell.x + (noise(at * vec2(0.6, 1.3)) - 0.5) * 0.6)
}

// How far the waves lift the waterline.
pub fn swell(x: F32, ends: Ends, light: Light) -> F32 {
  carried = x - light.drift * 14
  waves = sin(carried * 0.62 + light.time * 0.4) + sin(carried * 1.37 - light.time * 1.9) * 0.45
  freedom = smoothstep(0, 4, ends.depth) * (1 - ends.iciness)
  waves * (0.04 + ends.wind * ends.wind * 0.32) * freedom
}

pub fn color_at(at: Vec2, fields: Fields, backdrop: Texture, light: Light, stage: Stage) -> Rgb {
  ends = fields.ends_at(at.x / stage.cell.x)
  distance = saturate((stage.waterline - at.y) / (stage.waterline - stage.horizon))
  shore = inland(at.x, distance, ends)
  open = open_water(at, distance, ends, fields, backdrop, light, stage)
  lake = open.mix(ice(at, ends, light), ragged_iciness(at, fields, stage))
  lake.mix(meadow(at, distance, shore, light), smoothstep(-0.012, 0.004, shore))
}

fn open_water(
  at: Vec2,
  distance: F32,
  ends: Ends,
  fields: Fields,
  backdrop: Texture,
  light: Light,
  stage: Stage,
) -> Rgb {
  // Ripples look smaller and closer together toward the far shore.
  spread = vec2((at.x - light.drift * 9) * 0.42, 13 / (1.45 - distance))
  ripple = noise(spread + vec2(0, light.time * 0.7)) + noise(spread * 2.1 - vec2(light.time, 0)) - 1
  chop = 0.25 + ends.wind.abs() * 1.3
  mirrored = vec2(at.x + ripple * chop, stage.horizon * (0.3 + distance * 0.74) + ripple * chop * 2)
  sky = backdrop.sample(mirrored / vec2(stage.size.x, stage.horizon)).rgb()
  var color = (srgb(0x17688c) * light.sun).mix(sky.min(shading.white), 0.45 + distance * 0.35)

  algae = fields.water_at(vec2(at.x / stage.cell.x, 0.5)).algae
  scum = noise(spread * vec2(0.2, 0.5)) * 0.7 + noise(spread * 1.3) * 0.3
  color = color.mix(srgb(0x86b83c) * light.sun, smoothstep(0.35, 0.9, scum * algae * 1.2) * 0.75)

  glitter = exp(-((at.x - light.sun_at.x) / (9 - distance * 5)).powi(2))
  whitecaps = smoothstep(0.45, 1.3, ends.wind.abs())
  color + light.sun * (
    smoothstep(0.2, 0.6, ripple) * glitter * 0.8 + smoothstep(0.42, 0.6, ripple) * whitecaps * 0.7
  )
}

// New ice is frosted and cracked, so that it can't pass for calm water. Snow drifts over it as it
// thickens.
fn ice(at: Vec2, ends: Ends, light: Light) -> Rgb {
  drifts = noise(at * vec2(0.07, 0.9)) * 0.7 + noise(at * vec2(0.3, 2.6)) * 0.3
  snow = smoothstep(0, 0.5, min(ends.ice, 1) * (0.25 + light.snow * 0.3) - drifts + 0.2)
  crack = smoothstep(0.035, 0, (noise(at * vec2(0.11, 0.55) + vec2(9, 4)) - 0.5).abs())
  bare =
    srgb(0xb4d6ec).mix(srgb(0xe2eef8), noise(at * vec2(0.22, 1.5))).mix(shading.white, crack * 0.7)
  bare.mix(light.on_snow() * 0.92, snow)
}

fn meadow(at: Vec2, distance: F32, shore: F32, light: Light) -> Rgb {
  tufts = noise(at * vec2(0.2, 1.1)) * 0.65 + noise(at * vec2(1.4, 3.4)) * 0.35
  grass = light.on_grass() * (0.72 + tufts * 0.5 - distance * 0.25)
  beach = (srgb(0xcdb88a) * light.sun).mix(grass, smoothstep(0.03, 0.09, shore + tufts * 0.04))
  snow = light.on_snow() * (0.84 + tufts * 0.16)
  beach.mix(snow, smoothstep(0, 0.12, light.snow * 1.1 - tufts - 0.05))
}
