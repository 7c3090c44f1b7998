// All that lies beyond the far shore: the sky, the sun, clouds and hills.
import shading { Rgb, Vec2, exp, noise, saturate, smoothstep, srgb, vec2, white }
import ./light { Light }
import ./stage { Stage }

pub const sun_radius: F32 = 2.9

pub fn color_at(at: Vec2, light: Light, stage: Stage) -> Rgb {
  height = 1 - at.y / stage.horizon
  from_sun = (at - light.sun_at).length()
  glow = srgb(0xffd9a8).mix(srgb(0xfff6d8), light.sun_height)
  var color = light.overhead.mix(light.haze, saturate(1.15 - height).powi(3))
  color += glow * (exp(-from_sun * 0.075) * 0.22 + exp(-from_sun * 0.35) * 0.7)
  color = with_clouds(color, at, height, light)
  color = color.mix(glow * 1.6, stage.coverage(from_sun - sun_radius))
  with_hills(with_mountains(color, at, light, stage), at, light, stage)
}

fn billows(at: Vec2) -> F32 {
  // Each finer layer is turned as well, which hides the noise's grid.
  (fine, finer) = (at.rotate(vec2(2.1, 1.3)), at.rotate(vec2(3.4, -5.2)))
  noise(at) * 0.6 + noise(fine) * 0.26 + noise(finer) * 0.1 + noise(finer * 2.7) * 0.04
}

// Summer has fewer clouds. Each is lit from above, so it's bright where it thins out upward.
fn with_clouds(sky: Rgb, at: Vec2, height: F32, light: Light) -> Rgb {
  place = vec2((at.x - light.drift * 7 - light.time * 0.25) * 0.042, at.y * 0.14 + 11)
  threshold = 0.57 + light.sun_height * 0.03 + smoothstep(0.55, 0.25, height) * 0.2
  thickness = billows(place) - threshold
  lit = saturate(0.6 + (thickness + threshold - billows(place - vec2(0, 0.14))) * 4)
  cloud = light.overhead.mix(light.haze, 0.62).mix(white.mix(light.haze, 0.3) * 1.05, lit)
  sky.mix(cloud, smoothstep(0, 0.07, thickness) * 0.9)
}

// Folding noise about its middle turns its slopes into sharp crests.
fn crests(x: F32) -> F32 {
  fold(x * 0.021 + 4.2) * 0.62
    + fold(x * 0.063) * 0.25
    + fold(x * 0.19) * 0.09
    + fold(x * 0.6) * 0.03
}

fn fold(x: F32) -> F32 { 1 - (noise(vec2(x, 1.5)) * 2 - 1).abs() }

fn with_mountains(sky: Rgb, at: Vec2, light: Light, stage: Stage) -> Rgb {
  // The range dips on the right, where the winter sun sits.
  rise = 16 - smoothstep(0.5, 0.8, at.x / stage.size.x) * 7
  (peak, height) = (3 + crests(at.x).powi(2) * rise, stage.horizon - at.y)
  gully =
    at.x + fold(at.y * 0.45 + at.x * 0.1) * min(peak - height, 3) * 0.7 - (peak - height) * 0.25
  sunward = smoothstep(-0.008, 0.008, crests(gully - 1.6) - crests(gully + 1.6))
  snowline = 14 - light.snow * 12 + noise(at * vec2(0.8, 0.35)) * 3
  rock = srgb(0x54688f).mix(light.on_snow(), smoothstep(snowline, snowline + 0.4, height))
  lit = (rock * srgb(0xb4c0e2)).mix(rock * light.sun, sunward)
  sky.mix(
    lit.mix(light.haze, 0.14 + smoothstep(14, 2, height) * 0.4),
    stage.coverage(height - peak),
  )
}

fn with_hills(behind: Rgb, at: Vec2, light: Light, stage: Stage) -> Rgb {
  height = stage.horizon - at.y
  var color = behind
  for k in 0..2 {
    nearness = F32(k)
    treetops = noise(vec2(at.x * (2.6 - nearness * 0.8), 0.5)) * (0.35 + nearness * 0.3)
    top = 3.6 - nearness * 2.2 + noise(vec2(at.x * 0.028, nearness * 9 + 2)) * 5.5 + treetops
    patches = smoothstep(0.4, 0.7, noise(at * vec2(0.13, 0.5)) * 0.88 + noise(at * 1.9) * 0.12)
    clearing = light.on_grass().mix(srgb(0x8fa3d0), light.snow)
    woods = (srgb(0x27594f) * light.sun).mix(clearing, patches * 0.22 + light.snow * 0.3)
    mist = light.haze.mix(light.overhead, 0.45)
    color = color.mix(woods.mix(mist, 0.42 - nearness * 0.26), stage.coverage(height - top))
  }

  color
}
