// The light and the look of the season, which everything in the picture shares.
import shading { Rgb, Vec2, rgb, smoothstep, srgb }
import ../sim/world { World, step_seconds }
import ./stage { Stage }

// The snow and the leaves, which follow the weather slowly, so that nothing jumps when the sun is
// dragged. `snow`, `leaves` and `autumn` run from 0.0 to 1.0, and `drift` is how far the wind has
// carried the air.
pub data Scenery {
  time: F64 = 0.0,
  drift: F64 = 0.0,
  snow: F64 = 0.0,
  leaves: F64 = 1.0,
  autumn: F64 = 0.0,
}

pub fn Scenery.step(edit self, world: World) {
  seconds = step_seconds
  @time += seconds
  @drift += world.wind.average() * seconds
  @snow = (@snow + (0.5 - world.sun.air()).clamp(-3.0, 3.0) * 0.07 * seconds).clamp(0.0, 1.0)

  warmth = world.sun.warmth
  @leaves += (((warmth - 0.3) / 0.3).clamp(0.0, 1.0) - @leaves) * seconds
  turning = if world.sun.is_warming() { 0.0 } else { ((0.92 - warmth) / 0.25).clamp(0.0, 1.0) }
  @autumn += (turning - @autumn) * seconds * 0.6
}

// `sun` is the color of sunshine, and `overhead` and `haze` are the sky's at its top and bottom.
pub data Light {
  time: F32,
  drift: F32,
  wind: F32,
  snow: F32,
  leaves: F32,
  autumn: F32,
  sun_height: F32,
  sun_at: Vec2,
  sun: Rgb,
  overhead: Rgb,
  haze: Rgb,
}

pub fn Light.new(world: World, scenery: Scenery, stage: Stage) -> Light {
  height = F32(world.sun.height())
  (middle, high) = (smoothstep(0, 0.45, height), smoothstep(0.4, 0.95, height))
  between = srgb(0xd6ecd8).mix(srgb(0xffd9a0), F32(scenery.autumn))
  Light {
    time: F32(scenery.time),
    drift: F32(scenery.drift),
    wind: F32(world.wind.average()),
    snow: F32(scenery.snow),
    leaves: F32(scenery.leaves),
    autumn: F32(scenery.autumn),
    sun_height: height,
    sun_at: stage.sun_place(height),
    sun: rgb(0.8, 0.72, 0.8).mix(rgb(1, 0.9, 0.74), middle).mix(rgb(1.05, 1.02, 0.92), high),
    overhead: srgb(0x2f3f7c).mix(srgb(0x3d6fa8), middle).mix(srgb(0x2b7fd0), high),
    haze: srgb(0xf5bfa8).mix(between, middle).mix(srgb(0xcdeaf2), high),
  }
}

pub fn Light.on_snow(self) -> Rgb { srgb(0xf2f6ff).mix(@haze, 0.16) }

pub fn Light.on_grass(self) -> Rgb {
  srgb(0x9a8d5a).mix(srgb(0x6fa844).mix(srgb(0xbd9c45), @autumn), @leaves) * @sun
}
