// The water in the cutaway.
import shading { Rgb, Vec2, exp, fract, noise, saturate, smoothstep, srgb, vec2 }
import ./fields { Ends, Fields, Patch, Water }
import ./fish
import ./lens { Lens }
import ./light { Light }
import ./stage { Stage }

pub fn color_at(
  at: Vec2,
  ends: Ends,
  lens: Lens,
  fields: Fields,
  light: Light,
  stage: Stage,
) -> Rgb {
  patch = fields.patch_at(stage.to_cells(at) + shimmer(at, light))
  var color = lens.color_of(patch.water)
  if lens == :natural {
    color = in_daylight(color, at, patch.water, ends, light, stage)
  }

  color += srgb(0xbfeaff) * (isotherms(patch, stage) * 0.075)
  fish.with_band(color, at, patch, stage)
}

fn in_daylight(color: Rgb, at: Vec2, water: Water, ends: Ends, light: Light, stage: Stage) -> Rgb {
  daylight = exp(-stage.to_cells(at).y * 0.075) * (1 - smoothstep(0, 0.6, ends.ice) * 0.6)
  clear = color * (0.62 + daylight * (0.25 + light.sun_height * 0.3))
  green = srgb(0x79b833) * (0.4 + daylight * 0.6)
  beams = light.sun * srgb(0xbff0e0) * (sunbeams(at, light, stage) * daylight * daylight)
  clear.mix(green, water.greenness()) + beams
}

fn shimmer(at: Vec2, light: Light) -> Vec2 {
  vec2(0, noise(vec2(at.x * 0.12 - light.time * 0.25, at.y * 0.08 + light.time * 0.2)) * 0.5 - 0.25)
}

// Beams fan out from a point high above the sun, since water bends them downward.
fn sunbeams(at: Vec2, light: Light, stage: Stage) -> F32 {
  slant = (at.x - light.sun_at.x) / (at.y + stage.size.y * (0.3 + light.sun_height))
  wide = noise(vec2(slant * 17, light.time * 0.22))
  narrow = noise(vec2(slant * 53, light.time * 0.45 + 7))
  wide * wide * narrow * (0.12 + light.sun_height * 0.3)
}

// A hairline every two degrees. They crowd together in the thermocline.
fn isotherms(patch: Patch, stage: Stage) -> F32 {
  steepness = (vec2(patch.across.celsius, patch.down.celsius) / stage.cell).length()
  degrees_away = (fract(patch.water.celsius / 2) - 0.5).abs() * 2
  stage.coverage(degrees_away / max(steepness, 0.001) - 0.04) * smoothstep(0.02, 0.15, steepness)
}

// The cut edge of the ice, or else the bright line where water meets air. `below` is how far under
// the waves this place is.
pub fn with_rim(water: Rgb, at: Vec2, below: F32, ends: Ends, stage: Stage) -> Rgb {
  thickness = ends.ice_thickness() * (0.95 + noise(vec2(at.x * 0.3, 0)) * 0.2)
  grain = noise(vec2(at.x * 1.9 + below * 0.8, below * 0.3))
  ice = srgb(0xf0f8ff).mix(srgb(0xb2dcf2), saturate(below / max(thickness, 0.1) * (0.5 + grain)))
  rimmed = water.mix(srgb(0xdcfbff), stage.coverage(below - 0.22) * 0.7)
  rimmed.mix(ice, stage.coverage(below - thickness) * ends.iciness)
}
