// The earth in the cutaway, and the mud that lines the basin.
import shading { Rgb, Vec2, floor, fract, noise, random, smoothstep, srgb, vec2 }
import ./fields { Ends }
import ./light { Light }
import ./stage { Stage }

pub fn color_at(at: Vec2, ends: Ends, light: Light, stage: Stage) -> Rgb {
  depth = stage.to_cells(at).y
  under_bed = (depth - ends.depth) * stage.cell.y
  wetness = smoothstep(0, 1.2, ends.depth)
  rough = noise(at * 0.8)

  var color = with_pebbles(strata(at, depth, stage), at, stage)
  lining = srgb(0xcdb083).mix(srgb(0x7a6758), smoothstep(2, 22, ends.depth))
  mud = max(ends.mud, 0).sqrt() * 1.3 * stage.cell.y * wetness
  color = color.mix(
    lining * (0.8 + rough * 0.3),
    stage.coverage(under_bed - mud - 0.7 - rough * 0.4) * wetness,
  )
  silt = srgb(0x5c5a2e).mix(srgb(0x1f1c17), smoothstep(0, 20, ends.depth + under_bed * 5))
  color =
    color.mix(silt * (0.75 + noise(at * 2.6) * 0.5), stage.coverage(under_bed - mud) * wetness)

  turf = light.on_grass().mix(light.on_snow(), smoothstep(0.2, 0.7, light.snow)) * 0.62
  roots = 0.6 + noise(vec2(at.x * 1.7, 0)) * 0.9
  color = color.mix(turf, stage.coverage(under_bed - roots) * (1 - wetness))
  color * light.sun.mix(srgb(0xb4c4f0), light.snow * 0.7) * 0.9
    * (1 - smoothstep(5, 46, depth) * 0.62)
}

// Beds of soil, clay and stone, which sag a little under the middle of the valley.
fn strata(at: Vec2, depth: F32, stage: Stage) -> Rgb {
  from_middle = at.x / stage.size.x - 0.5
  wobble = noise(vec2(at.x * 0.035, depth * 0.09)) * 4.5 + noise(at * 0.25) * 0.5
  level = depth + from_middle * from_middle * 14 + wobble - 4
  edge = stage.pixel
  color = srgb(0x6b4a32)
    .mix(srgb(0x9a6b43), smoothstep(5, 5 + edge, level))
    .mix(srgb(0xb48552), smoothstep(11, 11 + edge, level))
    .mix(srgb(0x8c5a3e), smoothstep(15, 15 + edge, level))
    .mix(srgb(0x745648), smoothstep(23, 23 + edge, level))
    .mix(srgb(0x59505a), smoothstep(30, 30 + edge, level))
    .mix(srgb(0x45414f), smoothstep(37, 37 + edge, level))
  color * (0.88 + noise(vec2(at.x * 0.05, level * 1.6)) * 0.16 + noise(at * 3.1) * 0.08)
}

// The ground is cut into tiles, and some of them hold a stone.
fn with_pebbles(soil: Rgb, at: Vec2, stage: Stage) -> Rgb {
  tile: F32 = 4.5
  seed =
    floor(at.x / tile).to_int_clamped(0, 999) + floor(at.y / tile).to_int_clamped(0, 999) * 1000
  radius = random(seed).powi(5) * 1.1
  center = vec2(random(seed + 1_000_000), random(seed + 2_000_000)) * 0.4 + vec2(0.3, 0.3)
  offset = ((at / tile).map(fract) - center) * vec2(tile * 0.8, tile * 1.2)
  stone = soil.mix(srgb(0xa79c92), 0.3 * smoothstep(stage.size.y * 0.9, stage.waterline, at.y))
    * (1 - offset.y / max(radius, 0.1) * 0.3)
  soil.mix(stone, stage.coverage(offset.length() - radius) * smoothstep(0.1, 0.25, radius))
}
