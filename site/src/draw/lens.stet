// The ways to color the water: as it might look, or by one of the things that it holds.
import shading { Rgb, saturate, smoothstep, srgb }
import ./fields { Water }

// `low` and `high` describe the two ends of a lens's scale.
pub table Lens | label: Str  | low: Str | high: Str {
  natural      | "Lake"      | ""       | ""
  heat         | "Heat"      | "0 °C"   | "25 °C"
  oxygen       | "Oxygen"    | "none"   | "14 mg/L"
  nutrients    | "Nutrients" | "none"   | "rich"
}

pub fn Lens.color_of(self, water: Water) -> Rgb {
  match self {
    :natural => natural_color(water)
    :heat => @color_at(water.celsius / 25)
    :oxygen => @color_at(water.oxygen / 14)
    :nutrients => @color_at(water.nutrients)
  }
}

const heat_colors =
  [u32(0xe6f4ff), 0x2550b4, 0x2a9fb0, 0x8ccf7a, 0xf5d547, 0xf58b35, 0xd8352a].map(srgb)

const oxygen_colors =
  [u32(0x1c0a24), 0x61184f, 0x9c3a78, 0x4a56b0, 0x2b8fd0, 0x62d0e6, 0xe2fbff].map(srgb)

const nutrient_colors = [u32(0x0c2238), 0x1b4a5e, 0x2f7a66, 0x7da24a, 0xd6b53a, 0xfff0c0].map(srgb)

// The color that's this share of the way along the scale.
pub fn Lens.color_at(self, share: F32) -> Rgb {
  match self {
    :natural | :heat => ramp(heat_colors, share)
    :oxygen => ramp(oxygen_colors, share)
    :nutrients => ramp(nutrient_colors, share)
  }
}

fn ramp(colors: [Rgb], share: F32) -> Rgb {
  var color = shading.black
  for k, next in colors {
    color = color.mix(next, saturate(max(share, 0) * F32(colors.size - 1) - F32(k) + 1))
  }

  color
}

// The heaviest water is the darkest blue, and it pales toward both freezing and summer warmth.
// Water that has lost its oxygen is a bruised purple.
fn natural_color(water: Water) -> Rgb {
  by_heat = srgb(0x86c3e6)
    .mix(srgb(0x17478f), smoothstep(-0.5, 4, water.celsius))
    .mix(srgb(0x1672ab), smoothstep(4, 11, water.celsius))
    .mix(srgb(0x1896b4), smoothstep(10, 18, water.celsius))
    .mix(srgb(0x35b5b0), smoothstep(17, 25, water.celsius))
  by_heat.mix(srgb(0x35163f), smoothstep(7, 1, water.oxygen) * 0.95)
}
