// The lake's state as small textures, which shaders can read smoothly between the cells.
import gpu
import graphics { Frame, Texture }
import shading { Rgba, Vec2, fract, rgba, smoothstep, transparent, vec2 }
import ../rules/cell { Cell }
import ../rules/column { Column }
import ../rules/surface { thick_ice }
import ../sim/basin { max_depth, width }
import ../sim/world { World }
import ./glaze { Glaze }
import ./stage { Stage }

// The nutrients in a cell that count as a full bloom or as rich water, and in a cell's depth of
// mud.
const full_bloom = 6000.0
const rich_water = 20_000.0
const mud_per_cell = 450_000.0

// `algae` and `nutrients` are about 1.0 where there's plenty.
pub data Water { celsius: F32, oxygen: F32, algae: F32, nutrients: F32 }
pub Water is vector

pub fn Water.of(cell: Cell) -> Water {
  Water {
    celsius: F32(cell.celsius()),
    oxygen: F32(cell.oxygen_per_liter()),
    algae: F32(F64(cell.algae) / full_bloom),
    nutrients: F32(F64(cell.dissolved) / rich_water),
  }
}

// How much a bloom tints the water, from 0.0 to 1.0.
pub fn Water.greenness(self) -> F32 { (1 - (-@algae * @algae * 0.7).exp()) * 0.8 }

// What one column has at its two ends. `depth` and `mud` are in cells, and thick `ice` is 1.0.
// Only `iciness` says whether the column looks frozen, from 0.0 for open water to 1.0.
pub data Ends { depth: F32, mud: F32, ice: F32, iciness: F32, wind: F32 }

// In the picture's units. The thinnest ice is drawn thick enough to see.
pub fn Ends.ice_thickness(self) -> F32 {
  max((max(@ice, 0).sqrt() * 0.7).tanh() * 2.6, 1.3) * @iciness
}

pub type Fields { water: Texture, ends: Texture, iciness: Texture }

pub fn Fields.new(edit frame: Frame, world: World, glaze: Glaze) -> Fields {
  (columns, winds) = (world.lake.columns, world.wind.speeds())
  water = List.filled_by(width * max_depth, k => {
    here = Water.of(nearest_cell(columns, k % width, k / width))
    rgba(here.celsius, here.oxygen, here.algae, here.nutrients)
  })

  ends = List.filled_by(
    width,
    x => rgba(
      F32(world.basin.depths[x]),
      F32(F64(columns[x].mud) / mud_per_cell),
      F32(F64(columns[x].ice) / F64(thick_ice)),
      F32(winds[x]),
    ),
  )

  iciness = List.filled_by(width, x => rgba(F32(glaze.iciness(x)), 0, 0, 0))
  Fields {
    water: texture(edit frame, water, max_depth),
    ends: texture(edit frame, ends, 1),
    iciness: texture(edit frame, iciness, 1),
  }
}

// A place in the ground takes after the water beside or above it, so that the shore has no fringe.
fn nearest_cell(columns: [Column], x: Int, y: Int) -> read Cell {
  var deepest = x
  for offset in [0, -1, 1, -2, 2] {
    near = (x + offset).clamp(0, width - 1)
    if y < columns[near].depth() { return columns[near].cells[y] }
    if columns[near].depth() > columns[deepest].depth() { deepest = near }
  }

  columns[deepest].cells.last() else no_water
}

const no_water = Cell {}

fn texture(edit frame: Frame, pixels: [Rgba], rows: graphics.Extent) -> Texture {
  buffer = gpu.Buffer.of(pixels)
  frame.render_to_texture(
    width,
    rows,
    transparent,
    (edit pass) => pass.fill_with_alpha(
      :replace,
      pixel => buffer.items().get(pixel.row() *% width +% pixel.column()) else transparent,
    ),
  )
}

// Places here are in cells.
pub fn Fields.water_at(self, at: Vec2) -> Water {
  texel = @water.sample(at / vec2(F32(width), F32(max_depth)))
  Water { celsius: texel.r, oxygen: texel.g, algae: texel.b, nutrients: texel.a }
}

// The water at a place, and how it changes over one cell to the right and one cell down.
pub data Patch { water: Water, across: Water, down: Water }

// Averaging four readings rounds off the corners that the cells would show.
pub fn Fields.patch_at(self, at: Vec2) -> Patch {
  (a, b) = (@water_at(at + vec2(-0.4, -0.4)), @water_at(at + vec2(0.4, -0.4)))
  (c, d) = (@water_at(at + vec2(-0.4, 0.4)), @water_at(at + vec2(0.4, 0.4)))
  Patch { water: (a + b + c + d) / 4, across: (b + d - a - c) / 1.6, down: (c + d - a - b) / 1.6 }
}

pub fn Fields.ends_at(self, x: F32) -> Ends {
  left = @ends.sample(vec2((x - 0.5) / F32(width), 0.5))
  texel = (left + @ends.sample(vec2((x + 0.5) / F32(width), 0.5))) / 2
  Ends { depth: texel.r, mud: texel.g, ice: texel.b, iciness: @iciness_at(x), wind: texel.a }
}

// This blends only where two columns meet, so that a single one can look frozen or open.
pub fn Fields.iciness_at(self, x: F32) -> F32 {
  nearer_center = (x - 0.5).floor() + 0.5 + smoothstep(0.3, 0.7, fract(x - 0.5))
  @iciness.sample(vec2(nearer_center / F32(width), 0.5)).r
}

// This is 1.0 in the water, and 0.0 in the air, the ice and the ground. Its place is the picture's.
pub fn Fields.wetness(self, at: Vec2, stage: Stage) -> F32 {
  ends = @ends_at(at.x / stage.cell.x)
  below = at.y - stage.waterline
  stage.coverage(max(below - ends.depth * stage.cell.y, 0.3 + ends.ice_thickness() - below))
}
