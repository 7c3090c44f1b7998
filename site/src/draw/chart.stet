// A chart of the deepest water through the past year, with the surface at the top and the present
// on the right. Layers show as stripes, and an overturn as one color from top to bottom.
import browser
import gpu
import graphics { Frame, Grid }
import shading { Rgb, Vec2, smoothstep, srgb, vec2 }
import ../sim/sun { Season, steps_per_year }
import ../sim/world { World }
import ./fields { Water }
import ./lens { Lens }

const rows = 20
const soundings_per_year = 180

// `wetness` is 0.0 where there's no record, and `ice` is 1.0 in a frozen column.
data Record { water: Water, wetness: F32, ice: F32 }
Record is vector

const blank = Record {
  water: Water { celsius: 0, oxygen: 0, algae: 0, nutrients: 0 },
  wetness: 0,
  ice: 0,
}

// `records` has each sounding's rows together, and the oldest first. `seasons` has one for each.
pub type Chart { records: List<Record>, seasons: List<Season?>, steps_to_next: Int = 0 }

pub fn Chart.new() -> Chart {
  Chart {
    records: List.filled(rows * soundings_per_year, blank),
    seasons: List.filled(soundings_per_year, none),
  }
}

pub fn Chart.step(edit self, world: World) {
  @steps_to_next -= 1
  if @steps_to_next > 0 { return }
  @steps_to_next = steps_per_year / soundings_per_year

  column = world.lake.columns[world.deepest_column()]
  ice: F32 = if column.is_frozen() { 1 } else { 0 }
  @seasons.remove(0)
  @seasons.push(world.sun.season())
  @records.remove_range(0, rows)
  for row in 0..rows {
    cell = column.cells.get(row * (column.depth() - 1) / (rows - 1))
    @records.push(cell.map(found => Record { water: Water.of(found), wetness: 1, ice }) else blank)
  }
}

// A stretch of the chart that's all in one season, or that has no record yet.
pub data Spell { season: Season?, soundings: Int }

// From left to right.
pub fn Chart.spells(self) -> List<Spell> {
  var spells = List<Spell>()
  for season in @seasons {
    if spells.is_empty() or spells[spells.size - 1].season != season {
      spells.push(Spell { season, soundings: 0 })
    }

    spells[spells.size - 1].soundings += 1
  }

  spells
}

pub fn Chart.draw(self, canvas: HTMLCanvasElement, lens: Lens) {
  var grid = Grid.filled(rows, soundings_per_year, blank)
  grid.cells = gpu.Buffer.of(@records)
  Frame.new(canvas).render_to_screen(shading.black, (edit pass) => pass.fill(pixel => {
    record = grid.sample(vec2(pixel.uv.y, pixel.uv.x), (a, b, t) => a + (b - a) * t)
    color_at(pixel.uv, record, lens)
  }))
}

fn color_at(uv: Vec2, record: Record, lens: Lens) -> Rgb {
  water = record.water / max(record.wetness, 0.01)
  var color = lens.color_of(water)
  if lens == :natural { color = color.mix(srgb(0x79b833), water.greenness()) }
  color = color.mix(shading.white, record.ice * smoothstep(0.1, 0.07, uv.y))
  srgb(0x24232e).mix(color, record.wetness)
}
