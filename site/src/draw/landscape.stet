// Works out which part of the picture a pixel is in, and blends the parts where they meet.
import graphics { Texture }
import shading { Rgb, Vec2, smoothstep, vec2 }
import ./fields { Ends, Fields }
import ./ground
import ./lens { Lens }
import ./light { Light }
import ./stage { Stage }
import ./surface
import ./water

// `backdrop` is a picture of all that's beyond the far shore.
pub data Landscape { lens: Lens, fields: Fields, backdrop: Texture, light: Light, stage: Stage }

pub fn Landscape.color_at(self, at: Vec2) -> Rgb {
  if at.y < @stage.horizon {
    return @backdrop.sample(at / vec2(@stage.size.x, @stage.horizon)).rgb()
  }

  ends = @fields.ends_at(at.x / @stage.cell.x)
  under_waves = at.y - @stage.waterline + surface.swell(at.x, ends, @light)
  on_top = @stage.coverage(under_waves)
  var color = shading.black
  if on_top > 0 {
    color += surface.color_at(at, @fields, @backdrop, @light, @stage) * on_top
  }

  if on_top < 1 { color += @cutaway(at, under_waves, ends) * (1 - on_top) }
  color
}

fn Landscape.cutaway(self, at: Vec2, under_waves: F32, ends: Ends) -> Rgb {
  cells = @stage.to_cells(at)
  slope = (@fields.ends_at(cells.x + 0.5).depth - ends.depth) * 2 * @stage.cell.y / @stage.cell.x
  from_bed = (cells.y - ends.depth) * @stage.cell.y / (1 + slope * slope).sqrt()
  wetness = @stage.coverage(from_bed) * smoothstep(0.1, 0.3, ends.depth)

  var color = shading.black
  if wetness > 0 {
    lit = water.color_at(at, ends, @lens, @fields, @light, @stage)
    color += water.with_rim(lit, at, under_waves, ends, @stage) * wetness
  }

  if wetness < 1 {
    color += ground.color_at(at, ends, @light, @stage) * (1 - wetness)
  }

  color
}
