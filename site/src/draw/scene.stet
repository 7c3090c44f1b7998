// Everything that's seen, drawn from far to near.
import browser
import graphics { Frame }
import shading { Rgb, Vec2, black }
import ../sim/world { World }
import ./fields { Fields }
import ./ground
import ./light { Light, Season }
import ./stage { Stage }
import ./water

pub type Scene { season: Season = Season {} }

pub fn Scene.new() -> Scene { Scene {} }

pub fn Scene.step(edit self, world: World, seconds: F64) { @season.step(world, seconds) }

pub fn Scene.draw(self, canvas: HTMLCanvasElement, world: World) {
  var frame = Frame.new(canvas)
  stage = Stage(frame.width, frame.height)
  light = Light(world, @season, stage)
  fields = Fields.new(edit frame, world)
  frame.render_to_screen(black, (edit pass) => {
    pass.camera = stage.camera()
    pass.fill(pixel => {
      at = pixel.position_2d()
      if at.y < stage.waterline {
        light.overhead.mix(light.haze, at.y / stage.waterline)
      } else {
        cutaway(at, fields, light, stage)
      }
    })
  })
}

fn cutaway(at: Vec2, fields: Fields, light: Light, stage: Stage) -> Rgb {
  cells = stage.to_cells(at)
  ends = fields.ends_at(cells.x)
  slope = (fields.ends_at(cells.x + 0.5).depth - ends.depth) * 2 * stage.cell.y / stage.cell.x
  wetness = stage.coverage((cells.y - ends.depth) * stage.cell.y / (1 + slope * slope).sqrt())

  var color = black
  if wetness > 0 {
    color += water.color_at(at, ends, fields, light, stage) * wetness
  }

  if wetness < 1 {
    color += ground.color_at(at, ends, light, stage) * (1 - wetness)
  }

  color
}
