// Everything that's seen, drawn from far to near.
import browser
import graphics { Frame, Texture }
import shading { Camera2d, Vec2, black, transparent, vec2 }
import ../page/hand { Hand }
import ../rules/lake { Lake }
import ../sim/motes { Motes }
import ../sim/trout { School, can_be_stocked }
import ../sim/world { World }
import ./angler { Angler }
import ./bubbles { Bubbles }
import ./fields { Fields }
import ./fish
import ./flurries
import ./frame_time { FrameTime }
import ./glaze { Glaze }
import ./guides
import ./landscape { Landscape }
import ./lens { Lens }
import ./light { Light, Scenery }
import ./murk { Murk }
import ./silt { Silt }
import ./sky
import ./specks
import ./stage { Stage }
import ./trees
import ./weeds

const far_trees = trees.far_shore()
const near_trees = trees.meadow()
const airborne = flurries.scatter()

pub type Scene {
  // These go by the lake's time, in `step`.
  scenery: Scenery = Scenery {},
  motes: Motes,
  pub readonly school: School,
  angler: Angler = Angler {},

  // These go by the clock, in `follow_clock`, so that they move during a pause too.
  glaze: Glaze = Glaze(),
  murk: Murk = Murk(),
  silt: Silt = Silt(),
  bubbles: Bubbles = Bubbles(),
}

pub fn Scene.new(world: World) -> Scene { Scene { motes: Motes(world), school: School(world) } }

// Keeps up with one step of the world.
pub fn Scene.step(edit self, world: World) {
  claim @angler.is_afloat(world)

  @scenery.step(world)
  @motes.step(world)
  @school.step(world)
  @angler.step(world)

  // This moves nothing, but only notes ice that may be gone by the next frame.
  @glaze.notice(world.lake)
}

// Keeps up with carving while time stands still.
pub fn Scene.follow_bed(edit self, world: World) {
  claim @angler.is_afloat(world)

  @school.follow_bed(world)
  @angler.follow_bed(world)
}

pub fn Scene.follow_clock(edit self, lake: Lake, time: FrameTime) {
  // A slow frame mustn't skip what a chore has to show.
  @murk.settle(time.limited)
  @silt.settle(time.limited)
  @bubbles.rise(time.limited)

  // The ice that's drawn has to be true within a second, however few frames that has.
  @glaze.catch_up(lake, time.whole)
}

pub fn Scene.show_runoff(edit self) { @murk.wash_in() }

// This needs the lake as it is before the mud is lifted.
pub fn Scene.show_dredging(edit self, lake: Lake) { @silt.lift_out(lake) }

pub fn Scene.show_aerating(edit self, lake: Lake) { @bubbles.blow(lake) }

pub fn Scene.stock(edit self, world: World) {
  proved require can_be_stocked(world.lake)

  @school.stock(world)
}

pub fn Scene.draw(self, canvas: HTMLCanvasElement, world: World, hand: Hand, lens: Lens) {
  var frame = Frame.new(canvas)
  stage = Stage(frame.width, frame.height)
  light = Light(world, @scenery, stage)
  fields = Fields.new(edit frame, world, @glaze)
  backdrop = draw_backdrop(edit frame, fields, light, stage)
  land = Landscape { lens, fields, backdrop, light, stage }
  frame.render_to_screen(black, (edit pass) => {
    pass.camera = stage.camera()
    pass.fill(pixel => land.color_at(pixel.position_2d()))
    specks.draw(edit pass, @motes, lens, fields, light, stage)
    weeds.draw(edit pass, world, fields, light, stage)
    @murk.draw(edit pass, fields, light, stage)
    fish.draw(edit pass, @school, fields, stage)
    @bubbles.draw(edit pass, fields, stage)
    @silt.draw(edit pass, stage)
    trees.draw(edit pass, near_trees, fields, light, stage)
    @angler.draw(edit pass, world, fields, light, stage)
    flurries.draw(edit pass, airborne, fields, light, stage)
    tool = hand.tool(world, stage)
    guides.draw(edit pass, tool == :sun, if tool == :spade { hand.at } else { none }, stage)
  })
}

// What's beyond the far shore has a picture of its own, so that the lake can mirror it.
fn draw_backdrop(edit frame: Frame, fields: Fields, light: Light, stage: Stage) -> Texture {
  rows = (stage.horizon / stage.pixel).ceil().to_int_clamped(1, 16384)
  frame.render_to_texture(frame.width, rows, transparent, (edit pass) => {
    pass.camera = Camera2d { top_left: Vec2.zero(), size: vec2(stage.size.x, stage.horizon) }
    pass.fill(pixel => sky.color_at(pixel.position_2d(), light, stage))
    trees.draw(edit pass, far_trees, fields, light, stage)
  })
}
