// The world with all that follows it, and the changes that the page makes to them.
import ../draw/chart { Chart }
import ../draw/frame_time { FrameTime }
import ../draw/scene { Scene }
import ../draw/stage { Stage }
import ../rules/lake { has_only_gained_air, is_aerated }
import ../sim/basin { Shape }
import ../sim/chores { Chore, Obstacle, obstacle_to }
import ../sim/pull { Pull, mark_at }
import ../sim/survey { Phase, Survey }
import ../sim/watch { Watch }
import ../sim/world { World, step_seconds }
import ./hand { Hand, Touch }
import ./readings { Probe }

pub type Order =
  | touch(pointer: Int, touch: Touch)
  | hold_slider(at: F64?)
  | set_sun(F64)
  | nudge_sun(F64)
  | gust(F64)
  | reshape(Shape)
  | chore(Chore)

// `slider` is the drag of the sun's slider, while that's held. `unspent` is the time that has
// passed but isn't yet enough for a step.
pub type Session {
  pub readonly world: World,
  pub readonly scene: Scene,
  pub readonly chart: Chart,
  pub readonly hand: Hand,
  slider: Pull? = none,
  watch: Watch,
  unspent: F64 = step_seconds / 4.0,
}
  // No frame has a trout in the air or the ground, whatever a person does.
  claim @scene.school.is_in(@world.lake)

  // The watch has looked since the lake last changed, even during a pause, so any survey is true.
  claim @watch.has_seen(@world)

pub fn Session.new() -> Session {
  world = World()
  Session { scene: Scene(world), watch: Watch(world), world, chart: Chart(), hand: Hand() }
}

pub fn Session.obey(edit self, wanted: Order, stage: Stage) {
  claim if wanted is not :chore(:runoff | :dredge) { @world.lake.land == old @world.lake.land }

  // No button or key gets anything through the ice.
  claim every x, column in old @world.lake.columns {
    if column.has_no_open_water() { identical(@world.lake.columns[x], column) }
  }

  match wanted {
    :touch(pointer, touch) => @hand.follow(pointer, touch, edit @world, stage)
    :hold_slider(at) => @slider = at.map(height => Pull(mark_at(height)))
    :set_sun(height) => if edit @slider is some(pull) {
      @world.sun.drag_to(height, edit pull)
    } else {
      @world.sun.move_to(height)
    }
    :nudge_sun(by) => @world.sun.move_to(@world.sun.height() + by)
    :gust(speed) => @world.wind.blow_everywhere(speed)
    :reshape(shape) => @world.basin.reshape(shape)
    :chore(chore) => @carry_out(chore)
  }
}

fn Session.carry_out(edit self, chore: Chore) {
  spec before = old @world.lake.columns

  // A button is disabled just when it would change nothing, and then its key changes nothing.
  claim if old @obstacle_to(chore) is not none { identical(self, old self) }
  claim if old @obstacle_to(chore) is none {
    match chore {
      :runoff => @world.lake.land < old @world.lake.land
      :dredge => @world.lake.land > old @world.lake.land
      :stock => old @scene.school.census().alive < @scene.school.census().alive == 13
      :aerate => @world.lake.columns != before
    }
  }

  claim if chore == :stock {
    identical(@world, old @world)
  } else {
    identical(@scene.school, old @scene.school)
  }

  // Aerating changes nothing in the world but its oxygen.
  claim if chore == :aerate {
    identical(@world, World { ..old @world, lake: @world.lake })
      and @world.lake.columns.size == before.size
      and every x in 0..before.size { has_only_gained_air(before[x], @world.lake.columns[x]) }
  }

  claim every x in 0..before.size {
    if chore == :aerate and before[x].is_open() { is_aerated(before[x], @world.lake.columns[x]) }
  }

  if @obstacle_to(chore) is not none { return }
  match chore {
    :runoff => {
      @scene.show_runoff()
      @world.lake.run_off()
    }
    :dredge => {
      @scene.show_dredging(@world.lake)
      @world.lake.dredge()
    }
    :stock => @scene.stock(@world)
    :aerate => {
      @scene.show_aerating(@world.lake)
      @world.lake.aerate()
      @watch.look(@world)
    }
  }
}

pub fn Session.obstacle_to(self, chore: Chore) -> Obstacle? {
  obstacle_to(chore, @world, @scene.school)
}

// These seconds are the lake's own, so there are none during a pause.
pub fn Session.advance(edit self, seconds: F64, is_held: Bool, stage: Stage) {
  claim @world.lake.land == old @world.lake.land

  @hand.work(edit @world, stage)

  // The bed can be carved while time stands still.
  if seconds == 0.0 {
    @world.basin.step(edit @world.lake)
    @scene.follow_bed(@world)
    @watch.look(@world)
  }

  // The date waits for a drag, or the sun would pass the pointer and be dragged back.
  is_dragged = @hand.tool_at_work() == :sun or @slider is not none
  @unspent += seconds
  while @unspent >= step_seconds {
    @unspent -= step_seconds
    @world.step(is_sun_held: is_held or is_dragged)
    @scene.step(@world)
    @chart.step(@world)
    @watch.step(@world)
  }
}

pub fn Session.follow_clock(edit self, time: FrameTime) { @scene.follow_clock(@world.lake, time) }

pub fn Session.survey(self) -> Survey { Survey(@world, @watch) }

pub fn Session.phase(self) -> Phase { Phase.of(@world, @watch) }

pub fn Session.probe(self, stage: Stage) -> Probe? {
  if @hand.tool_at_work() is not none { return none }
  at = stage.to_cells(try @hand.at)
  Probe { x: at.x, y: at.y, cell: try @world.cell_at(F64(at.x), F64(at.y)) }
}
