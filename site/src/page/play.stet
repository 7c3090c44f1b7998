// Runs the world: it takes in what the person does, steps 60 times a second, and draws each frame.
import browser
import gpu
import graphics
import shading { Vec2 }
import ../draw/chart { Spell }
import ../draw/frame_time { FrameTime }
import ../draw/lens { Lens }
import ../draw/stage { Stage }
import ../sim/chores { Chore, Obstacle }
import ../sim/survey { Survey, is_urgent }
import ../sim/trout { Census }
import ./hand { Tool }
import ./readings { Probe }
import ./session { Order, Session }

// Numbers that changed on every frame would be too quick to read. Some headlines can't wait, and
// nor can what a chore has done.
const survey_gap_ms = 190.0

pub table Pace | speed: F64 {
  paused       | 0.0
  normal       | 1.0
  fast         | 4.0
}

// The slider's steps, from the lowest sun to the highest.
pub const sun_notches = 50

pub var lens = Lens.natural
pub var pace = Pace.normal
pub var is_sun_held = false
pub var sun_notch = 0

// Where the sun is, from (0, 0) to (1, 1) across the picture.
pub var sun_at: Vec2? = none

pub var has_gpu: Bool? = none

// The tool under the pointer, which sets the cursor, and those that have been used.
pub var tool: Tool? = none
pub var tried = Set<Tool>()

pub var survey: Survey? = none
pub var census: Census? = none
pub var spells: List<Spell> = []
pub var probe: Probe? = none

// What's in the way of each chore, in the order of `Chore.all`.
var obstacles: List<Obstacle?> = Chore.all.map(_ => none)

pub fn obstacle_to(chore: Chore) -> Obstacle? { @obstacles[Int(chore)] }

// These wait for the next frame, since the world belongs to the task that steps it.
var orders: List<Order> = []

pub fn order(wanted: Order) { @orders.push(wanted) }

pub fn look_through(wanted: Lens) { @lens = wanted }

pub fn toggle_pace(wanted: Pace) {
  @pace = if @pace == wanted { :normal } else { wanted }
}

pub fn toggle_hold() { @is_sun_held = not @is_sun_held }

pub fn hold_slider(is_held: Bool) {
  order(:hold_slider(if is_held { F64(@sun_notch) / F64(sun_notches) } else { none }))
}

pub fn set_sun_notch(notch: Int) {
  @sun_notch = notch
  order(:set_sun(F64(notch) / F64(sun_notches)))
}

// A browser may take its GPU away, as after a long sleep, and then have none for a while.
task find_gpu {
  loop {
    @has_gpu = await gpu.start()
    if @has_gpu == true {
      await gpu.lost()
      @has_gpu = none
    }

    await sleep(2s)
  }
}

// Nothing is kept on the GPU from one frame to the next, so the lake just waits while there's none.
pub fn run(canvas: HTMLCanvasElement, chart_canvas: HTMLCanvasElement) {
  var session = Session()
  var last_frame = await Window.next_frame(), next_survey = 0.0
  loop {
    now = await Window.next_frame()
    time = FrameTime((now - last_frame) / 1000.0)
    last_frame = now
    graphics.resize_to_display(canvas)
    stage = Stage(canvas.width, canvas.height)
    for wanted in replace(edit @orders, []) {
      session.obey(wanted, stage)
      if wanted is :chore(_) { next_survey = now }
    }

    if @has_gpu == true {
      session.advance(time.limited * @pace.speed, @is_sun_held, stage)
    }

    @obstacles = Chore.all.map(chore => session.obstacle_to(chore))
    if @has_gpu != true { continue }

    session.follow_clock(time)
    publish(session, stage)
    session.scene.draw(canvas, session.world, session.hand, @lens)
    if now >= next_survey or (@survey is some(shown) and is_urgent(shown.phase, session.phase())) {
      (@survey, next_survey) = (session.survey(), now + survey_gap_ms)
      graphics.resize_to_display(chart_canvas)
      session.chart.draw(chart_canvas, @lens)
      @spells = session.chart.spells()
    }
  }
}

// Copies out what the page shows of the hand, the trout and the sun.
fn publish(session: Session, stage: Stage) {
  @tool = session.hand.tool(session.world, stage)
  @probe = session.probe(stage)
  @census = session.scene.school.census()
  @sun_notch = (session.world.sun.height() * F64(sun_notches)).round().to_int_clamped()
  @sun_at = stage.sun_place(F32(session.world.sun.height())) / stage.size
  if session.hand.tool_at_work() is some(used) { @tried.add(used) }
}
