import shading { vec2 }
import ../draw/scene { scene_with }
import ../sim/sample_lakes { all_trout_lost, fresh_in_rows }
import ../sim/trout { Census }

const window = Stage(1600, 1000)

test "carving a paused lake moves the trout out of the ground, and nothing else moves them" {
  var session = Session()
  places = session.scene.school.fish.map(trout => trout.at)
  session.advance(0.0, false, window)
  expect session.scene.school.fish.map(trout => trout.at) == places

  session.obey(:reshape(:pond), window)
  for _ in 0..60 {
    session.advance(0.0, false, window)
    expect session.scene.school.fish.all(
      trout => session.world.cell_at(trout.at.x, trout.at.y) is not none
    )
  }

  expect session.world.lake.columns.all(column => column.depth() < 10)
  expect session.world.sun == World().sun
}

// A captured pointer can be dragged beyond the picture, so places run from -1.28 to 1.27 across it.
type Play =
  | drag(from: [i8; 2], to: [i8; 2])
  | set_sun(u8)
  | gust(i8)
  | reshape(Shape)
  | chore(Chore)

fn place(at: [i8; 2]) -> shading.Vec2 { vec2(F32(at[0]), F32(at[1])) / 100 }

fn orders_for(play: Play) -> List<Order> {
  match play {
    :drag(from, to) => [:touch(1, :press(place(from).abs())), :touch(1, :move(place(to)))]
    :set_sun(height) => [:set_sun(F64(height) / 255.0)]
    :gust(speed) => [:gust(F64(speed) / 100.0)]
    :reshape(shape) => [:reshape(shape)]
    :chore(chore) => [:chore(chore)]
  }
}

// The proofs say nothing of a frame that panics, which would stop the lake for good.
test "no drag, order or pace makes a frame panic, or loses a nutrient or a trout" (
  plays: [(Play, Bool); 4],
) {
  set_time_limit(10m)

  var session = Session(), land = 60_000_000
  for (play, is_paused) in plays {
    for wanted in orders_for(play) { session.obey(wanted, window) }
    if play is :chore(:runoff | :dredge) { land = session.world.lake.land }
    for _ in 0..10 {
      session.advance(if is_paused { 0.0 } else { 2.0 * step_seconds }, false, window)
      _ = session.probe(window)
    }

    survey = session.survey()
    expect survey.nutrients.water + survey.nutrients.algae + survey.nutrients.mud
      == 120_000_000 - land
    expect survey.nutrients.land == land
    expect 0 <= survey.trout_percent <= 100
    expect session.scene.school.living()
      .all(trout => session.world.cell_at(trout.at.x, trout.at.y) is not none)
  }
}

fn run(edit session: Session, seconds: Int, is_held: Bool = true) {
  for _ in 0..seconds * 60 { session.advance(step_seconds, is_held, window) }
}

fn census(session: Session) -> Census { session.scene.school.census() }

fn alive(session: Session) -> Int { census(session).alive }

test "left alone, all the trout live through two years" {
  set_time_limit(20m)

  var session = Session()
  run(edit session, 240, is_held: false)
  expect alive(session) == 13
}

test "a pond in summer kills its trout by heat, and a deep lake can be stocked again" {
  set_time_limit(10m)

  var session = Session()
  session.obey(:reshape(:pond), window)
  run(edit session, 8)
  expect alive(session) == 13
  run(edit session, 13 - 8)
  expect census(session) == Census { alive: 0, heat: 13, stale_water: 0, stranded: 0 }
  run(edit session, 20 - 13)
  expect session.scene.school.dead.is_empty() and session.obstacle_to(:stock) == :bad_water

  session.obey(:reshape(:deep), window)
  run(edit session, 4)
  session.obey(:chore(:stock), window)
  for _ in 0..60 {
    session.advance(0.0, true, window)
    expect alive(session) == 13
    for trout in session.scene.school.fish {
      water = session.world.cell_at(trout.at.x, trout.at.y) else panic("a trout is aground")
      expect water.celsius() <= 18.0 and water.oxygen_per_liter() >= 5.0
    }
  }
}

// They're pressed as soon as the page opens, or spread over its first two seconds.
test "in a long summer, six runoffs turn the water green and kill every trout" {
  set_time_limit(10m)

  var clean = Session(), fed = Session()
  gap = each(0, 20)
  for step in 0..35 * 60 {
    for press in 1..=6 {
      if step == press * gap { fed.obey(:chore(:runoff), window) }
    }

    clean.advance(step_seconds, true, window)
    fed.advance(step_seconds, true, window)
  }

  expect alive(clean) == 13 and alive(fed) == 0
  expect fed.survey().nutrients.algae > clean.survey().nutrients.algae * 3 / 2
}

// A held summer with six runoffs in its first two seconds, and perhaps air once a second.
fn overfed(seconds: Int, gets_air: Bool) -> Session {
  var session = Session()
  for step in 0..seconds * 60 {
    if step < 120 and step % 20 == 0 { session.obey(:chore(:runoff), window) }
    if gets_air and step % 60 == 0 { session.obey(:chore(:aerate), window) }
    session.advance(step_seconds, true, window)
  }

  session
}

test "air once a second gets every trout through six runoffs, and leaves the bottom cold" {
  set_time_limit(10m)

  session = overfed(60, gets_air: true)
  expect alive(session) == 13
  expect session.survey().sounding?.bottom.celsius().round() == 6.0
}

test "air brings no trout back to life, but makes a dead lake fit to stock" {
  set_time_limit(10m)

  var session = overfed(35, gets_air: false)
  expect alive(session) == 0
  for _ in 0..3 {
    session.obey(:chore(:aerate), window)
    session.advance(0.0, true, window)
  }

  expect alive(session) == 0 and session.survey().trout_percent > 40
  session.obey(:chore(:stock), window)
  expect census(session) == Census { alive: 13, heat: 0, stale_water: 0, stranded: 0 }
}

test "the first aid that help suggests saves trout that are already half pale" {
  set_time_limit(10m)

  var session = overfed(2, gets_air: false)
  while session.scene.school.fish.all(trout => trout.health is :alive(strain) and strain < 300) {
    session.advance(step_seconds, true, window)
  }

  for _ in 0..20 {
    session.obey(:chore(:aerate), window)
    run(edit session, 1)
  }

  expect alive(session) == 13
}

test "air is no help against heat" {
  set_time_limit(10m)

  var session = Session()
  session.obey(:reshape(:pond), window)
  for _ in 0..13 {
    session.obey(:chore(:aerate), window)
    run(edit session, 1)
  }

  expect census(session) == Census { alive: 0, heat: 13, stale_water: 0, stranded: 0 }
}

// These trout are nearer the surface or the bed than they like, since no other water suits them.
test "aerating a paused lake moves no trout, even on the frames that follow" {
  row = each(0, 34)
  world = fresh_in_rows(row, row + 1)
  var session = Session {
    ..Session(),
    scene: scene_with(all_trout_lost(), world),
    watch: Watch(world),
    world,
  }

  session.obey(:chore(:stock), window)
  expect alive(session) == 13
  fish = copy session.scene.school.fish
  for _ in 0..4 {
    session.obey(:chore(:aerate), window)
    session.advance(0.0, true, window)
    expect session.scene.school.fish == fish
  }
}

test "a long winter kills every trout, unless the lake was dredged first" {
  set_time_limit(20m)

  var session = Session()
  dredgings = each(0, 4)
  for _ in 0..dredgings { session.obey(:chore(:dredge), window) }
  session.obey(:set_sun(0.0), window)
  run(edit session, 25)
  expect session.phase() == :frozen
  expect Chore.all.all(chore => session.obstacle_to(chore) is not none)
  (lake, fish) = (copy session.world.lake, copy session.scene.school.fish)
  for chore in Chore.all { session.obey(:chore(chore), window) }
  expect session.world.lake == lake and session.scene.school.fish == fish

  run(edit session, 240 - 25)
  if dredgings == 0 {
    expect census(session) == Census { alive: 0, heat: 0, stale_water: 13, stranded: 0 }
  } else {
    expect alive(session) >= 10
  }
}

test "the rescue that help suggests saves a lake that runoff has killed" {
  set_time_limit(20m)

  var session = Session()
  for _ in 0..6 { session.obey(:chore(:runoff), window) }
  run(edit session, 35)
  expect alive(session) == 0

  for _ in 0..8 { session.obey(:chore(:dredge), window) }
  for _ in 0..60 {
    if session.phase() != :turning_over { run(edit session, 1, is_held: false) }
  }

  expect session.phase() == :turning_over
  session.obey(:chore(:stock), window)
  run(edit session, 120, is_held: false)
  expect alive(session) == 13
}
