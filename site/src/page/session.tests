import shading { vec2 }

const window = Stage(1600, 1000)

test "carving a paused lake moves the trout out of the ground, and nothing else moves them" {
  var session = Session()
  places = session.scene.school.fish.map(trout => trout.at)
  session.advance(0.0, false, window)
  expect session.scene.school.fish.map(trout => trout.at) == places

  session.obey(:reshape(:pond), window)
  for _ in 0..60 {
    session.advance(0.0, false, window)
    expect session.scene.school.fish.all(
      trout => session.world.cell_at(trout.at.x, trout.at.y) is not none
    )
  }

  expect session.world.lake.columns.all(column => column.depth() < 10)
  expect session.world.sun == World().sun
}

// A captured pointer can be dragged beyond the picture, so places run from -1.28 to 1.27 across it.
type Play = drag(from: [i8; 2], to: [i8; 2]) | set_sun(u8) | gust(i8) | reshape(Shape)

fn place(at: [i8; 2]) -> shading.Vec2 { vec2(F32(at[0]), F32(at[1])) / 100 }

fn orders_for(play: Play) -> List<Order> {
  match play {
    :drag(from, to) => [:touch(1, :press(place(from).abs())), :touch(1, :move(place(to)))]
    :set_sun(height) => [:set_sun(F64(height) / 255.0)]
    :gust(speed) => [:gust(F64(speed) / 100.0)]
    :reshape(shape) => [:reshape(shape)]
  }
}

// The proofs say nothing of a frame that panics, which would stop the lake for good.
test "no drag, order or pace makes a frame panic, or loses a nutrient or a trout" (
  plays: [(Play, Bool); 4],
) {
  set_time_limit(10m)

  var session = Session()
  for (play, is_paused) in plays {
    for wanted in orders_for(play) { session.obey(wanted, window) }
    for _ in 0..10 {
      session.advance(if is_paused { 0.0 } else { 2.0 * step_seconds }, false, window)
      _ = session.probe(window)
    }

    survey = session.survey()
    expect survey.nutrients.water + survey.nutrients.algae + survey.nutrients.mud == 60_000_000
    expect survey.nutrients.land == 60_000_000
    expect 0 <= survey.trout_percent <= 100
    expect survey.phase == :dry
      or session.scene.school.fish.all(
        trout => session.world.cell_at(trout.at.x, trout.at.y) is not none
      )
  }
}
