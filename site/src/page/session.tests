const window = Stage(1600, 1000)

test "carving a paused lake moves the trout out of the ground, and nothing else moves them" {
  var session = Session()
  places = session.scene.school.fish.map(trout => trout.at)
  session.advance(0.0, false, window)
  expect session.scene.school.fish.map(trout => trout.at) == places

  session.obey(:reshape(:pond), window)
  for _ in 0..60 {
    session.advance(0.0, false, window)
    expect session.scene.school.fish.all(
      trout => session.world.cell_at(trout.at.x, trout.at.y) is not none
    )
  }

  expect session.world.lake.columns.all(column => column.depth() < 10)
  expect session.world.sun == World().sun
}
