fn strength_between(motes: Motes, kind: Kind, top: F64, bottom: F64) -> F64 {
  motes.all.filter(mote => mote.kind == kind and top <= mote.y < bottom).sum(mote => mote.strength)
}

test "in summer, algae show near the top, and oxygen doesn't show at the bottom" {
  motes = Motes(World())
  expect strength_between(motes, :alga, 0.0, 5.0) > 20.0
  expect strength_between(motes, :alga, 20.0, 40.0) < 0.1
  expect strength_between(motes, :glint, 10.0, 15.0) > 20.0
  expect strength_between(motes, :glint, 33.0, 40.0) < 0.1
}

test "debris sinks through still water, and a current carries motes along" {
  var world = World(), motes = Motes(world)
  motes.all = [
    Mote { kind: :debris, x: 50.0, y: 20.0, age: 0 },
    Mote { kind: :glint, x: 40.0, y: 0.5, age: 0 },
  ]
  for _ in 0..100 { motes.step(world) }
  expect motes.all[0].y > 22.0 and (motes.all[1].x, motes.all[1].y) == (40.0, 0.5)

  world.wind.blow(45.0, 20.0)
  for _ in 0..100 {
    world.step()
    motes.step(world)
  }

  expect motes.all[1].x > 43.0
}
