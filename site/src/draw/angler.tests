import ../sim/sample_lakes { fill_in, midwinter }

test "the angler fishes a little below the warm layer" {
  world = World()
  var angler = Angler { lure_depth: 0.0 }
  for _ in 0..600 { angler.step(world) }
  expect suits_trout(world.cell_at(angler.x, angler.lure_depth) else panic("the lure is aground"))
  expect angler.hut == 0.0
}

fn depth_under(angler: Angler, world: World) -> Int {
  world.lake.columns[angler.x.to_int() else panic("he's nowhere")].depth()
}

test "the boat stays in view when an island rises beside it or under it, and the hut does too" {
  set_time_limit(10m)

  var world = if each(false, true) { midwinter() } else { World() }, angler = Angler {}
  island = each(30.0, 36.0, 44.0, 50.0)
  for _ in 0..30 { world.basin.carve(island, -8.0) }
  for _ in 0..600 {
    world.step(is_sun_held: true)
    angler.step(world)
    expect depth_under(angler, world) >= 2 and angler.presence(world) == 1
  }

  expect world.basin.depth_at(island) < 0.1
}

test "the boat goes with the lake, and comes back to a far puddle during a pause" {
  var world = World(), angler = Angler {}
  fill_in(edit world)
  for _ in 0..60 {
    world.basin.step(edit world.lake)
    angler.follow_bed(world)
  }

  expect angler.presence(world) == 0

  for _ in 0..20 {
    world.basin.carve(85.5, 2.0)
    world.basin.step(edit world.lake)
    angler.follow_bed(world)
  }

  expect depth_under(angler, world) == 2 and angler.presence(world) == 1
}
