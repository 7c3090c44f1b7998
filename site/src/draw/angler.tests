test "the angler fishes a little below the warm layer" {
  world = World()
  var angler = Angler { lure_depth: 0.0 }
  for _ in 0..600 { angler.step(world) }
  expect suits_trout(world.cell_at(angler.x, angler.lure_depth) else panic("the lure is aground"))
  expect angler.hut == 0.0
}
