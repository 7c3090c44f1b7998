test "however the sun is moved, leaves turn only while the air is cooling" (places: [i8; 5]) {
  var world = World(), scenery = Scenery {}
  for place in places {
    world.sun.move_to(0.5 + F64(place) / 200.0)
    for _ in 0..300 {
      (air, autumn) = (world.sun.air(), scenery.autumn)
      world.sun.step(false)
      scenery.step(world)
      if scenery.autumn > autumn { expect world.sun.air() <= air }
    }
  }
}
