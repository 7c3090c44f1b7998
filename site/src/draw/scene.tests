import ../sim/sample_lakes { pool_start, pool_with_ice }

pub fn scene_with(school: School, world: World) -> Scene { Scene { ..Scene(world), school } }

test "one long frame brings the ice up to date, but skips little of what a chore shows" {
  world = World()
  var late = Scene(world)
  late.show_runoff()
  late.show_dredging(world.lake)
  late.show_aerating(world.lake)
  var prompt = copy late

  frozen = pool_with_ice(4).lake
  late.follow_clock(frozen, FrameTime(60.0))
  prompt.follow_clock(frozen, FrameTime(4.0 / 60.0))
  expect late.murk == prompt.murk and late.silt == prompt.silt and late.bubbles == prompt.bubbles
  expect late.glaze.iciness(pool_start) == 1.0 and prompt.glaze.iciness(pool_start) < 0.2
}
