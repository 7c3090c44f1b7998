// How a trout looks for the water that suits it. With nowhere good to go it languishes in the least
// bad water. None of this is proved, since trout.stet decides how much of each move is allowed.
import math { tau }
import random
import vectors { vec2 }
import ../rules/amount { milligram }
import ../rules/habitat { margin }
import ./shore { column_of, is_wet }
import ./trout { Point, Trout, is_for_the_worse }
import ./world { World }

// Moves a trout to where it wants to be after one step. `places` has where each living trout was.
pub fn steer(edit trout: Trout, world: World, places: [Point], edit chance: random.Rng) {
  is_restless = (trout.goal - trout.at).length() < 1.0 or comfort(world, trout.goal) < 0.0
  if chance.float() < (if is_restless { 0.1 } else { 0.002 }) {
    trout.goal = choose_goal(world, trout.at, edit chance)
  }

  for other in places { give_way_to(edit trout, other) }
  swim(edit trout, world)
  leave_shallows(edit trout, world)
}

// Any water that's well inside the limits is as good as any other.
pub fn comfort(world: World, at: Point) -> F64 {
  cell = world.cell_at(at.x, at.y) else return -99.0
  min(F64(margin(cell)) / F64(milligram), 0.7)
}

// The deepest place on a trout's own side of any land.
fn deepest_place(world: World, at: Point) -> F64 {
  F64(shore.deepest_within_reach(world.lake, world.basin.depths, column_of(at.x))) + 0.5
}

// The share of their usual room, from the surface and the bed, that trout keep in this pool. In a
// shallow one they make do with less, or there'd be nowhere to swim.
fn room(world: World, at: Point) -> F64 {
  min(world.basin.depth_at(deepest_place(world, at)) / 6.0, 1.0)
}

// The best of a few places in sight. A fish that's in bad water looks farther up and down.
fn choose_goal(world: World, from: Point, edit chance: random.Rng) -> Point {
  share = room(world, from)
  reach = vec2(64.0, share * (if comfort(world, from) < 0.0 { 30.0 } else { 9.0 }))
  var best = from, best_comfort = comfort(world, from) - 0.3
  for _ in 0..12 {
    goal = from + vec2(chance.float() - 0.5, chance.float() - 0.5).times(reach)
    is_clear = goal.y > 2.0 * share and is_in_sight(world, from, goal, 1.5 * share)
    if is_clear and comfort(world, goal) > best_comfort {
      (best, best_comfort) = (goal, comfort(world, goal))
    }
  }

  best
}

fn is_in_sight(world: World, from: Point, to: Point, clearance: F64) -> Bool {
  [0.25, 0.5, 0.75, 1.0].all(share => {
    at = from.mix(to, share)
    at.y < world.basin.depth_at(at.x) - clearance
  })
}

fn swim(edit trout: Trout, world: World) {
  is_suffering = comfort(world, trout.at) < 0.0
  trout.distress += ((if is_suffering { 1.0 } else { 0.0 }) - trout.distress) * 0.004
  speed = if is_suffering { 0.13 - trout.distress * 0.11 } else { 0.05 * trout.size }
  wanted = (trout.goal - trout.at) * (speed / max((trout.goal - trout.at).length(), 1.0))
  trout.velocity = trout.velocity.mix(wanted, 0.04)

  // A trout holds its own against most of a current.
  (across, down) = world.currents.velocity(trout.at.x, trout.at.y)
  trout.at += trout.velocity + vec2(across, down) * 0.2
  trout.facing += ((if trout.velocity.x < 0.0 { -1.0 } else { 1.0 }) - trout.facing) * 0.13
  trout.stroke = (trout.stroke + 0.06 + trout.velocity.length() * 2.5).floor_mod(tau)
}

// Fish are long and thin, so they make room by rising or sinking.
fn give_way_to(edit trout: Trout, other: Point) {
  gap = trout.at - other
  if gap.y != 0.0 and gap.x.abs() < 4.0 and gap.y.abs() < 1.4 { trout.at.y += gap.y.sign() * 0.012 }
}

// A fish in the shallows gives up its goal, and slips off toward deeper water, though never
// from good water into bad.
fn leave_shallows(edit trout: Trout, world: World) {
  if not is_wet(world.lake, column_of(trout.at.x)) { return }
  if world.basin.depth_at(trout.at.x) >= 3.0 * room(world, trout.at) { return }
  deeper =
    vec2(trout.at.x + (deepest_place(world, trout.at) - trout.at.x).clamp(-0.5, 0.5), trout.at.y)
  if not is_for_the_worse(world, trout.at, deeper) { trout.at = deeper }
  trout.goal = trout.at
}
