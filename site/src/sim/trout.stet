// The rules for trout: how they're counted, stocked and lost, and where they may be. They take
// nothing from the lake. Where they want to go is up to steering.stet.
import random
import vectors { vec2 }
import ../rules/cell { Cell }
import ../rules/habitat { suits_trout }
import ../rules/health { Cause, Health, after_step_in }
import ../rules/lake { Lake }
import ./basin { max_depth, width }
import ./shore { column_of, has_water, is_in_water, is_swimmable, is_wet, middle }
import ./steering { comfort, steer }
import ./world { World }

pub const school_size = 13

// A place in the lake, or a step's movement, in cells.
pub type Point = vectors.Vec2<F64>

// `facing` eases between -1.0 and 1.0 as a fish turns, `stroke` is the angle that its tail has
// reached, and `distress`, which slows it, runs from 0.0 to 1.0.
pub data Trout {
  at: Point,
  goal: Point,
  size: F64,
  velocity: Point = Point.zero(),
  facing: F64 = 1.0,
  stroke: F64 = 0.0,
  distress: F64 = 0.0,
  health: Health = :alive(0),
}

pub fn Trout.is_alive(self) -> Bool { @health is :alive(_) }

spec fn Trout.is_in(self, lake: Lake) -> Bool { is_in_water(lake, @at.x, @at.y) }

// A dead trout fades away in five seconds.
pub const fading_steps = 300

// `age` is the steps since it died.
pub data Carcass { trout: Trout, age: Int = 0 }

// A trout that's lost keeps its place in `fish`, to be counted. What's seen of it is in `dead`.
pub type School {
  pub readonly fish: List<Trout>,
  pub readonly dead: List<Carcass> = [],
  chance: random.Rng,
}
  claim @fish.size == 13

pub fn School.living(self) -> List<Trout> { @fish.filter(trout => trout.is_alive()) }

// Every trout that's alive or still fading is in a cell of water, so a lake that's gone has none.
pub spec fn School.is_in(self, lake: Lake) -> Bool {
  (every trout in @fish {
    if trout.is_alive() { trout.is_in(lake) }
  }) and every carcass in @dead { carcass.trout.is_in(lake) }
}

// ## Counting

// How many trout are alive, and how many have been lost to each cause.
pub data Census { alive: Int, heat: Int, stale_water: Int, stranded: Int }

pub fn School.census(self) -> Census {
  claim result.alive + result.heat + result.stale_water + result.stranded == 13

  Census {
    alive: @fish.count(trout => trout.is_alive()),
    heat: @lost_to(:heat),
    stale_water: @lost_to(:stale_water),
    stranded: @lost_to(:stranding),
  }
}

fn School.lost_to(self, cause: Cause) -> Int { @fish.count(trout => trout.health == :lost(cause)) }

// ## Stocking

pub fn School.new(world: World) -> School {
  claim result.is_in(world.lake)

  var chance = random.new(5)
  fish = List.filled_by(school_size, k => {
    at = vec2(30.0 + F64(k) * 3.6, 11.5 + chance.float() * 7.0)
    newcomer(k, at, edit chance)
  })

  var school = School { fish, chance }
  school.follow_bed(world)
  school
}

// Every other one sets off to the left.
fn newcomer(k: Int, at: Point, edit chance: random.Rng) -> Trout {
  (size, facing) = (0.7 + chance.float() * 0.5, F64(k % 2 * 2 - 1))
  Trout { at, goal: at + vec2(facing * 8.0, 0.0), size, velocity: vec2(facing * 0.04, 0.0), facing }
}

// An open column in the picture has water that suits trout.
pub spec fn can_be_stocked(lake: Lake) -> Bool {
  any x in 0..min(width, lake.columns.size) {
    column = lake.columns[x]
    column.is_open()
      and any row in 0..min(max_depth, column.depth()) { suits_trout(column.cells[row]) }
  }
}

spec fn is_fit_for_stocking(world: World, at: Point) -> Bool {
  suits_at(world, at) and world.lake.columns[column_of(at.x)].is_open()
}

pub fn stocking_places(world: World) -> List<Point> {
  claim result.is_empty() == not can_be_stocked(world.lake)
  claim every at in result { is_fit_for_stocking(world, at) }

  var places = List<Point>()
  for x in 0..min(width, world.lake.columns.size) {
    column = world.lake.columns[x]
    if not column.is_open() { continue }
    for row in 0..min(max_depth, column.depth()) {
      if suits_trout(column.cells[row]) { places.push(vec2(middle(x), middle(row))) }
    }
  }

  places
}

// Puts a new trout in the place of each that's lost.
pub fn School.stock(edit self, world: World) {
  proved require can_be_stocked(world.lake)
  spec before = old @fish

  claim identical(@dead, old @dead)
  claim every k in 0..13 {
    if before[k].is_alive() {
      identical(@fish[k], before[k])
    } else {
      @fish[k].health == :alive(0) and is_fit_for_stocking(world, @fish[k].at)
    }
  }

  places = stocking_places(world)
  for k, edit trout in @fish {
    if trout.is_alive() { continue }

    // Taking the better of two keeps most of them from the very edge of the band.
    (one, other) = (places[@chance.below(places.size)], places[@chance.below(places.size)])
    at = if comfort(world, other) > comfort(world, one) { other } else { one }
    trout = newcomer(k, settled(world, at), edit @chance)
  }
}

// ## Living and dying

// A step is spent in the water where it ends, and the lost stay lost.
spec fn has_fared(before: Trout, now: Trout, world: World) -> Bool {
  :alive(strain) = before.health else return identical(now, before)
  is_swimmable(world.lake, before.at.x, now.at.x)
    and if has_water(world.lake) {
      water_at(world, now.at) is some(water) and now.health == after_step_in(water, strain)
    } else {
      now.health == :lost(:stranding)
    }
}

pub fn School.step(edit self, world: World) {
  spec before = old @fish

  claim @is_in(world.lake)
  claim every k in 0..13 { has_fared(before[k], @fish[k], world) }

  // No trout dies in water that suits it, or short of ten seconds' strain, unless the lake is gone.
  claim every k in 0..13 {
    if before[k].health is :alive(strain) and not @fish[k].is_alive() and has_water(world.lake) {
      strain + 1 >= 10 * 60 and not suits_at(world, @fish[k].at)
    }
  }

  for edit carcass in @dead { carcass.drift(world) }
  places = @living().map(trout => trout.at)
  for k, edit trout in @fish {
    invariant every j in k..13 { identical(@fish[j], before[j]) }

    if not trout.is_alive() { continue }
    trout.step(world, places, edit @chance)
    if not trout.is_alive() { @dead.push(Carcass { trout }) }
  }

  @dead.retain(carcass => carcass.is_left(world))
}

// `places` has where each living trout was.
fn Trout.step(edit self, world: World, places: [Point], edit chance: random.Rng) {
  claim has_fared(old self, self, world)

  :alive(strain) = @health else return
  from = @at
  steer(edit self, world, places, edit chance)
  @at = reached(world, from, @at)
  @health = match water_at(world, @at) {
    some(water) => after_step_in(water, strain)
    none => :lost(:stranding)
  }
}

// It coasts to a stop as it starts to rise, and the currents carry it a little.
fn Carcass.drift(edit self, world: World) {
  claim is_swimmable(world.lake, old @trout.at.x, @trout.at.x)

  @age += 1
  @trout.velocity = @trout.velocity.mix(vec2(0.0, -0.06), 0.02)
  (across, down) = world.currents.velocity(@trout.at.x, @trout.at.y)
  @trout.at = reached(world, @trout.at, @trout.at + @trout.velocity + vec2(across, down) * 0.1)
}

// The dead go with the lake, if they haven't faded by then.
fn Carcass.is_left(self, world: World) -> Bool {
  @age < fading_steps and water_at(world, @trout.at) is not none
}

// Moves the fish out of the bed's way, with no time passing.
pub fn School.follow_bed(edit self, world: World) {
  spec before = old @fish

  claim @is_in(world.lake)
  claim every k in 0..13 { is_swimmable(world.lake, before[k].at.x, @fish[k].at.x) }
  claim every k in 0..13 {
    is_stranded = before[k].is_alive() and not has_water(world.lake)
    @fish[k].health == if is_stranded { :lost(:stranding) } else { before[k].health }
  }

  // So a trout that's stocked during a pause stays in water that suits it.
  claim every k in 0..13 {
    if suits_at(world, before[k].at) { suits_at(world, @fish[k].at) }
  }

  // Only the bed moves a trout in a pause, and not a change in the water around it.
  claim every k in 0..13 {
    if world.basin.is_at_rest() and water_at(world, before[k].at) is not none {
      identical(@fish[k], before[k])
    }
  }

  for edit trout in @fish {
    if not trout.is_alive() { continue }
    trout.at = left_by_bed(world, trout.at)
    if water_at(world, trout.at) is none { trout.health = :lost(:stranding) }
  }

  for edit carcass in @dead { carcass.trout.at = left_by_bed(world, carcass.trout.at) }

  @dead.retain(carcass => carcass.is_left(world))
}

fn left_by_bed(world: World, at: Point) -> Point {
  if world.basin.is_at_rest() and water_at(world, at) is not none { return at }
  settled(world, at)
}

// ## Staying in the water

// The water at a place in the picture.
fn water_at(world: World, at: Point) -> read Cell? {
  if is_wet(world.lake, column_of(at.x)) { world.cell_at(at.x, at.y) } else { none }
}

fn suits_at(world: World, at: Point) -> Bool {
  water_at(world, at) is some(water) and suits_trout(water)
}

pub fn is_for_the_worse(world: World, from: Point, to: Point) -> Bool {
  suits_at(world, from) and not suits_at(world, to)
}

// Allows as much of a move as stays in the water. It keeps clear of the surface and the bed, unless
// that would take a trout out of water that suits it.
fn reached(world: World, from: Point, wanted: Point) -> Point {
  claim if has_water(world.lake) { is_in_water(world.lake, result.x, result.y) }
  claim is_swimmable(world.lake, from.x, result.x)

  x = shore.reach_across(world.lake, from.x, wanted.x)
  depth = world.basin.depth_at(x)
  y = wanted.y.clamp(min(2.0, depth / 2.0), max(depth - 1.0, depth / 2.0))
  (clear, close) = (vec2(x, shore.reach_down(world.lake, x, y)), vec2(x, wanted.y))
  if is_for_the_worse(world, close, clear) { close } else { clear }
}

// Where a trout ends up if it doesn't swim. It's still nudged clear of the surface and the bed, or
// put in the nearest water if its own has gone.
fn settled(world: World, at: Point) -> Point {
  claim if suits_at(world, at) { suits_at(world, result) and identical(result.x, at.x) }

  reached(world, at, at)
}
