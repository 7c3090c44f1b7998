// The sun's height through the year, and the warmth of the air that follows it.
import math { tau }
import ./pull { Pull, Way, least_move, mark_at }

pub const steps_per_year = 7200

pub table Season | label: Str {
  winter         | "Winter"
  spring         | "Spring"
  summer         | "Summer"
  fall           | "Fall"
}

// `date` runs from 0.0 to 1.0, from one midwinter to the next. `warmth` lags behind the sun's
// height, as the land's does.
pub type Sun { pub readonly date: F64, pub readonly warmth: F64 }

pub fn Sun.new(date: F64) -> Sun { Sun { date, warmth: height_on(date - 0.04) } }

fn height_on(date: F64) -> F64 { (1.0 - (date * tau).cos()) / 2.0 }

// The height at noon, from 0.0 in midwinter to 1.0 in midsummer.
pub fn Sun.height(self) -> F64 { height_on(@date) }

// This tells spring from fall. The date can't, since a drag moves it and leaves the warmth behind.
pub fn Sun.is_warming(self) -> Bool { @height() > @warmth }

pub fn Sun.light(self) -> F64 { 0.15 + 0.85 * @height() }

// The air in °C. It lingers a little above freezing in spring and fall, which gives the lake time
// to mix.
pub fn Sun.air(self) -> F64 {
  swing = 2.0 * @warmth - 1.0
  heat_or_frost = if swing > 0.0 { 15.0 * swing.powi(2) } else { 8.0 * swing.powi(3) }
  4.0 + 6.0 * swing + heat_or_frost
}

pub fn Sun.season(self) -> Season {
  if @warmth < 0.25 { return :winter }
  if @warmth > 0.78 { return :summer }
  if @is_warming() { :spring } else { :fall }
}

pub fn Sun.step(edit self, is_held: Bool) {
  if not is_held { @date = (@date + 1.0 / F64(steps_per_year)).floor_mod(1.0) }
  @warmth += (@height() - @warmth) * 0.004
}

// The sun carries on the way that it was moved.
pub fn Sun.move_to(edit self, height: F64) {
  goal = height.clamp(0.0, 1.0)
  if (goal - @height()).abs() < least_move { return }
  @date = date_at(goal, if goal > @height() { :up } else { :down })
}

// The sun follows the pointer, but carries on the way of the whole drag.
pub fn Sun.drag_to(edit self, height: F64, edit pull: Pull) {
  pull.follow(mark_at(height))
  if pull.way is some(way) { @date = date_at(height.clamp(0.0, 1.0), way) }
}

// The sun is at each height twice a year: on its way up in spring, and on its way down in fall.
fn date_at(height: F64, way: Way) -> F64 {
  spring_date = (1.0 - 2.0 * height).acos() / tau
  if way == :up { spring_date } else { (1.0 - spring_date).floor_mod(1.0) }
}
