// Where things go in the picture. The sky is at the top, and ends at the far shore. Below that the
// lake's surface comes toward the viewer, as far as the waterline, where the cutaway begins.
// The picture's shorter side is 100 units long, and the lake's cells stretch to fill it.
import shading { Camera2d, Vec2, mix, saturate, vec2 }
import ../sim/basin

// How far down the sky the sun is, in midwinter and in midsummer.
const lowest_sun: F32 = 0.68
const highest_sun: F32 = 0.16

// `cell` is the size of one of the lake's cells, and `pixel` of one of the screen's pixels.
pub data Stage { size: Vec2, horizon: F32, waterline: F32, cell: Vec2, pixel: F32 }

pub fn Stage.new(pixels_wide: Int, pixels_high: Int) -> Stage {
  pixel = 100.0 / F32(max(min(pixels_wide, pixels_high), 1))
  size = vec2(F32(max(pixels_wide, 1)), F32(max(pixels_high, 1))) * pixel
  cell = vec2(size.x / F32(basin.width), size.y * 0.55 / F32(basin.max_depth))
  Stage { size, horizon: size.y * 0.34, waterline: size.y * 0.42, cell, pixel }
}

pub fn Stage.camera(self) -> Camera2d { Camera2d { top_left: Vec2.zero(), size: @size } }

pub fn Stage.to_cells(self, at: Vec2) -> Vec2 { (at - vec2(0, @waterline)) / @cell }

pub fn Stage.from_cells(self, cells: Vec2) -> Vec2 { cells * @cell + vec2(0, @waterline) }

// A place in cells, from (0, 0) to (1, 1) across a picture of any shape.
pub fn share_of_picture(cells: Vec2) -> Vec2 {
  stage = Stage(1, 1)
  stage.from_cells(cells) / stage.size
}

// The sun climbs to the left as the year warms, and comes back down the same way.
pub fn Stage.sun_place(self, height: F32) -> Vec2 {
  vec2(@size.x * mix(0.78, 0.71, height * height), @horizon * mix(lowest_sun, highest_sun, height))
}

pub fn Stage.sun_height_at(self, at: Vec2) -> F32 {
  (at.y / @horizon - lowest_sun) / (highest_sun - lowest_sun)
}

// How much of a pixel is covered by a shape whose edge is this far away. It's negative inside.
pub fn Stage.coverage(self, distance: F32) -> F32 { saturate(0.5 - distance / (@pixel * 1.3)) }
