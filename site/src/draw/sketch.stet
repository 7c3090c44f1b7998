// Builds up one pixel of a small figure, by painting shapes over each other.
import shading { Rgb, Rgba, Vec2, saturate, transparent }
import ./stage { Stage }

// `at` is the pixel's place in the figure, and `color` is premultiplied by its alpha.
pub data Sketch { at: Vec2, stage: Stage, color: Rgba = transparent }

// `outside` is how far the pixel is from the shape.
pub fn Sketch.shape(edit self, color: Rgb, outside: F32) {
  @color = @color.mix(color.opaque(), @stage.coverage(outside))
}

// A straight line with round ends.
pub fn Sketch.line(edit self, color: Rgb, from: Vec2, to: Vec2, radius: F32) {
  along = saturate((@at - from).dot(to - from) / max((to - from).length_squared(), 0.0001))
  @shape(color, (@at - from.mix(to, along)).length() - radius)
}

pub fn Sketch.box(edit self, color: Rgb, center: Vec2, half_size: Vec2) {
  outside = (@at - center).map(shading.abs) - half_size
  @shape(color, max(outside.x, outside.y))
}
