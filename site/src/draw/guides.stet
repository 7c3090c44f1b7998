// Marks that show what a drag would do: the sun's track, and a ring for the spade.
import gpu
import graphics { RenderPass }
import shading { Quad, Vec2, white }
import ./stage { Stage }

// A ring that's no wider than its line is a dot.
data Ring { at: Vec2, radius: F32, opacity: F32 }

const track_dots = 12

pub fn draw(edit pass: RenderPass, is_at_sun: Bool, spade_at: Vec2?, stage: Stage) {
  var rings = List.filled_by(track_dots + 1, k => Ring {
    at: stage.sun_place(F32(k) / F32(track_dots)),
    radius: 0.06,
    opacity: if is_at_sun { 0.9 } else { 0.3 },
  })

  if spade_at is some(at) { rings.push(Ring { at, radius: 3, opacity: 0.7 }) }
  pass.draw_quads(
    gpu.Buffer.of(rings),
    :alpha,
    ring => Quad.square(ring.at, ring.radius + 1),
    (pixel, ring) => {
      from_line = ((pixel.position_2d() - ring.at).length() - ring.radius).abs()
      white.with_alpha(stage.coverage(from_line - 0.12) * ring.opacity)
    },
  )
}
