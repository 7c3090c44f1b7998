// Pondweed, which roots wherever the bed is shallow enough for light, and dies back in winter.
import gpu
import graphics { RenderPass }
import shading { Quad, Rgba, Vec2, fract, random, sin, smoothstep, srgb, vec2 }
import ../sim/basin
import ../sim/world { World }
import ./fields { Fields }
import ./light { Light }
import ./stage { Stage }

const count = 130
const deepest_root: F32 = 11

data Weed { root: Vec2, height: F32, lean: F32, seed: F32 }

pub fn draw(edit pass: RenderPass, world: World, fields: Fields, light: Light, stage: Stage) {
  pass.draw_quads(
    gpu.Buffer.of(List.filled_by(count, k => grow(k, world, light, stage))),
    :alpha,
    weed => Quad.rectangle(weed.root - vec2(0, weed.height / 2), vec2(weed.height, weed.height), 0),
    (pixel, weed) => weed.color_at(pixel.position_2d(), fields, light, stage),
  )
}

fn grow(k: Int, world: World, light: Light, stage: Stage) -> Weed {
  x = (F32(k) + random(k)) / F32(count) * F32(basin.width)
  (depth, seed) = (F32(world.basin.depth_at(F64(x))), random(k + count))
  room = min(depth * 0.8, 4.5) * smoothstep(deepest_root, deepest_root * 0.6, depth)
  (current, _) = world.currents.velocity(F64(x), F64(depth - room))
  Weed {
    root: stage.from_cells(vec2(x, depth + 0.3)),
    height: room * stage.cell.y * (0.45 + seed * 0.6) * (0.4 + light.leaves * 0.6),
    lean: (F32(current) * 4).clamp(-0.28, 0.28),
    seed,
  }
}

// The stem swells into a pair of leaves at each joint.
fn Weed.color_at(self, at: Vec2, fields: Fields, light: Light, stage: Stage) -> Rgba {
  up = shading.saturate((@root.y - at.y) / max(@height, 0.01))
  sway = @lean * up * up + sin(up * 4 - light.time * 1.3 + @seed * 40) * up * 0.06
  off_stem = (at.x - @root.x - sway * @height).abs()
  leaf = sin(fract((@root.y - at.y - off_stem * 1.2) * 1.1 + @seed) * 3.14).powi(3)
  outside = off_stem - (0.06 + leaf * 0.42) * smoothstep(1, 0.8, up) + smoothstep(0.9, 1, up) * 0.1
  green = srgb(0x1d5c36).mix(srgb(0x4f9a3a), up * 0.7 + @seed * 0.3)
  color = srgb(0x5d6238).mix(green, light.leaves)
  color.with_alpha(stage.coverage(outside) * fields.wetness(at, stage))
}
