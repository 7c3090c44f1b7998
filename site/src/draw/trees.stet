// Spruces and maples. The maples come into leaf, turn and go bare with the seasons.
import gpu
import graphics { RenderPass }
import shading {
  Quad, Rgb, Rgba, Vec2, fract, mix, noise, random, saturate, sin, smoothstep, srgb, vec2,
}
import ./fields { Fields }
import ./light { Light }
import ./stage { Stage }
import ./surface

// `across` runs from 0.0 to 1.0 over the picture, and `distance` from the waterline to the far
// shore. `seed` is a random number that makes each tree different.
pub data Tree { across: F32, distance: F32, height: F32, seed: F32, is_spruce: Bool }

fn plant(k: Int, distance: F32, height: F32) -> Tree {
  Tree {
    across: random(k * 4),
    distance,
    height: height * (0.6 + random(k * 4 + 1) * 0.6),
    seed: random(k * 4 + 2),
    is_spruce: random(k * 4 + 3) < 0.52,
  }
}

pub fn far_shore() -> List<Tree> { List.filled_by(210, k => plant(k, 1, 5 - F32(k) * 0.008)) }

// These are scattered everywhere, from far to near, and show wherever the land is dry.
pub fn meadow() -> List<Tree> {
  List.filled_by(150, k => {
    nearness = (F32(k) / 150).powi(2)
    plant(k + 1000, 0.95 - nearness * 0.75, 4.8 + nearness * 9)
  })
}

pub fn draw(edit pass: RenderPass, trees: [Tree], fields: Fields, light: Light, stage: Stage) {
  pass.draw_quads(
    gpu.Buffer.of(trees),
    :alpha,
    tree => tree.quad(fields, stage),
    (pixel, tree) => tree.color_at(pixel.uv, light, stage),
  )
}

fn Tree.quad(self, fields: Fields, stage: Stage) -> Quad {
  foot = vec2(@across * stage.size.x, mix(stage.waterline, stage.horizon, @distance))
  shore = surface.inland(foot.x, @distance, fields.ends_at(foot.x / stage.cell.x))
  half = @height / 2 * (if @distance < 1 { smoothstep(0.06, 0.14, shore) } else { 1 })
  Quad { center: foot - vec2(0, half), across: vec2(half, 0), down: vec2(0, half) }
}

// A tree is shaped in a square whose side is 1.0, with its foot at (0, 0) and y running up.
fn Tree.color_at(self, uv: Vec2, light: Light, stage: Stage) -> Rgba {
  up = 1 - uv.y
  lean = light.wind * (0.08 + sin(light.time * 2.6 + @seed * 40) * 0.03)
  at = vec2(uv.x - 0.5 - lean * up * up, up)
  (color, outside) = if @is_spruce { @spruce(at, light) } else { @maple(at, light) }
  hazy = (color * light.sun).mix(light.haze.mix(light.overhead, 0.5), @distance.powi(3) * 0.13)
  hazy.with_alpha(stage.coverage(outside * @height))
}

// This and `maple` give a color, and how far the place is outside the tree.
fn Tree.spruce(self, at: Vec2, light: Light) -> (Rgb, F32) {
  tier = fract(at.y * 6 + at.x.abs() * 3 + @seed)
  boughs = max(at.x.abs() - (0.98 - at.y) * (0.3 - tier * 0.12), 0.08 - at.y)
  if boughs > 0.03 or at.y < 0.08 { return (bark, max(at.x.abs() - 0.02, at.y - 0.2)) }

  needles = srgb(0x1b4a3c).mix(srgb(0x3a7549), saturate(0.3 + at.x * 4 + @seed * 0.3))
  snow = smoothstep(0, 0.1, light.snow * 0.5 - 0.05 - (tier - 0.45).abs() * 1.6 + at.x)
  ((needles * (1.15 - tier * 0.5)).mix(srgb(0xf4f8ff) * 1.15, snow * light.snow), boughs)
}

const bark = srgb(0x4a3a33)

fn Tree.maple(self, at: Vec2, light: Light) -> (Rgb, F32) {
  clumps = noise(at * 9 + vec2(@seed * 90, 0)) * 0.7 + noise(at * 22) * 0.3
  from_crown = ((at - vec2(0, 0.6)) * vec2(1.1, 1)).length()
  crown = from_crown - 0.26 - clumps * 0.14
  foliage = max(crown, (1.1 - clumps - saturate(light.leaves * 1.3 - @seed * 0.3) * 1.2) * 0.2)
  wood = branches(at, @seed)
  if wood < foliage and foliage > 0 { return (bark, wood) }

  green = srgb(0xa9d060).mix(srgb(0x4c9138).mix(srgb(0x7aa93e), @seed), light.leaves.powi(2))
  turned = srgb(0xf0b830).mix(srgb(0xd2401f), @seed)
  leaf = green.mix(turned, smoothstep(0, 0.5, light.autumn - fract(@seed * 7) * 0.45))
  (leaf * max(clumps * 0.6 + at.y * 0.65 + at.x * 0.7, 0.2), foliage)
}

// A tapering trunk, from which branches sweep upward on both sides.
fn branches(at: Vec2, seed: F32) -> F32 {
  trunk = max(at.x.abs() - 0.024 * (1 - at.y), at.y - 0.92)
  fork = at.y - at.x.abs().pow(1.2) * 1.7
  from_branch = (fract(fork * 8 + seed + shading.step(0, at.x) * 0.5) - 0.5).abs() / 14 - 0.005
  reach = max((at - vec2(0, 0.6)).length() - 0.32, 0.24 - fork)
  min(trunk, max(from_branch, reach))
}
