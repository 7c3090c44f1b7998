// What the air carries: streaks of wind, falling leaves and snow. None of them has any state, since
// the time and the wind's drift say where each one is.
import gpu
import graphics { Fragment, RenderPass }
import shading { Quad, Rgba, Vec2, fract, random, sin, smoothstep, srgb, vec2, white }
import ./fields { Fields }
import ./light { Light }
import ./stage { Stage }

type Kind = streak | leaf | flake

// `start` is a random place in the air, from (0, 0) to (1, 1).
pub data Flurry { kind: Kind, start: Vec2, seed: F32 }

pub fn scatter() -> List<Flurry> {
  List.filled_by(520, k => Flurry {
    kind: if k < 70 { :streak } else if k < 140 { :leaf } else { :flake },
    start: vec2(random(k * 3), random(k * 3 + 1)),
    seed: random(k * 3 + 2),
  })
}

pub fn draw(edit pass: RenderPass, flurries: [Flurry], fields: Fields, light: Light, stage: Stage) {
  pass.draw_quads(
    gpu.Buffer.of(flurries),
    :alpha,
    flurry => flurry.quad(fields, light, stage),
    (pixel, flurry) => flurry.color_at(pixel, fields, light, stage),
  )
}

// One that's out of season gets a quad with no size.
fn Flurry.quad(self, fields: Fields, light: Light, stage: Stage) -> Quad {
  match @kind {
    :streak => @streak_quad(fields, light, stage)
    :leaf => @leaf_quad(light, stage)
    :flake => @flake_quad(light, stage)
  }
}

fn Flurry.streak_quad(self, fields: Fields, light: Light, stage: Stage) -> Quad {
  at = vec2(@blown_by(light.drift * 70, stage), stage.waterline * (0.97 - @start.y.powi(2) * 0.7))
  length = if @gustiness(at.x, fields, stage) > 0 { 14 + @seed * 16 } else { 0 }
  Quad.rectangle(at, vec2(length, 1.3), 0)
}

fn Flurry.leaf_quad(self, light: Light, stage: Stage) -> Quad {
  (fallen, flutter) = (@fallen(light), @flutter(light))
  x = @blown_by(light.drift * 26 + flutter, stage)
  shedding = light.autumn * smoothstep(1, 0.8, light.leaves) * smoothstep(0, 0.15, light.leaves)
  scale = smoothstep(0, 0.2, shedding - @seed * 0.8) * smoothstep(0, 0.15, fallen)
  size = vec2(1.1, 0.25 + flutter.abs() * 0.4) * scale
  Quad.rectangle(vec2(x, stage.waterline * (0.55 + fallen * 0.44)), size, flutter * 2)
}

fn Flurry.flake_quad(self, light: Light, stage: Stage) -> Quad {
  x = @blown_by(light.drift * 26 + @flutter(light), stage)
  snowing = light.snow * smoothstep(0.22, 0.06, light.sun_height)
  radius = (0.14 + @seed.powi(3) * 0.2) * smoothstep(0, 0.1, snowing - @start.y * 0.9)
  Quad.square(vec2(x, stage.waterline * @fallen(light) * 0.99), radius)
}

// What leaves by one side of the picture, or reaches the lake, comes back at the opposite edge.
fn Flurry.blown_by(self, distance: F32, stage: Stage) -> F32 {
  fract(@start.x + distance * (0.6 + @seed * 0.8) / stage.size.x) * stage.size.x
}

fn Flurry.fallen(self, light: Light) -> F32 {
  fract(@start.y + light.time * (0.05 + @start.x * 0.04))
}

fn Flurry.flutter(self, light: Light) -> F32 { sin(light.time * (1 + @seed) + @seed * 70) }

// Each streak needs a wind of its own strength to show, so a gale has more of them.
fn Flurry.gustiness(self, x: F32, fields: Fields, stage: Stage) -> F32 {
  smoothstep(0, 0.35, fields.ends_at(x / stage.cell.x).wind.abs() - 0.3 - @seed * 0.7)
}

fn Flurry.color_at(self, pixel: Fragment, fields: Fields, light: Light, stage: Stage) -> Rgba {
  uv = pixel.uv
  roundness = smoothstep(0.5, 0.3, (uv - vec2(0.5, 0.5)).length())
  match @kind {
    :streak => {
      path = 0.5 + sin(uv.x * 6 + @seed * 50 + light.time * 2) * 0.28
      taper = 4 * uv.x * (1 - uv.x)
      line = smoothstep(0.16, 0.03, (uv.y - path).abs()) * taper * taper
      white.with_alpha(line * @gustiness(pixel.position_2d().x, fields, stage) * 0.55)
    }
    :leaf => srgb(0xf2b52e).mix(srgb(0xd4431f), fract(@seed * 13)).with_alpha(roundness)
    :flake => white.with_alpha(roundness * 0.9)
  }
}
