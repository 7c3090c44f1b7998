// What the air carries: streaks of wind, falling leaves and snow. None of them has any state, since
// the time and the wind's drift say where each one is.
import gpu
import graphics { Fragment, RenderPass }
import shading { Quad, Rgba, Vec2, direction, fract, random, sin, smoothstep, srgb, vec2, white }
import ./fields { Fields }
import ./light { Light }
import ./stage { Stage }

type Kind = streak | leaf | flake

// `start` is a random place in the air, from (0, 0) to (1, 1).
pub data Flurry { kind: Kind, start: Vec2, seed: F32 }

pub fn scatter() -> List<Flurry> {
  List.filled_by(520, k => Flurry {
    kind: if k < 70 { :streak } else if k < 140 { :leaf } else { :flake },
    start: vec2(random(k * 3), random(k * 3 + 1)),
    seed: random(k * 3 + 2),
  })
}

pub fn draw(edit pass: RenderPass, flurries: [Flurry], fields: Fields, light: Light, stage: Stage) {
  pass.draw_quads(
    gpu.Buffer.of(flurries),
    :alpha,
    flurry => flurry.quad(fields, light, stage),
    (pixel, flurry) => flurry.color_at(pixel, fields, light, stage),
  )
}

fn Flurry.quad(self, fields: Fields, light: Light, stage: Stage) -> Quad {
  (blown, fallen) = if @kind == :streak {
    (light.drift * 70, F32(0.0))
  } else {
    (light.drift * 26, light.time * 0.07)
  }

  flutter = sin(light.time * (1 + @seed) + @seed * 70)
  x = fract(@start.x + (blown * (0.6 + @seed * 0.8) + flutter) / stage.size.x) * stage.size.x
  down = fract(@start.y + fallen * (0.7 + @start.x * 0.6))
  match @kind {
    :streak => {
      length = if @gustiness(x, fields, stage) > 0 { 14 + @seed * 16 } else { 0 }
      Quad.rectangle(vec2(x, stage.waterline * (0.97 - down * down * 0.7)), vec2(length, 1.3), 0)
    }
    :leaf => {
      shedding = light.autumn * smoothstep(1, 0.8, light.leaves) * smoothstep(0, 0.15, light.leaves)
      size = vec2(1.1, 0.25 + flutter.abs() * 0.4) * smoothstep(0, 0.2, shedding - @seed * 0.8)
      Quad.rectangle(
        vec2(x, stage.waterline * (0.55 + down * 0.44)),
        size * smoothstep(0, 0.15, down),
        flutter * 2,
      )
    }
    :flake => {
      snowing = light.snow * smoothstep(0.22, 0.06, light.sun_height)
      radius = (0.14 + @seed.powi(3) * 0.2) * smoothstep(0, 0.1, snowing - @start.y * 0.9)
      Quad.square(vec2(x, stage.waterline * down * 0.99), radius)
    }
  }
}

// Each streak needs a wind of its own strength to show, so a gale has more of them.
fn Flurry.gustiness(self, x: F32, fields: Fields, stage: Stage) -> F32 {
  smoothstep(0, 0.35, fields.ends_at(x / stage.cell.x).wind.abs() - 0.3 - @seed * 0.7)
}

fn Flurry.color_at(self, pixel: Fragment, fields: Fields, light: Light, stage: Stage) -> Rgba {
  uv = pixel.uv
  roundness = smoothstep(0.5, 0.3, (uv - vec2(0.5, 0.5)).length())
  match @kind {
    :streak => {
      path = 0.5 + sin(uv.x * 6 + @seed * 50 + light.time * 2) * 0.28
      taper = 4 * uv.x * (1 - uv.x)
      line = smoothstep(0.16, 0.03, (uv.y - path).abs()) * taper * taper
      white.with_alpha(line * @gustiness(pixel.position_2d().x, fields, stage) * 0.55)
    }
    :leaf => srgb(0xf2b52e).mix(srgb(0xd4431f), fract(@seed * 13)).with_alpha(roundness)
    :flake => white.with_alpha(roundness * 0.9)
  }
}
