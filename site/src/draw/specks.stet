// Draws the motes. Each is stretched along its path, so fast water shows as streaks.
import gpu
import graphics { Fragment, RenderPass }
import shading { Quad, Rgba, Vec2, exp, random, smoothstep, srgb, vec2 }
import ../sim/motes { Kind, Motes }
import ./fields { Fields }
import ./lens { Lens }
import ./light { Light }
import ./stage { Stage }
import ./trail { TrailPlace, place_on_trail }

// `trail` goes from where the speck is to where it was a moment ago.
data Speck { kind: Kind, at: Vec2, trail: Vec2, strength: F32, seed: F32 }

pub fn draw(
  edit pass: RenderPass,
  motes: Motes,
  lens: Lens,
  fields: Fields,
  light: Light,
  stage: Stage,
) {
  var specks = List<Speck>()
  for k, mote in motes.all {
    // Green would spoil another lens's colors, so there only the glints are left to show the flow.
    if mote.strength < 0.02 or (lens != :natural and mote.kind != :glint) { continue }
    specks.push(Speck {
      kind: mote.kind,
      at: stage.from_cells(vec2(F32(mote.x), F32(mote.y))),
      trail: vec2(F32(mote.across), F32(mote.down)) * stage.cell * -14,
      strength: F32(mote.strength),
      seed: random(k),
    })
  }

  pass.draw_quads(
    gpu.Buffer.of(specks),
    :alpha,
    speck => Quad.stroke(speck.at, speck.at + speck.trail + vec2(0.001, 0), speck.radius()),
    (pixel, speck) => speck.color_at(pixel.position_2d(), fields, light, stage),
  )
}

fn Speck.radius(self) -> F32 {
  match @kind {
    :cloud => 2.5 + @seed * 3.5
    :alga => 0.16 + @seed * 0.2
    :debris => 0.18 + @seed * 0.16
    :glint => 0.13 + @seed.powi(3) * 0.14
  }
}

fn Speck.color_at(self, at: Vec2, fields: Fields, light: Light, stage: Stage) -> Rgba {
  TrailPlace { along, nearness } = place_on_trail(at, @at, @trail, @radius())
  dot = smoothstep(0, 0.6, nearness) * (1 - along * 0.85)
  daylight = 0.3 + exp(-stage.to_cells(at).y * 0.08) * 0.7
  color = match @kind {
    :cloud => (srgb(0x7cc030).mix(srgb(0x4a9e3c), @seed) * daylight).with_alpha(
      smoothstep(0, 1, nearness) * 0.5
    )
    :alga => (srgb(0xc8f060) * daylight).with_alpha(dot * 0.85)
    :debris => srgb(0x9c8a48).with_alpha(dot * 0.9)
    :glint =>
      srgb(0xd8f4ff).with_alpha(dot * (0.3 + shading.sin(light.time * 2 + @seed * 99) * 0.1))
  }

  color.rgb().with_alpha(color.a * @strength * fields.wetness(at, stage))
}
