// Larvae, as glowing specks in the color of their kind.
import gpu
import graphics { RenderPass }
import shading { Quad, Rgb, Vec2, exp, smoothstep }
import ../rules/reef { Reef }
import ../sim/larvae { Larva, lifetime }
import ../sim/shapes
import ./scene { Scene }
import ./skeletons

data Speck { at: Vec2, tail: Vec2, color: Rgb, strength: F32 }

fn speck_for(larva: Larva) -> Speck {
  Speck {
    at: larva.at,
    tail: larva.velocity.normalize_or_zero() * -1.5,
    color: skeletons.color_of(larva.kind),
    strength: smoothstep(F32(lifetime), F32(lifetime - 70), F32(larva.age)),
  }
}

pub fn draw(edit pass: RenderPass, scene: Scene, adrift: [Larva]) {
  pass.draw_quads(
    gpu.Buffer.of(adrift.map(speck_for)),
    :alpha,
    speck => Quad.square(speck.at, 2.6),
    (pixel, speck) => {
      offset = pixel.position_2d() - speck.at
      from_head = offset.length()
      along = shading.saturate(offset.dot(speck.tail) / 2.2)
      body = scene.coverage((offset - speck.tail * along).length() - 0.68 + along * 0.52)
      glow = exp(from_head * from_head * -0.6) * 0.55
      speck.color.mix(shading.white, smoothstep(0.5, 0.1, from_head) * 0.8)
        .with_alpha(max(body, glow) * speck.strength)
    },
  )
}

const ring_years = 36

// `spread` runs from 0 to 1 as the ring widens, and `fade` as it fades.
data Ring { at: Vec2, color: Rgb, spread: F32, fade: F32 }

// A new colony is too small to notice, so a ring spreads from each larva that has just settled. A
// planted one's is wide from the start, since the world may be paused.
pub fn draw_arrivals(edit pass: RenderPass, reef: Reef, planted: [Size]) {
  first = reef.colonies.partition_point(colony => colony.settled <= reef.year - ring_years)
  var rings = List<Ring>()
  for id in first..reef.colonies.size {
    colony = reef.colonies[id]
    fade = F32(reef.year - colony.settled) / F32(ring_years)
    rings.push(Ring {
      at: shapes.center_of(colony.origin),
      color: skeletons.color_of(colony.kind).mix(shading.white, 0.3),
      spread: if planted.has(id) { 1 } else { fade },
      fade,
    })
  }

  pass.draw_quads(
    gpu.Buffer.of(rings),
    :alpha,
    ring => Quad.square(ring.at, 1 + ring.spread.sqrt() * 7),
    (pixel, ring) => {
      off_ring = ((pixel.uv - 0.5).length() - 0.42).abs()
      ring.color.with_alpha(smoothstep(0.06, 0, off_ring) * (1 - ring.fade))
    },
  )
}
