// Larvae, as glowing specks in the color of their kind.
import gpu
import graphics { RenderPass }
import shading { Quad, Rgb, Vec2, exp, smoothstep }
import ../sim/larvae { Larva, lifetime }
import ./scene { Scene }
import ./skeletons

data Speck { at: Vec2, tail: Vec2, color: Rgb, strength: F32 }

fn speck_for(larva: Larva) -> Speck {
  Speck {
    at: larva.at,
    tail: larva.velocity.normalize_or_zero() * -1.2,
    color: skeletons.color_of(larva.kind),
    strength: smoothstep(F32(lifetime), F32(lifetime - 70), F32(larva.age)),
  }
}

pub fn draw(edit pass: RenderPass, scene: Scene, adrift: [Larva]) {
  pass.draw_quads(
    gpu.Buffer.of(adrift.map(speck_for)),
    :alpha,
    speck => Quad.square(speck.at, 2.6),
    (pixel, speck) => {
      from_head = (pixel.position_2d() - speck.at).length()
      from_tail = (pixel.position_2d() - speck.at - speck.tail * 0.6).length()
      body = scene.coverage(min(from_head - 0.7, from_tail - 0.42))
      glow = exp(from_head * from_head * -0.6) * 0.55
      speck.color.mix(shading.white, smoothstep(0.5, 0.1, from_head) * 0.8)
        .with_alpha(max(body, glow) * speck.strength)
    },
  )
}
