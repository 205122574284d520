// A humpback whale and her calf, which cruise in from the open sea and pass behind the reef. They
// have no state, since the time alone says where they are.
import gpu
import graphics { RenderPass }
import shading { Quad, Vec2, abs, mix, modulo, saturate, sin, smoothstep, vec2 }
import ./backdrop { Backdrop }
import ./scene { Scene, water_color }

data Whale { at: Vec2, half_length: F32, stroke: F32 }

pub fn draw(edit pass: RenderPass, scene: Scene, backdrop: Backdrop) {
  x = 900 - modulo(scene.time * 6 + 290, 800)
  mother = vec2(x, scene.sea_level - 62 + sin(scene.time * 0.13) * 9)
  pod = [
    Whale { at: mother, half_length: 29, stroke: scene.time * 1.1 },
    Whale { at: mother + vec2(14, 15), half_length: 12, stroke: scene.time * 1.9 },
  ]

  pass.draw_quads(
    gpu.Buffer.of(pod),
    :alpha,
    whale => Quad.square(whale.at, whale.half_length * 1.2),
    (pixel, whale) => {
      at = pixel.position_2d()
      place = (at - whale.at) / whale.half_length
      coverage = smoothstep(0.4, -0.4, outside(place, whale.stroke) * whale.half_length)

      // They fade into the distance as they near the island.
      nearness = smoothstep(160, 330, whale.at.x) * 0.8
      color = water_color(scene.depth(at) + 25) * (0.42 + place.y * 1.3)
      color.max(shading.black).with_alpha(coverage * nearness * backdrop.open_water(scene, at))
    },
  )
}

// The distance outside a whale whose nose is at x = -1, and whose tail is at x = 1.
fn outside(place: Vec2, stroke: F32) -> F32 {
  along = saturate((place.x + 1) / 1.9)
  bent = place - vec2(0, sin(stroke - along * 3) * along * along * 0.13)
  girth = along.sqrt() * (1 - along) * (0.56 - along * 0.22) + 0.012
  body = max(abs(bent.y + girth * 0.25) - girth, abs(place.x + 0.05) - 0.95)
  flipper = fin(bent, vec2(-0.42, -0.15), vec2(-0.02, sin(stroke) * 0.04 - 0.44), 0.06)
  flukes = fin(vec2(bent.x, abs(bent.y)), vec2(0.88, 0), vec2(1.08, 0.11), 0.04)
  dorsal = fin(bent, vec2(0.2, 0.06), vec2(0.33, 0.14), 0.05)
  min(min(body, flipper), min(flukes, dorsal))
}

fn fin(place: Vec2, base: Vec2, tip: Vec2, width: F32) -> F32 {
  along = saturate((place - base).dot(tip - base) / (tip - base).length_squared())
  (place - base.mix(tip, along)).length() - mix(width, 0.006, along * along)
}
