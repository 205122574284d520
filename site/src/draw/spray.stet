// Drops of spray, which each wave throws up where it breaks.
import gpu
import graphics { RenderPass }
import math { tau }
import shading { Quad, Vec3, fract, random, smoothstep, vec2, vec3 }
import ../rules/section
import ./backdrop { Backdrop }
import ./scene { Scene }
import ./water

// A drop is three random numbers, which say where it starts, and how high and how far it flies.
pub type Spray { drops: gpu.Buffer<Vec3> }

pub fn Spray.new() -> Spray {
  drops = List.filled_by(4000, k => vec3(random(3 * k), random(3 * k + 1), random(3 * k + 2)))
  Spray { drops: gpu.Buffer.of(drops) }
}

pub fn Spray.draw(self, edit pass: RenderPass, scene: Scene, backdrop: Backdrop) {
  pass.draw_quads(
    @drops,
    :alpha,
    drop => {
      x = drop.x * F32(section.width)
      is_wet = backdrop.under_bed(vec2(x, scene.sea_level)) < 0
      force: F32 = if is_wet { backdrop.profile(x).breaking } else { 0 }
      flight = fract(water.wave_phase(scene, x) / F32(tau) - 0.2)
      arc = vec2(-flight * (4 + drop.z * 22), flight * (1 - flight) * drop.y * drop.y * 52 + 1)
      Quad.square(
        vec2(x, scene.sea_level) + arc * force,
        force * (1 - flight) * (1.15 - drop.y * 0.6),
      )
    },
    (pixel, _) => shading.white.with_alpha(smoothstep(0.5, 0.3, (pixel.uv - 0.5).length()) * 0.9),
  )
}
