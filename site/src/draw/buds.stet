// A colony begins as one cell, which is too small to see. So it's drawn as a bud, until it has
// outgrown that. Many never do, in a crevice or for lack of lime.
import gpu
import graphics { RenderPass }
import shading { Quad, Vec2, saturate, smoothstep, vec2 }
import ../sim/shapes
import ../sim/world { World }
import ./scene { Scene }
import ./skeletons { Look }

const radius = 2.0

// A colony that has spread this far covers its bud.
const outgrown_size = 3

// Oldest first.
fn budding(world: World) -> List<Size> {
  var ids = List<Size>()
  for id, size in world.corals.sizes {
    if size.count() < outgrown_size { ids.push(id) }
  }

  ids
}

pub fn draw(edit pass: RenderPass, scene: Scene, world: World, looks: [Look]) {
  pass.draw_quads(
    gpu.Buffer.of(budding(world).map(id => looks[id])),
    :alpha,
    look => Quad.square(look.origin, radius + scene.pixel),
    (pixel, look) => {
      at = pixel.position_2d()
      offset = (at - look.origin) / radius
      sunward = saturate(0.4 + offset.dot(vec2(0.3, 0.6)))
      rim = smoothstep(0.75, 1, offset.length())
      skeleton = look.color * (0.4 + sunward * 0.42) * (1 - rim * 0.85)
      alive = look.color.mix(look.tip_color, sunward * 0.4) * (0.7 + sunward * 0.4 - rim * 0.4)
      scene.submerge(skeleton.mix(alive, look.life), at)
        .with_alpha(scene.coverage((offset.length() - 1) * radius))
    },
  )
}

// The colony whose bud is drawn on top at a place.
pub fn colony_at(world: World, at: Vec2) -> Size? {
  budding(world)
    .last_where(id => (at - shapes.center_of(world.reef.colonies[id].origin)).length() < radius)
}
