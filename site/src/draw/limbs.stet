// Branches and plates, which are drawn a segment at a time.
import gpu
import graphics { RenderPass }
import shading { Quad, Rgb, Rgba, Vec2, mix, noise, saturate, smoothstep, vec2 }
import ../sim/shapes { Segment }
import ./scene { Scene }
import ./skeletons { Look }

pub type Coat = outline | body

pub fn draw(
  edit pass: RenderPass,
  scene: Scene,
  looks: gpu.Buffer<Look>,
  segments: gpu.Buffer<Segment>,
  coat: Coat,
) {
  pass.draw_quads(
    segments,
    :alpha,
    segment => Quad.stroke(segment.from, segment.to, 1.5 + scene.pixel),
    (pixel, segment) => {
      look = try looks.items().get(segment.colony)
      color_at(scene, look, segment, coat, pixel.position_2d())
    },
  )
}

fn color_at(scene: Scene, look: Look, segment: Segment, coat: Coat, at: Vec2) -> Rgba {
  span = segment.to - segment.from
  along = saturate((at - segment.from).dot(span) / span.length_squared())
  radius = mix(1.05, if look.kind == :plate { 0.5 } else { 0.62 }, segment.reach)
  outside = (at - segment.from - span * along).length() - radius
  if coat == :outline {
    return scene.submerge(look.color * 0.12, at)
      .with_alpha(scene.coverage(outside - 0.3) * (1 - look.life * 0.75))
  }

  // Shading goes by the distance across the limb alone, so that its joints don't show.
  side = span.normalize_or_zero().perpendicular()
  sunward = saturate(0.55 + (at - segment.from).dot(side) / radius * side.dot(vec2(0.35, 0.55)))
  scene.submerge(surface(look, segment.reach, sunward, at), at).with_alpha(scene.coverage(outside))
}

fn surface(look: Look, reach: F32, sunward: F32, at: Vec2) -> Rgb {
  pores = smoothstep(0.6, 0.85, noise(at * 2.6))
  skeleton = look.color.mix(look.tip_color, reach * sunward * 0.3)
    * (0.3 + sunward * 0.42 + reach * 0.14 - pores * 0.1)
  alive = look.color.mix(look.tip_color, reach.powi(4) + pores * 0.25) * (0.62 + sunward * 0.6)
  skeleton.mix(alive, look.life)
}
