// Branches and plates, which are drawn a segment at a time.
import gpu
import graphics { RenderPass }
import shading { Quad, Rgb, Rgba, Vec2, mix, noise, saturate, sin, smoothstep, vec2 }
import ../sim/shapes { Segment }
import ./scene { Scene }
import ./skeletons { Look }
import ./water

pub type Coat = outline | body

// No part of a limb is drawn farther than this from its spine.
pub const thickest = 3.4

const outline_width = 0.3

pub fn draw(
  edit pass: RenderPass,
  scene: Scene,
  looks: gpu.Buffer<Look>,
  segments: gpu.Buffer<Segment>,
  coat: Coat,
) {
  pass.draw_quads(
    segments,
    :alpha,
    segment => Quad.stroke(segment.from, segment.to, thickest + scene.pixel),
    (pixel, segment) => {
      look = try looks.items().get(segment.colony)
      color_at(scene, look, segment, coat, pixel.position_2d())
    },
  )
}

// Whether this coat of a segment is drawn over a place.
pub fn covers(look: Look, segment: Segment, coat: Coat, at: Vec2) -> Bool {
  (outside, _) = limb(look, segment, at)
  outside < if coat == :outline { outline_width } else { 0 }
}

fn color_at(scene: Scene, look: Look, segment: Segment, coat: Coat, at: Vec2) -> Rgba? {
  (outside, sunward) = limb(look, segment, at)
  if outside > outline_width + scene.pixel { return none }
  if coat == :outline {
    strength = scene.coverage(outside - outline_width) * (1 - look.life * 0.75)
    return scene.submerge(look.color * 0.1, at).with_alpha(strength)
  }

  color =
    surface(look, segment.reach, sunward, at) * (1 + water.caustics(scene, at) * look.life * 0.5)
  scene.submerge(color, at).with_alpha(scene.coverage(outside))
}

fn from_spine(segment: Segment, at: Vec2) -> Vec2 {
  span = segment.to - segment.from
  at - segment.from - span * saturate((at - segment.from).dot(span) / span.length_squared())
}

// These three return the distance outside the limb, and how much that part faces the sun. Shading
// goes by the distance across the limb alone, so that its joints don't show.
fn limb(look: Look, segment: Segment, at: Vec2) -> (F32, F32) {
  if look.kind == :plate { plate(look, segment, at) } else { branch(segment, at) }
}

fn branch(segment: Segment, at: Vec2) -> (F32, F32) {
  radius = mix(1.05, 0.62, segment.reach)
  sunward = 0.55 + toward_sun(segment, at) / radius
  (from_spine(segment, at).length() - radius, saturate(sunward))
}

// A plate has a thin, bright top, and a ribbed underside that thickens toward its stalk.
fn plate(look: Look, segment: Segment, at: Vec2) -> (F32, F32) {
  belly = mix(2.3, 0, segment.reach)
  lifted = at + vec2(0, shading.clamp(segment.to.y - at.y, 0, belly))
  from_stalk = at - look.origin + vec2(0, 5)
  ribs = sin(from_stalk.x.atan2(from_stalk.y + 0.0001) * 38) * 0.13
  sunward = mix(0.16 + ribs, 1, smoothstep(-0.45, -0.1, toward_sun(segment, at)))
  (from_spine(segment, lifted).length() - mix(0.85, 0.6, segment.reach), sunward)
}

fn toward_sun(segment: Segment, at: Vec2) -> F32 {
  side = (segment.to - segment.from).normalize_or_zero().perpendicular()
  (at - segment.from).dot(side) * side.dot(vec2(0.35, 0.55))
}

fn surface(look: Look, reach: F32, sunward: F32, at: Vec2) -> Rgb {
  pores = smoothstep(0.6, 0.85, noise(at * 2.6))
  skeleton = look.color.mix(look.tip_color, reach * sunward * 0.3)
    * (0.3 + sunward * 0.42 + reach * 0.14 - pores * 0.1)
  alive = look.color.mix(look.tip_color, reach.powi(4) + pores * 0.25) * (0.62 + sunward * 0.6)
  skeleton.mix(alive, look.life)
}
