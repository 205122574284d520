// A domed coral, cut through to show its growth bands.
import shading { Quad, Rgb, Rgba, Vec2, cos, floor, log2, noise, saturate, smoothstep, vec2 }
import ../rules/reef { Reef }
import ../sim/shapes
import ./scene { Scene }
import ./skeletons { Look }
import ./tiles { Tiles, share_in }
import ./water

// No part of a dome of this size is drawn farther from its origin.
pub fn radius(size: F32) -> F32 { size * 1.1 + 2 }

pub fn quad(look: Look) -> Quad { Quad.square(look.origin, radius(look.size)) }

// Where a place is in a dome. `outside` is its distance beyond the dome's surface.
data Place { layer: F32, angle: F32, polyps: F32, outside: F32 }

// `share` is how much of the ground around the place this colony built.
fn place_in(look: Look, share: F32, at: Vec2) -> Place {
  offset = at - look.origin
  layer = shapes.dome_layer(offset, look.origin)
  angle = offset.y.atan2(offset.x + 0.0001)
  polyps = cos(angle * (floor(look.size) * 4 + 6)) * 0.16 * look.life

  // It ends at its newest layer, or sooner where something was in its way.
  outside = max(layer - look.size - 0.5 + polyps, (0.16 - share) * 2)
  Place { layer, angle, polyps, outside }
}

pub fn covers(reef: Reef, look: Look, at: Vec2) -> Bool {
  place_in(look, share_in(reef, look.id, at), at).outside < 0
}

pub fn color_at(scene: Scene, tiles: Tiles, look: Look, at: Vec2) -> Rgba? {
  Place { layer, angle, polyps, outside } = place_in(look, tiles.share_of(look.id, at), at)
  coverage = scene.coverage(outside) * smoothstep(0.32, 0.2, outside)
  if coverage == 0 { return none }

  sunward = saturate(0.5 + (at - look.origin).dot(vec2(0.25, 0.6)) / (look.size + 1))
  skeleton = banded(look, layer, angle) * (0.42 + sunward * 0.5)
  outlined = skeleton * (0.3 + smoothstep(-0.1, -0.8, outside) * 0.7)
  flesh = smoothstep(-2, -0.7, layer - look.size - 0.5)
  alive = (skeleton * 1.15).mix(look.color.mix(look.tip_color, 0.26 - polyps * 1.5), flesh)
  scene.submerge(outlined.mix(alive * (1 + water.caustics(scene, at) * 0.4), look.life), at)
    .with_alpha(coverage)
}

// Each polyp leaves a tube behind it, and the tubes split as the dome widens.
fn banded(look: Look, layer: F32, angle: F32) -> Rgb {
  band = smoothstep(0.3, 0.7, noise(vec2(layer * 0.95, look.origin.x)))
  tubes = cos(angle * 7 * F32(2).pow(floor(log2(layer + 1))))
  (look.color * look.color.mix(shading.white, 0.4) * 0.72).mix(
    look.color.mix(look.tip_color, 0.2),
    band,
  ) * (0.92 + tubes * 0.1)
}
