// Palms and shrubs, which spring up on any ground that the sea has left. They're only scenery.
import gpu
import graphics { RenderPass }
import shading { Quad, Rgb, Vec2, abs, direction, mix, noise, random, rgb, saturate, sin, vec2 }
import ../rules/section { Column }
import ../sim/world { World }
import ./backdrop { Backdrop }
import ./scene { Scene }

const spacing = 5

// One palm or shrub. `growth` runs from 0 to 1, and `whim` is a number from 0 to 1 that makes each
// one different.
data Sprout { root: Vec2, is_palm: Bool, whim: F32, growth: F32 }

pub type Greenery { all: List<Sprout> }

pub fn Greenery.new(world: World) -> Greenery {
  all = List.filled_by(section.width / spacing, k => Sprout {
    root: root_at(world, k * spacing),
    is_palm: k % 2 == 0 and random(k + 900) < 0.55,
    whim: random(k),
    growth: if is_dry_land(world, k * spacing) { 1 } else { 0 },
  })

  Greenery { all }
}

fn root_at(world: World, x: Column) -> Vec2 { vec2(F32(x), F32(world.bed.levels[x] - 1)) }

fn is_dry_land(world: World, x: Column) -> Bool {
  is_cliff = (world.bed.level(x - 3) - world.bed.level(x + 3)).abs() > 12
  world.bed.levels[x] > world.reef.sea_level + 5 and not is_cliff
}

pub fn Greenery.update(edit self, world: World, seconds: F32) {
  for k, edit sprout in @all {
    rate: F32 = if is_dry_land(world, k * spacing) { 0.1 + sprout.whim * 0.15 } else { -3 }
    sprout.growth = saturate(sprout.growth + rate * seconds)
    sprout.root = root_at(world, k * spacing)
  }
}

pub fn Greenery.draw(self, edit pass: RenderPass, scene: Scene, backdrop: Backdrop) {
  pass.draw_quads(
    gpu.Buffer.of(
      @all.filter(sprout => sprout.growth > 0.02).sorted_by(sprout => not sprout.is_palm)
    ),
    :alpha,
    sprout => sprout.quad(),
    (pixel, sprout) => {
      at = pixel.position_2d()
      place = (at - sprout.root) / sprout.size()
      (color, outside) = if sprout.is_palm {
        sprout.palm(place, scene.time)
      } else {
        sprout.shrub(place)
      }

      color.with_alpha(scene.coverage(max(outside * sprout.size(), backdrop.under_bed(at) - 0.6)))
    },
  )
}

// Each sprout is shaped in units of its own size, from its root.
fn Sprout.size(self) -> F32 {
  @growth.sqrt() * (if @is_palm { 17 + @whim * 11 } else { 4.5 + @whim * 5 })
}

fn Sprout.quad(self) -> Quad {
  Quad.rectangle(@root + vec2(0, 0.3) * @size(), vec2(2.4, 2.6) * @size(), 0)
}

// These two return a color, and the distance outside the sprout.
fn Sprout.shrub(self, place: Vec2) -> (Rgb, F32) {
  leaves = noise(place * 7 + @whim * 50)
  green = rgb(0.1, 0.36, 0.04).mix(rgb(0.3, 0.48, 0.05), shading.fract(@whim * 17))
  color =
    rgb(0.008, 0.07, 0.035).mix(green, saturate(place.dot(vec2(0.45, 0.8)) + leaves * 0.7 - 0.35))
  (color, place.length() - 0.78 - leaves * 0.3)
}

fn Sprout.palm(self, place: Vec2, time: F32) -> (Rgb, F32) {
  sway = sin(time * 0.9 + @whim * 30) * 0.025
  lean = shading.fract(@whim * 13) * 0.45 - 0.08 + sway
  trunk = max(abs(place.x - lean * place.y * place.y) - mix(0.034, 0.018, place.y), place.y - 1)
  var color = rgb(0.26, 0.15, 0.08) * (0.85 + sin(place.y * 110) * 0.15), outside = trunk
  for k in 0..9 {
    angle = F32(k) * 0.46 - 0.3 + sway * 3 + sin(F32(k) * 5 + @whim * 40) * 0.1
    from_frond = frond(place - vec2(lean, 1), angle)
    if from_frond < max(outside, 0) {
      color =
        rgb(0.015, 0.13, 0.04).mix(rgb(0.2, 0.46, 0.05), saturate(sin(angle + 0.6) * 0.6 + 0.4))
    }

    outside = min(outside, from_frond)
  }

  (color, outside)
}

// The distance outside a frond that leaves the palm's crown at this angle, and droops.
fn frond(offset: Vec2, angle: F32) -> F32 {
  straightened = (offset + vec2(0, offset.x * offset.x * 1.5)) * vec2(1, 1.25)
  local = straightened.rotate(direction(-angle))
  along = local.x / 0.46
  half_width = along * (1 - along) * (0.14 + sin(along * 44 - abs(local.y) * 90) * 0.035)
  abs(local.y) - half_width
}
