// Schools of fish, which gather over living coral and leave when it dies. They're only scenery, and
// swim just behind the cutaway, so the ground hides them and never blocks them.
import gpu
import graphics { RenderPass }
import math { tau }
import shading { Quad, Rgb, Rgba, Vec2, abs, cos, random, rgb, saturate, sin, smoothstep, vec2 }
import ../rules/section { Spot }
import ../sim/world { World }
import ./backdrop { Backdrop }
import ./scene { Scene }

const fish_per_school = 16
const colonies_per_school = 3

const liveries = [
  (rgb(1, 0.8, 0.02), rgb(1, 0.9, 0.3)),
  (rgb(1, 0.25, 0.03), rgb(1, 1, 1)),
  (rgb(0.01, 0.06, 0.7), rgb(0.02, 0.2, 0.95)),
  (rgb(0.95, 0.95, 0.8), rgb(0.01, 0.02, 0.05)),
]

// `presence` fades from 0 to 1 once there's enough coral to feed it.
data School { center: Vec2, presence: F32 = 0 }

// `whims` are two numbers from 0 to 1 that set its path around the school's center.
data Fish { school: u32, whims: Vec2, color: Rgb, stripe: Rgb }

pub type Shoal { schools: List<School>, fish: gpu.Buffer<Fish> }

pub fn Shoal.new() -> Shoal {
  schools = List.filled(2 * liveries.size, School { center: Vec2.zero() })
  fish = List.filled_by(schools.size * fish_per_school, k => {
    school = k / fish_per_school
    (color, stripe) = liveries[school % liveries.size]
    Fish { school: u32(school), whims: vec2(random(2 * k), random(2 * k + 1)), color, stripe }
  })

  Shoal { schools, fish: gpu.Buffer.of(fish) }
}

pub fn Shoal.update(edit self, world: World, seconds: F32) {
  living = world.corals.living.sorted_by(coral => coral.shape.crown.x)
  for k, edit school in @schools {
    if living.size < (k + 1) * colonies_per_school {
      school.presence = saturate(school.presence - seconds)
      continue
    }

    // Each school keeps to its own part of the reef.
    home = living[(k * 5 + 4) % @schools.size * living.size / @schools.size]
    school.visit(home.shape.crown, world, seconds)
  }
}

// If its home is too far to swim to, it fades away and turns up there.
fn School.visit(edit self, home: Spot, world: World, seconds: F32) {
  x = home.x + 22
  goal = vec2(F32(x), F32(min(max(home.y, world.bed.level(x)) + 20, world.reef.sea_level - 13)))
  if @presence == 0 { @center = goal }
  distance = (goal - @center).length()
  @center += (goal - @center) * (seconds * 8 / max(distance, 12))
  @presence = saturate(@presence + seconds * (if distance < 60 { 0.5 } else { -1 }))
}

pub fn Shoal.draw(self, edit pass: RenderPass, scene: Scene, backdrop: Backdrop) {
  schools = gpu.Buffer.of(@schools)
  pass.draw_quads(
    @fish,
    :alpha,
    fish => fish.quad(schools.items()[fish.school], scene.time),
    (pixel, fish) => {
      color = fish.color_at(pixel.uv, scene.time)
      color.rgb().with_alpha(color.a * backdrop.open_water(scene, pixel.position_2d()))
    },
  )
}

// Each fish swims a loop, and looks shorter as it turns at either end.
fn Fish.quad(self, school: School, time: F32) -> Quad {
  lap = time * 0.33 + F32(@school) * 2 + @whims.x * 1.3
  bob = time * 0.6 + @whims.y * F32(tau)
  offset = vec2(
    sin(lap) * (17 + @whims.y * 9),
    (@whims.y - 0.5) * 13 + sin(bob) * 1.5 + sin(lap * 2) * 2.5,
  )
  heading = vec2(shading.tanh(cos(lap) * 5), cos(lap * 2) * 0.15)
  size = (1.5 + shading.fract(@whims.x * 31) * 0.7) * school.presence
  Quad { center: school.center + offset, across: heading * size, down: vec2(0, size * -0.5) }
}

fn Fish.color_at(self, uv: Vec2, time: F32) -> Rgba {
  along = uv.x
  across = uv.y * 2 - 1 + sin(time * 9 + @whims.x * 50) * (1 - along).powi(3) * 0.3
  body = 0.92 - (along - 0.6).powi(2) * 6
  tail = (0.28 - along) * 2.6
  eye = smoothstep(0.07, 0.04, ((uv - vec2(0.84, 0.42)) * vec2(1, 0.5)).length())
  skin = @color.mix(@stripe, smoothstep(0.2, 0.6, sin(along * 21))) * (1 - eye)
  skin.with_alpha(smoothstep(-0.12, 0.12, max(body, tail) - abs(across)))
}
