// The sky, its clouds, and the far side of the island.
import shading { Rgb, Vec2, abs, exp, noise, rgb, saturate, smoothstep, vec2 }
import ./scene { Scene, billows }

const sun = vec2(500, 345)

pub fn color_at(scene: Scene, at: Vec2) -> Rgb {
  altitude = max(at.y - scene.sea_level, 0)
  from_sun = (at - sun).length()
  air = rgb(0.05, 0.29, 0.78)
    .mix(rgb(0.36, 0.7, 0.92), exp(altitude / -130))
    .mix(rgb(0.9, 0.78, 0.68), exp(altitude / -24) * 0.85)
  sunlit = air
    .mix(rgb(1.1, 1, 0.8), exp(from_sun / -38) * 0.9)
    .mix(rgb(1.2, 1.1, 0.95), smoothstep(9, 7, from_sun))
  with_ridges(scene, at, with_clouds(scene, at, sunlit))
}

fn cloudiness(at: Vec2) -> F32 {
  billows(at * vec2(0.009, 0.034)) * 0.86 + billows(at * vec2(0.07, 0.1)) * 0.14
}

// A cloud is bright wherever it thins out toward the sun.
fn with_clouds(scene: Scene, at: Vec2, behind: Rgb) -> Rgb {
  drifted = at + vec2(scene.time * 1.6 + 300, 0)
  thickness = cloudiness(drifted)
  sunward = saturate(0.6 + (thickness - cloudiness(drifted + vec2(2, 4))) * 8)
  cloud = rgb(0.66, 0.7, 0.86).mix(rgb(1.05, 1, 0.94), sunward)
  behind.mix(cloud, smoothstep(0.58, 0.68, thickness) * smoothstep(0, 40, at.y - scene.sea_level))
}

// The skyline of a ridge behind the section. Ridge 0 is the farthest.
pub fn ridge_height(x: F32, ridge: F32) -> F32 {
  crags = abs(billows(vec2(x * 0.014, ridge * 7 + 2)) - 0.5) * -64
  40
    + exp(abs(x - 105 + ridge * 45) / (ridge * 10 - 270)) * (300 + ridge * 12)
    + crags
    - smoothstep(380, 900, x) * 130
}

fn with_ridges(scene: Scene, at: Vec2, behind: Rgb) -> Rgb {
  var color = behind
  for k in 0..3 {
    ridge = F32(k)
    below = ridge_height(at.x, ridge) - at.y
    gullies = noise(vec2((at.x - below * 0.4) * 0.09, at.y * 0.014 + ridge * 5))
    forest = rgb(0.03, 0.17, 0.13).mix(rgb(0.12, 0.33, 0.13), gullies * billows(at * 0.3) * 1.6)
    mist = 0.66 - ridge * 0.22 + smoothstep(0, 70, below) * 0.24
    color = color.mix(forest.mix(rgb(0.27, 0.54, 0.76), mist), scene.coverage(-below))
  }

  color
}
