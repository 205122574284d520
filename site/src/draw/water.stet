// The sea: its waves, and the sunbeams under them.
import shading { Rgb, Vec2, abs, direction, exp, noise, rgb, sin, smoothstep, vec2 }
import ./scene { Scene, billows, water_color }
import ./sky

// `strength` is the share of the ocean's waves that gets to a place, and `breaking` is how hard
// they break there. Both run from 0 to 1.
pub data Waves { strength: F32, breaking: F32 }

// The angle that the swell has reached in its cycle. It rolls in from the right.
pub fn wave_phase(scene: Scene, x: F32) -> F32 { x * 0.12 + scene.time * 1.9 }

pub fn surface_height(scene: Scene, x: F32, waves: Waves) -> F32 {
  swell = exp(sin(wave_phase(scene, x))) - 1.2 + sin(x * 0.047 + scene.time * 1.1) * 0.5
  ripples = sin(x * 0.6 + scene.time * 2.7) * 0.12
  scene.sea_level + swell * (waves.strength * 1.1 + waves.breaking * 0.9) + ripples
}

pub fn color_at(scene: Scene, at: Vec2, waves: Waves) -> Rgb {
  depth = scene.depth(at)
  lagoon = rgb(0.07, 0.26, 0.1) * ((1 - waves.strength) * exp(depth / -45))
  far_slope = smoothstep(-1, 4, sky.ridge_height(at.x, 0) - at.y) * smoothstep(0, 50, depth)
  beams = rgb(0.1, 0.3, 0.28) * (sunbeams(scene, at) * exp(depth / -60))
  water = water_color(depth) * (1 - far_slope * 0.16)
    + lagoon
    + beams
    + rgb(0.1, 0.2, 0.22) * motes(scene, at)
  water.mix(rgb(0.95, 1, 1), foam(scene, at, waves))
}

fn sunbeams(scene: Scene, at: Vec2) -> F32 {
  across = at.x + scene.depth(at) * 0.28
  noise(vec2(across * 0.05, scene.time * 0.2)).powi(2)
    * noise(vec2(across * 0.17, scene.time * 0.45))
}

// Flecks of drifting plankton, one or none to each square of a grid.
fn motes(scene: Scene, at: Vec2) -> F32 {
  place =
    (at + vec2(scene.time * 1.2 + sin(at.y * 0.04 + scene.time * 0.5) * 2, scene.time * 0.5)) / 11
  square = place.map(shading.floor)
  jitter = vec2(noise(square * 3), noise(square * 5 + 40))
  smoothstep(0.05, 0.01, (place - square - 0.1 - jitter * 0.8).length()) * noise(square * 7).powi(3)
}

fn foam(scene: Scene, at: Vec2, waves: Waves) -> F32 {
  below = surface_height(scene, at.x, waves) - at.y
  if below > 14 { return 0 }
  churned = 0.7 + waves.breaking * (6.5 + sin(wave_phase(scene, at.x) - 0.7) * 5)
  bubbles = billows(at * 0.55 + vec2(scene.time * 2.4, scene.time * -0.8))
  smoothstep(1, 0.2, below / churned + (bubbles - 0.5) * 1.3) * 0.85
}

// The net of bright lines that waves focus sunlight into, from 0 to 1.
pub fn caustics(scene: Scene, at: Vec2) -> F32 {
  (place, drift) = (at * 0.16, vec2(0.5, 0.3) * scene.time)
  gap = abs(noise(place + drift) - noise(place.rotate(direction(1)) * 1.3 - drift))
  (1 - gap).powi(8) * exp(scene.depth(at) / -50)
}
