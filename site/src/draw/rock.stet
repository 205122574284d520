// The cut faces of the volcano and of the silt that lies on it. In each function, `below` is how
// far under that surface the place is.
import shading { Rgb, Vec2, abs, exp, floor, fract, noise, rgb, smoothstep, vec2 }
import ./scene { billows }

// Lava flows lie one on another, with beds of red cinders and pale ash between them.
pub fn color_at(at: Vec2, below: F32) -> Rgb {
  flows = (at.y + at.x * 0.42) * 0.055 - below * 0.045 + billows(at * vec2(0.011, 0.026)) * 2.6
  flow = noise(vec2(floor(flows) * 7, 3))
  basalt = rgb(0.02, 0.018, 0.04).mix(rgb(0.06, 0.04, 0.07), fract(flow * 9))
  bed = basalt
    .mix(rgb(0.11, 0.04, 0.042), smoothstep(0.72, 0.8, flow))
    .mix(rgb(0.14, 0.09, 0.075), smoothstep(0.18, 0.1, flow))
  seam = 0.55 + smoothstep(0, 0.1, fract(flows)) * 0.25 + fract(flows) * 0.4
  bubbles = smoothstep(0.78, 0.88, noise(at.rotate(vec2(0.8, 0.5)))) * fract(flows)
  grain = 0.8 + billows(at * 0.7) * 0.4 - bubbles * 0.5
  stone = (bed * seam).mix(rgb(0.018, 0.022, 0.036), dike(at, below))
  (stone * (0.4 + exp(below / -80) * 0.8) + rgb(0.09, 0.06, 0.045) * exp(below / -2)) * grain
}

// How much of this place is in a dike, where lava forced its way up through the older flows.
fn dike(at: Vec2, below: F32) -> F32 {
  across = at.x - at.y * (0.1 + at.x * 0.0016) + billows(at * 0.05) * 10
  smoothstep(0.3, -0.3, abs(fract(across / 105) - 0.5) * 105 - min(below * 0.04 - 0.6, 2.2))
}

// Silt is pale where it lies open, and darkens as it's buried. Each century's layer has its own
// shade.
pub fn silt_color(at: Vec2, below: F32, year: F32) -> Rgb {
  century = smoothstep(0.2, 0.8, noise(vec2(year / 110 + noise(at * 0.2) * 0.4, 0.5)))
  buried = rgb(0.035, 0.01, 0.055).mix(rgb(0.13, 0.03, 0.075), century)
  pebbles = smoothstep(0.8, 0.86, noise(at.rotate(vec2(0.6, 0.45))))
  (buried + rgb(0.16, 0.07, 0.06) * pebbles).mix(rgb(0.86, 0.66, 0.38), exp(below / -2.2))
    * (0.85 + noise(at * 2.2) * 0.3)
}
