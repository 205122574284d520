// The cut face of the volcano, which is made of lava flows that lie one on another.
import shading { Rgb, Vec2, exp, floor, fract, noise, rgb, smoothstep, vec2 }
import ./scene { billows }

// `below` is how far under the rock's surface this place is.
pub fn color_at(at: Vec2, below: F32) -> Rgb {
  flows = (at.y + at.x * 0.42) * 0.05 - below * 0.035 + billows(at * vec2(0.012, 0.03)) * 2.2
  flow = noise(vec2(floor(flows) * 7.3, 0.5))
  basalt = rgb(0.022, 0.021, 0.036)
    .mix(rgb(0.05, 0.04, 0.056), flow)
    .mix(rgb(0.085, 0.04, 0.04), smoothstep(0.68, 0.8, flow))
  seam = 0.72 + smoothstep(0, 0.12, fract(flows)) * 0.2 + fract(flows) * 0.16
  grain = 0.8 + billows(at * 0.7) * 0.4 - smoothstep(0.8, 0.9, noise(at * vec2(0.7, 1.1))) * 0.3
  (basalt * (seam * (0.55 + exp(below / -90) * 0.7)) + rgb(0.07, 0.055, 0.05) * exp(below / -2.5))
    * grain
}

// Silt is pale where it lies open, and darkens as it's buried. Each century's layer has its own
// shade.
pub fn silt_color(at: Vec2, below: F32, year: F32) -> Rgb {
  century = noise(vec2(year / 110, 0.5))
  buried = rgb(0.06, 0.025, 0.06).mix(rgb(0.2, 0.085, 0.09), century)
  buried.mix(rgb(0.8, 0.64, 0.4), exp(below / -3.5)) * (0.85 + noise(at * 2.2) * 0.3)
}
