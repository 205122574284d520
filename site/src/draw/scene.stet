// What every shader needs to know about the moment that's being drawn. Lengths are in cells.
import shading { Rgb, Vec2, exp, noise, rgb, smoothstep, vec2 }

// `time` is in seconds, and `pixel` is the width of one pixel.
pub data Scene { time: F32, sea_level: F32, pixel: F32 }

// How much of a pixel a shape covers, given how far outside the shape the pixel's center is.
pub fn Scene.coverage(self, outside: F32) -> F32 {
  smoothstep(@pixel * 0.7, @pixel * -0.7, outside)
}

pub fn Scene.depth(self, at: Vec2) -> F32 { max(@sea_level - at.y, 0) }

// The color of open water at this depth.
pub fn water_color(depth: F32) -> Rgb {
  rgb(0.002, 0.008, 0.045)
    + rgb(0.002, 0.13, 0.36) * exp(depth / -85)
    + rgb(0.03, 0.42, 0.24) * exp(depth / -30)
}

// How a color looks from where it lies. Real water would hide far more, but this is a cutaway.
pub fn Scene.submerge(self, color: Rgb, at: Vec2) -> Rgb {
  depth = @depth(at)
  color * shading.white.mix(rgb(0.5, 0.72, 1), smoothstep(0, 200, depth))
    + rgb(0, 0.008, 0.02) * smoothstep(0, 80, depth)
}

// Noise at three scales, from 0 to 1. Each is turned, which hides the noise's grid.
pub fn billows(at: Vec2) -> F32 {
  noise(at) * 0.58
    + noise(at.rotate(vec2(1.7, 1.2))) * 0.28
    + noise(at.rotate(vec2(1.9, 4.3))) * 0.14
}
