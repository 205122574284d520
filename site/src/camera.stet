// Which part of the section the window shows. Places in the section are in cells, with y running
// up. Places in the window are in CSS pixels, with y running down.
import shading { Camera2d, Vec2, vec2 }
import ./rules/section

// The section, with some sky above it.
const whole = vec2(F32(section.width), F32(section.height + 10))

const closest_zoom: F32 = 6

// `corner` is the place in the section that's at the window's bottom left.
pub type Camera { pub readonly window: Vec2 = whole, corner: Vec2 = Vec2.zero(), zoom: F32 = 1 }

pub fn Camera.new() -> Camera { Camera {} }

pub fn Camera.resize(edit self, window: Vec2) {
  @window = window.max(vec2(1, 1))
  @pan_by(Vec2.zero())
}

// It stops at the edges of what the window shows when it's zoomed out.
pub fn Camera.pan_by(edit self, pixels: Vec2) {
  slack = @size() * (@zoom - 1)
  @corner = (@corner + pixels * vec2(-1, 1) / @scale()).min(slack).max(Vec2.zero())
}

pub fn Camera.zoom_by(edit self, factor: F32, pixel: Vec2) {
  anchor = @to_section(pixel)
  @zoom = shading.clamp(@zoom * factor, 1, closest_zoom)
  @pan_by(pixel - @to_window(anchor))
}

// Pixels for each cell.
pub fn Camera.scale(self) -> F32 { min(@window.x / whole.x, @window.y / whole.y) * @zoom }

fn Camera.size(self) -> Vec2 { @window / @scale() }

pub fn Camera.shows(self, pixel: Vec2) -> Bool {
  0 <= pixel.x <= @window.x and 0 <= pixel.y <= @window.y
}

pub fn Camera.to_section(self, pixel: Vec2) -> Vec2 {
  @corner + vec2(pixel.x, @window.y - pixel.y) / @scale()
}

pub fn Camera.to_window(self, at: Vec2) -> Vec2 {
  vec2(0, @window.y) + (at - @corner) * vec2(1, -1) * @scale()
}

pub fn Camera.for_drawing(self) -> Camera2d {
  Camera2d { top_left: @to_section(Vec2.zero()), size: @size() * vec2(1, -1) }
}
