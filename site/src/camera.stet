// Which part of the section the window shows. Places in the section are in cells, with y running
// up. Places in the window are in CSS pixels, with y running down.
import shading { Camera2d, Vec2, vec2 }
import ./rules/section

// The section, with some sky above it.
const whole = vec2(F32(section.width), F32(section.height + 10))

pub type Camera { window: Vec2 = whole, center: Vec2 = whole / 2 }

pub fn Camera.new() -> Camera { Camera {} }

pub fn Camera.resize(edit self, window: Vec2) {
  @window = window.max(vec2(1, 1))
  @center.y = @size().y / 2
}

// Pixels for each cell.
pub fn Camera.scale(self) -> F32 { min(@window.x / whole.x, @window.y / whole.y) }

fn Camera.size(self) -> Vec2 { @window / @scale() }

pub fn Camera.to_section(self, pixel: Vec2) -> Vec2 {
  @center + (pixel - @window / 2) * vec2(1, -1) / @scale()
}

pub fn Camera.to_window(self, at: Vec2) -> Vec2 {
  @window / 2 + (at - @center) * vec2(1, -1) * @scale()
}

pub fn Camera.for_drawing(self) -> Camera2d {
  Camera2d { top_left: @to_section(Vec2.zero()), size: @size() * vec2(1, -1) }
}
