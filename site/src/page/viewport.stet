// The page's one camera, and where it puts the sea.
import shading { Vec2, vec2 }
import extra/gestures { Motion }
import ../camera { Camera }
import ../sim/sea
import ./session

pub var camera = Camera()

pub live sea_y = y_of(session.timeline.shown().sea.meters)

// These two go between a height above where the sea began, and pixels down the picture.
pub fn y_of(meters: F64) -> F32 { @camera.to_window(vec2(0, F32(sea.to_cells(meters)))).y }
pub fn meters_at(y: F32) -> F64 { sea.to_meters(@camera.to_section(vec2(0, y)).y) }

pub fn resize(window: Vec2) {
  if window != @camera.window { @camera.resize(window) }
}

pub fn pan_by(pixels: Vec2) { @camera.pan_by(pixels) }

pub fn zoom_by(factor: F32, pixel: Vec2) { @camera.zoom_by(factor, pixel) }

pub fn follow(motion: Motion) {
  pan_by(vec2(F32(motion.dx), F32(motion.dy)))
  zoom_by(F32(motion.scale), vec2(F32(motion.x), F32(motion.y)))
}

pub fn turn_wheel(event: PointerEvent) { follow(gestures.wheel(event, always_zooms: true)) }
