// The place on the picture that's being pointed at, by a mouse, a pen, a finger or the keys.
import shading { Vec2, vec2 }
import ./viewport

// How many pixels a key moves the pointer.
const key_step: F32 = 10

// Where the pointer is in the window, while it's over the picture.
pub var pixel: Vec2? = none

// Whether the keys moved the pointer last. Then there's no cursor to show where it is.
pub var is_on_keys = false

// With no pointer, the keys act at the picture's middle.
pub fn aim() -> Vec2 { @pixel else (viewport.camera.window / 2) }

pub fn follow(event: PointerEvent) {
  @pixel = vec2(F32(event.x), F32(event.y))
  @is_on_keys = false
}

// A finger can't hover, so its last place is kept for the probe.
pub fn leave(event: PointerEvent) {
  if not event.touch { hide() }
}

pub fn hide() { @pixel = none }

// At the picture's edge, the pointer stays put and the view moves instead.
pub fn step(direction: Vec2) {
  wanted = aim() + direction * key_step
  reached = wanted.min(viewport.camera.window - 1).max(Vec2.zero())
  viewport.pan_by(reached - wanted)
  @pixel = reached
  @is_on_keys = true
}
