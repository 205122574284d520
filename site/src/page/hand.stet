// What the pointer does to the picture.
import shading { Vec2, vec2 }
import extra/gestures { Motion, Pointers }
import ../camera { Camera }
import ../sim/sea
import ../sim/shapes
import ./presses { Press }
import ./session

// A press this many pixels from the sea's surface takes hold of it.
const sea_grip: F32 = 9

const puff_size = 24

// A finger waits this long before it scatters, in case a second is coming to pinch.
const pinch_delay = 200ms

// A planted coral can't be taken back, so a finger waits longer for that.
const planting_delay = 500ms

// How many pixels a key moves the pointer.
const key_step: F32 = 10

// A press in the past is `refused`, unless it pans.
pub type Tool = scatter | plant | move_sea | pan | refused

pub var camera = Camera()

// Where the pointer is in the window, while it's over the picture.
pub var pointer: Vec2? = none
pub var held: Tool? = none
var pointers = Pointers.new()

// The press that picked up that tool.
var press = presses.begin()

// Whether the keys moved the pointer last. Then there's no cursor to show where it is.
pub var is_on_keys = false

// The place in the section where a press has yet to plant, or to let go its first puff of larvae.
var due: Vec2? = none

// The tool that's in use, or else the one that a press would pick up.
pub live tool = @held else tool_at(@pointer else Vec2.zero())

pub live sea_y =
  @camera.to_window(vec2(0, F32(sea.to_cells(session.timeline.shown().sea.meters)))).y

fn tool_at(pixel: Vec2) -> Tool {
  under = shapes.spot_under(@camera.to_section(pixel))
  if under is some(spot) and spot.y < session.timeline.shown().bed.levels[spot.x] { return :pan }
  if session.is_looking_back { return :refused }
  if (pixel.y - @sea_y).abs() < sea_grip { return :move_sea }
  if session.is_planting { :plant } else { :scatter }
}

fn place_of(event: PointerEvent) -> Vec2 { vec2(F32(event.x), F32(event.y)) }

fn point_at(event: PointerEvent) {
  @pointer = place_of(event)
  @is_on_keys = false
}

pub fn resize(window: Vec2) {
  if window != @camera.window { @camera.resize(window) }
}

pub fn pointer_down(event: PointerEvent) {
  if event.button != 0 { return }
  @pointers.press(event)
  point_at(event)
  @press = presses.begin()
  is_plain = @pointers.count() == 1 and not event.shift
  @held = if is_plain { tool_at(place_of(event)) } else { :pan }

  // A press on the sea's surface or the ground tries to plant too, if it's lifted without a drag.
  may_plant = session.is_planting and is_plain and @held != :refused
  @due = if may_plant or @held == :scatter { @camera.to_section(place_of(event)) } else { none }
  if not event.touch and @held is :scatter | :plant { act() }
}

fn act() {
  at = @due.take() else return
  if session.is_planting {
    session.plant(at, @press)
  } else if @held == :scatter {
    session.scatter(at, puff_size, @press)
  }
}

pub fn pointer_move(event: PointerEvent) {
  point_at(event)
  motion = @pointers.move(event) else return
  if @held is :move_sea | :pan { @due = none }
  if @held == :move_sea { drag_sea_to(F32(event.y), @press) }
  if @held == :pan { follow(motion) }
}

pub fn pointer_up(event: PointerEvent) {
  if @held == :refused { presses.explain_past() }
  act()
  @pointers.lift(event)
  if @pointers.count() == 0 { @held = none }
}

pub fn pointer_cancel(event: PointerEvent) {
  @due = none
  pointer_up(event)
}

// A finger can't hover, so its last place is kept for the probe.
pub fn leave(event: PointerEvent) {
  if not event.touch { @pointer = none }
}

pub fn turn_wheel(event: PointerEvent) { follow(gestures.wheel(event, always_zooms: true)) }

fn follow(motion: Motion) {
  @camera.pan_by(vec2(F32(motion.dx), F32(motion.dy)))
  @camera.zoom_by(F32(motion.scale), vec2(F32(motion.x), F32(motion.y)))
}

// Where the keys act.
fn aim() -> Vec2 { @pointer else (@camera.window / 2) }

pub fn zoom_by(factor: F32) { @camera.zoom_by(factor, aim()) }

// At the picture's edge, the pointer stays put and the view moves instead.
pub fn step(direction: Vec2) {
  wanted = aim() + direction * key_step
  reached = wanted.min(@camera.window - 1).max(Vec2.zero())
  @camera.pan_by(reached - wanted)
  @pointer = reached
  @is_on_keys = true
}

// A key that's held down goes on scattering, but plants only once.
pub fn act_at_pointer(press: Press, is_repeat: Bool) {
  at = @camera.to_section(aim())
  if not session.is_planting {
    session.scatter(at, puff_size, press)
  } else if not is_repeat {
    session.plant(at, press)
  }
}

pub fn hide_pointer() { @pointer = none }

pub fn drag_sea_to(y: F32, press: Press) {
  session.move_sea(sea.to_meters(@camera.to_section(vec2(0, y)).y), press)
}

// It waits in case a second finger is coming to pinch.
task refuse {
  run while @held == :refused

  await sleep(pinch_delay)
  presses.explain_past()
}

task plant_under_finger {
  run while @held == :plant

  await sleep(planting_delay)
  act()
}

task keep_scattering {
  run while @held == :scatter and not session.is_planting

  if @due is not none { await sleep(pinch_delay) }
  act()
  loop {
    await sleep(40ms)
    if @pointer is some(pixel) { session.scatter(@camera.to_section(pixel), 3, @press) }
  }
}
