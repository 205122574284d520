// What the pointer does to the picture.
import shading { Vec2 }
import extra/gestures { Pointers }
import ../sim/shapes
import ./pointer
import ./presses { Press }
import ./session
import ./viewport

// A press this many pixels from the sea's surface takes hold of it.
const sea_grip: F32 = 9

const puff_size = 24

// A finger waits this long before it scatters, in case a second is coming to pinch.
const pinch_delay = 200ms

// A planted coral can't be taken back, so a finger waits longer for that.
const planting_delay = 500ms

// A press in the past is `refused`, unless it pans.
pub type Tool = scatter | plant | move_sea | pan | refused

pub var held: Tool? = none
var pointers = Pointers.new()

// The press that picked up that tool.
var press = presses.begin()

// The place in the section where a press has yet to plant, or to let go its first puff of larvae.
var due: Vec2? = none

// The tool that's in use, or else the one that a press would pick up.
pub live tool = @held else tool_at(pointer.pixel else Vec2.zero())

fn tool_at(pixel: Vec2) -> Tool {
  under = shapes.spot_under(viewport.camera.to_section(pixel))
  if under is some(spot) and spot.y < session.timeline.shown().bed.levels[spot.x] { return :pan }
  if session.is_looking_back { return :refused }
  if (pixel.y - viewport.sea_y).abs() < sea_grip { return :move_sea }
  if session.is_planting { :plant } else { :scatter }
}

pub fn pointer_down(event: PointerEvent) {
  if event.button != 0 { return }
  @pointers.press(event)
  pointer.follow(event)
  @press = presses.begin()
  is_plain = @pointers.count() == 1 and not event.shift
  @held = if is_plain { tool_at(pointer.aim()) } else { :pan }

  // A press on the sea's surface or the ground tries to plant too, if it's lifted without a drag.
  may_plant = session.is_planting and is_plain and @held != :refused
  @due = if may_plant or @held == :scatter {
    viewport.camera.to_section(pointer.aim())
  } else {
    none
  }

  if not event.touch and @held is :scatter | :plant { act() }
}

fn act() {
  at = @due.take() else return
  if session.is_planting {
    session.plant(at, @press)
  } else if @held == :scatter {
    session.scatter(at, puff_size, @press)
  }
}

pub fn pointer_move(event: PointerEvent) {
  pointer.follow(event)
  motion = @pointers.move(event) else return
  if @held is :move_sea | :pan { @due = none }
  if @held == :move_sea { session.move_sea(viewport.meters_at(F32(event.y)), @press) }
  if @held == :pan { viewport.follow(motion) }
}

pub fn pointer_up(event: PointerEvent) {
  if @held == :refused { presses.explain_past() }
  act()
  @pointers.lift(event)
  if @pointers.count() == 0 { @held = none }
}

pub fn pointer_cancel(event: PointerEvent) {
  @due = none
  pointer_up(event)
}

// A key that's held down goes on scattering, but plants only once.
pub fn act_at_pointer(press: Press, is_repeat: Bool) {
  at = viewport.camera.to_section(pointer.aim())
  if not session.is_planting {
    session.scatter(at, puff_size, press)
  } else if not is_repeat {
    session.plant(at, press)
  }
}

// It waits in case a second finger is coming to pinch.
task refuse {
  run while @held == :refused

  await sleep(pinch_delay)
  presses.explain_past()
}

task plant_under_finger {
  run while @held == :plant

  await sleep(planting_delay)
  act()
}

task keep_scattering {
  run while @held == :scatter and not session.is_planting

  if @due is not none { await sleep(pinch_delay) }
  act()
  loop {
    await sleep(40ms)
    if pointer.pixel is some(pixel) {
      session.scatter(viewport.camera.to_section(pixel), 3, @press)
    }
  }
}
