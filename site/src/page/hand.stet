// What a mouse, a pen or a finger does while it's down on the picture, and when.
import shading { Vec2 }
import extra/gestures { Pointers }
import ../sim/shapes
import ./pointer
import ./presses { Press }
import ./session
import ./sowing
import ./viewport

// A press this many pixels from the sea's surface takes hold of it.
const sea_grip: F32 = 9

pub type Tool = sow | move_sea | pan

// A press on the picture. `was_planting` says whether Plant was on as it went down.
pub type Hold { press: Press, tool: Tool?, was_planting: Bool }

pub var hold: Hold? = none
var pointers = Pointers.new()

// The place in the section where that press has yet to sow.
var due: Vec2? = none

// The tool that's in use, or else the one that a press would pick up.
pub live tool: Tool? = if @hold is some(hold) {
  hold.tool
} else {
  tool_for(presses.begin(), pointer.pixel else Vec2.zero())
}

// Panning changes nothing, so it's the only tool for a press that may not act.
fn tool_for(press: Press, pixel: Vec2) -> Tool? {
  under = shapes.spot_under(viewport.camera.to_section(pixel))
  if under is some(spot) and spot.y < session.timeline.shown().bed.levels[spot.x] { return :pan }
  if not presses.may_act(press) { return none }
  if (pixel.y - viewport.sea_y).abs() < sea_grip { :move_sea } else { :sow }
}

// A press *lands* when it plants, or lets go its first puff of larvae. A mouse or a pen that sows
// lands at once. Any other press lands when it's lifted, or after this wait if it has one, in case
// a second finger is coming to pinch. A planted coral can't be taken back, so that waits longer.
table wait_to_land(tool: Tool?, was_planting: Bool, is_planting: Bool) -> Duration? {
  :sow | true  | _     => 500ms
  :sow | false | false => 200ms
  none | _     | _     => 200ms
  _    | _     | _     => none
}

live wait: Duration? = if @hold is some(hold) {
  wait_to_land(hold.tool, hold.was_planting, sowing.is_planting)
} else {
  none
}

task land_after_wait {
  run while @wait is some(wait)

  await sleep(wait)
  land()
}

// A press with no tool has the page say why instead, each time.
fn land() {
  Hold { press, tool: held, was_planting } = @hold else return
  if held is none {
    presses.explain_past()
  } else if @due.take() is some(at) {
    sowing.sow(at, press, may_scatter: not was_planting)
  }
}

// A press that scatters goes on doing so once it has landed.
task keep_scattering {
  run while @hold is some(Hold { press, tool: :sow, was_planting: false })
    and @due is none
    and not sowing.is_planting

  loop {
    await sleep(40ms)
    if pointer.pixel is some(pixel) { sowing.trickle(viewport.camera.to_section(pixel), press) }
  }
}

pub fn pointer_down(event: PointerEvent) {
  if event.button != 0 { return }
  @pointers.press(event)
  pointer.follow(event)
  (press, pixel) = (presses.begin(), pointer.aim())
  is_plain = @pointers.count() == 1 and not event.shift
  picked: Tool? = if is_plain { tool_for(press, pixel) } else { :pan }

  // A press on the sea's surface or the ground tries to plant too, if it's lifted without a drag.
  will_sow = picked == :sow or (is_plain and sowing.is_planting)
  @due = if will_sow { viewport.camera.to_section(pixel) } else { none }
  @hold = Hold { press, tool: picked, was_planting: sowing.is_planting }
  if picked == :sow and not event.touch { land() }
}

pub fn pointer_move(event: PointerEvent) {
  pointer.follow(event)
  motion = @pointers.move(event) else return
  Hold { press, tool: some(held), .. } = @hold else return
  if held != :sow { @due = none }
  if held == :move_sea { session.move_sea(viewport.meters_at(F32(event.y)), press) }
  if held == :pan { viewport.follow(motion) }
}

pub fn pointer_up(event: PointerEvent) {
  land()
  @pointers.lift(event)
  if @pointers.count() == 0 { @hold = none }
}

pub fn pointer_cancel(event: PointerEvent) {
  @due = none
  pointer_up(event)
}
