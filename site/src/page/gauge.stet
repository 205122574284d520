// The scale of heights down the picture's right side, with a handle on the sea's surface.
import icons { Icon }
import ../sim/sea
import ./presses { Press }
import ./session
import ./viewport

// A height with its sign, as in "+2.5 m".
pub fn signed(meters: F64, digits: Int) -> Text {
  size = meters.abs().to_fixed(digits)
  sign = if size.to_float() == 0.0 { "" } else if meters < 0.0 { "−" } else { "+" }
  "{sign}{size} m"
}

expect signed(2.46, 1) == "+2.5 m" and signed(-10.0, 0) == "−10 m" and signed(-0.01, 1) == "0.0 m"

// The `pointer` that holds the handle, by its id, and how far the sea's surface is from it.
data Grip { pointer: Int, offset: F32, press: Press }

pub view Gauge() {
  var grip: Grip? = none

  live meters = session.timeline.shown().sea.meters

  <div class="gauge">
    for mark in -10..=40 by 10 {
      y = viewport.y_of(F64(mark))
      <span class="mark" aria-hidden="true" style.top="{F64(y)}px">{signed(F64(mark), 0)}</span>
    }
    <div
      class="handle"
      role="slider"
      tabindex="0"
      aria-label="Sea level"
      aria-orientation="vertical"
      aria-disabled={session.is_looking_back}
      aria-valuemin={sea.lowest}
      aria-valuemax={sea.highest}
      aria-valuenow={@meters.round()}
      style.top="{F64(viewport.sea_y)}px"
      on.pointerdown={
        press = presses.begin()
        if event.button == 0 and presses.admit_or_explain(press) {
          @grip = Grip { pointer: event.id, offset: viewport.sea_y - F32(event.client_y), press }
        }
      }
      on.pointermove={
        if @grip is some(grip) and grip.pointer == event.id {
          session.move_sea(viewport.meters_at(F32(event.client_y) + grip.offset), grip.press)
        }
      }
      on.pointerup={@grip = none}
      on.pointercancel={@grip = none}
    >
      <Icon name={icons.chevrons_up_down}/>
      {signed(@meters, 1)}
    </div>
  </div>
}
