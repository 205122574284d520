// Whether a press may change the present. One that has been in the past may not, even once the page
// is back in the present, so each change has to name the press that asked for it.
import ./session

// A key, a button or a finger, from when it goes down until it's let go. It's good only for the
// `stay` in which it began, and for none if it began in the past.
pub type Press { stay: Int? }

const spent = Press { stay: none }

// Numbers the page's stays in the present.
var stay = 0

pub fn begin() -> Press {
  if session.is_looking_back { spent } else { Press { stay: @stay } }
}

// Has to be called as the page leaves the present.
pub fn spend_all() { @stay += 1 }

pub fn may_act(press: Press) -> Bool { press.stay == @stay }

// Returns whether the press may act. While the past shows, it also has the page say why not.
pub fn admit_or_explain(press: Press) -> Bool {
  if session.is_looking_back { explain_past() }
  may_act(press)
}

// The banner says that the past can't be changed for as long as this runs.
pub action explain_past() {
  restart if running

  await sleep(5s)
}

// The rest finds the press that an event belongs to. A key repeats, and a control may act long
// after it was pressed, so an event alone doesn't say when its press began.

// By the physical key, whose name changes with Shift.
var keys = Map<Text, Press>()

// The pointers that are down on the panel, by id.
var pointers = Map<Int, Press>()

// The press that the panel has just heard from.
var latest: Press? = none

pub fn of_key_down(event: KeyEvent) -> Press {
  if not event.repeat { @keys[event.code] = begin() }
  of_key(event)
}

// A key that went down elsewhere, as in a dialog, may have done so in the past.
fn of_key(event: KeyEvent) -> Press { @keys.get(event.code) else spent }

// The press behind a control's click or change, which the browser sends straight after that press's
// own event. A screen reader can work a control with no press at all.
pub fn on_panel() -> Press { @latest else begin() }

// The controls inside this can ask `on_panel` which press is working them.
pub view Panel(children: view()) {
  <section
    class="panel"
    on.keydown={hear(of_key_down(event))}
    on.keyup={hear(of_key(event))}
    on.pointerdown={
      @pointers[event.id] = begin()
      hear_pointer(event)
    }
    on.pointerup={hear_lift(event)}
    on.pointercancel={hear_lift(event)}
  >
    children()
  </section>
}

// A slider tells the panel of two things that it wouldn't hear. One is a drag, since a panel that
// followed moves would take the pointer from its buttons. The other is a key that the slider keeps.
pub view Slider(...input) {
  <input
    type="range"
    on.pointermove={hear_pointer(event)}
    on.keydown={hear(of_key_down(event))}
    ...
  />
}

fn hear_pointer(event: PointerEvent) {
  if @pointers.get(event.id) is some(press) { hear(press) }
}

fn hear_lift(event: PointerEvent) {
  if @pointers.swap_remove(event.id) is some(press) { hear(press) }
}

// A finger's click comes a moment after it has lifted.
action hear(press: Press) {
  restart if running

  @latest = press
  await sleep(500ms)
  @latest = none
}
