// Which press an event belongs to. A key repeats, and a control may act long after it was pressed,
// so an event alone doesn't say whether its press began in the past.
import ./session { Press }

// By the physical key, whose name changes with Shift.
var keys = Map<Text, Press>()

// The pointers that are down on the panel, by id.
var pointers = Map<Int, Press>()

// The press that the panel has just heard from.
var latest: Press? = none

pub fn of_key_down(event: KeyEvent) -> Press {
  if not event.repeat { @keys[event.code] = session.begin_press() }
  of_key(event)
}

// A key that went down elsewhere, as in a dialog, may have done so in the past.
fn of_key(event: KeyEvent) -> Press { @keys.get(event.code) else session.spent_press }

// The press behind a control's click or change, which the browser sends straight after that press's
// own event. A screen reader can work a control with no press at all.
pub fn on_panel() -> Press { @latest else session.begin_press() }

pub fn key_down(event: KeyEvent) { hear(of_key_down(event)) }
pub fn key_up(event: KeyEvent) { hear(of_key(event)) }

pub fn pointer_down(event: PointerEvent) {
  @pointers[event.id] = session.begin_press()
  pointer_move(event)
}

pub fn pointer_move(event: PointerEvent) {
  if @pointers.get(event.id) is some(press) { hear(press) }
}

pub fn pointer_up(event: PointerEvent) {
  if @pointers.swap_remove(event.id) is some(press) { hear(press) }
}

// A finger's click comes a moment after it has lifted.
action hear(press: Press) {
  restart if running

  @latest = press
  await sleep(500ms)
  @latest = none
}
