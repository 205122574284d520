// What fingers do to the picture.
import test_tabs { BrowserTab, css, wait }
import ./helpers { ledger, open_bare_reef }

with test_tabs

// Spreads two fingers and closes them again. The second comes down `delay` after the first.
fn pinch(tab: BrowserTab, x: F64, y: F64, delay: Duration) {
  tab.finger_down(css("canvas"), x, y)
  wait(delay)
  tab.finger_down(css("canvas"), x + 40.0, y, finger: 2)
  tab.finger_move(css("canvas"), x + 80.0, y, finger: 2)
  tab.finger_move(css("canvas"), x + 40.0, y, finger: 2)
  tab.finger_up(finger: 2)
  tab.finger_up()
}

// Gives any larvae time to settle.
fn has_built(tab: BrowserTab) -> Bool {
  wait(5s)
  ledger(tab)[2] > 0
}

test "pinching the water scatters no larvae" {
  set_time_limit(5m)
  tab = open_bare_reef()
  pinch(tab, 380.0, 250.0, 0ms)
  expect not has_built(tab)
}
