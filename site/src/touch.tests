// What fingers do to the picture.
import test_tabs { BrowserTab, css, wait }
import ./helpers { lime_in_skeletons, open_bare_reef, pinch, sea_y }

with test_tabs

// Gives any larvae time to settle.
fn has_built(tab: BrowserTab) -> Bool {
  wait(5s)
  lime_in_skeletons(tab) > 0
}

test "pinching the water scatters no larvae" {
  set_time_limit(5m)
  tab = open_bare_reef()
  pinch(tab, 380.0, 250.0, 0ms)
  expect not has_built(tab)
}

test "a pinch leaves the world alone, wherever it is and though its fingers land apart" {
  set_time_limit(5m)
  tab = open_bare_reef()

  // These are in the air, on the sea's surface, in the water and on the ground.
  for y in [200.0, sea_y(0.0), 250.0, 320.0] {
    for delay in [0ms, 60ms, 150ms] { pinch(tab, 380.0, y, delay) }
  }

  expect not has_built(tab) and tab.attribute("Ice ages", "aria-pressed") == "true"
}

test "a finger scatters if it taps or stays down, and not if the touch is interrupted" {
  set_time_limit(5m)
  tab = open_bare_reef()
  tab.finger_down(css("canvas"), 380.0, 250.0)
  tab.cancel_touch()
  expect not has_built(tab)

  tab.finger_down(css("canvas"), 380.0, 250.0)
  if each(true, false) { tab.finger_up() }
  expect has_built(tab)
}

test "the card stays where a finger lifts, unless that's off the picture" {
  set_time_limit(5m)
  tab = open_bare_reef()
  tab.point_at(css(".stage"), 560.0, 260.0)
  for _ in 0..5 { tab.press("=") }
  for (y, cards) in [(360.0, 1), (400.0, 0)] {
    tab.finger_down(css("canvas"), 300.0, 300.0)
    tab.finger_move(css("canvas"), 300.0, y)
    tab.finger_up()
    expect tab.count(css(".probe")) == cards
  }
}
