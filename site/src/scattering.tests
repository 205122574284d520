// Scattering larvae, on the page.
import test_tabs { BrowserTab, css, wait }
import ./helpers {
  colors, draw, ledger, lime_in_skeletons, open_bare_reef, open_reef, pinch, point, sea_y, tap,
}

with test_tabs

// Gives any larvae time to settle.
fn has_built(tab: BrowserTab) -> Bool {
  wait(5s)
  lime_in_skeletons(tab) > 0
}

test "pinching the water scatters no larvae" {
  set_time_limit(5m)
  tab = open_bare_reef()
  pinch(tab, 380.0, 250.0, 0ms)
  expect not has_built(tab)
}

test "a pinch leaves the world alone, wherever it is and though its fingers land apart" {
  set_time_limit(5m)
  tab = open_bare_reef()

  // These are in the air, on the sea's surface, in the water and on the ground.
  for y in [200.0, sea_y(0.0), 250.0, 320.0] {
    for delay in [0ms, 60ms, 150ms] { pinch(tab, 380.0, y, delay) }
  }

  expect not has_built(tab) and tab.attribute("Ice ages", "aria-pressed") == "true"
}

test "a finger scatters if it taps or stays down, and not if the touch is interrupted" {
  set_time_limit(5m)
  tab = open_bare_reef()
  tab.finger_down(css("canvas"), 380.0, 250.0)
  tab.cancel_touch()
  expect not has_built(tab)

  tab.finger_down(css("canvas"), 380.0, 250.0)
  if each(true, false) { tab.finger_up() }
  expect has_built(tab)
}

test "a touch lets go larvae under the pointer" {
  set_time_limit(20m)
  tab = open_reef()
  draw(tab)
  expect not colors(tab, (550, 295), (568, 313), 2).any(c => c.r > 120)
  tap(tab, 560, 300)
  draw(tab)
  expect colors(tab, (550, 295), (568, 313), 2).any(c => c.r > 120)
}

test "only larvae that suit the spot turn lime into skeleton, and the ledger adds up" {
  set_time_limit(5m)
  tab = open_bare_reef()
  tab.click("Branching")
  tap(tab, 430, 270)
  wait(10s)
  expect ledger(tab) == [3000, 3000, 0]

  tab.type("Lime supply", "0")
  tab.click("Plate")
  tap(tab, 430, 270)
  wait(10s)
  [supplied, dissolved, built] = ledger(tab) else panic("the ledger has three figures")
  expect supplied == 3000 and 0 < built < dissolved and dissolved + built == 3000
}

test "a held pointer goes on scattering while the keyboard moves the sea" {
  set_time_limit(5m)
  tab = open_bare_reef()

  // The first puff falls where it's too dark for anything to settle.
  point(tab, 620, 340)
  tab.pointer_down()
  point(tab, 400, 255)
  for _ in 0..4 {
    tab.press("up")
    wait(1s)
  }

  [supplied, dissolved, built] = ledger(tab) else panic("the ledger has three figures")
  expect built > 0 and supplied == dissolved + built and tab.texts(css(".handle")) == ["+2.0 m"]
}
