// That the page fits a phone. One with a touch screen gets larger buttons than a small window does.
import test_tabs { BrowserTab, css, wait }
import ./helpers { expect_refusal, heading, open_for_planting, open_reef, run_to, start_over }

with test_tabs

fn expect_all_on_screen(tab: BrowserTab) {
  expect tab.bounding_box(css("html")).height == 800.0
  expect not tab.overflows_horizontally(css("html"))
  for box in tab.bounding_boxes(css(".stage, .curve, .dock :is(button, input, label), .ledger *")) {
    expect 0.0 <= box.x <= 390.0 - box.width and 0.0 <= box.y <= 800.0 - box.height
  }
}

test "a touch phone shows the curve, every control and the whole ledger, and doesn't scroll" {
  set_time_limit(15m)
  tab = open_reef(has_touch_screen: true)
  tab.resize(390, 800)
  wait(500ms)
  tab.click("Pause")
  start_over(tab)
  expect heading(tab) == "Year 0"
  expect_all_on_screen(tab)
  run_to(tab, 10_428)
  expect_all_on_screen(tab)
  tab.press_in("Year shown", "pagedown")
  expect heading(tab) == "Year 10,328 of 10,428"
  expect_all_on_screen(tab)

  // The buttons aren't made smaller to fit.
  expect tab.bounding_boxes(css(".panel .icon"))
    .all(box => box.width >= 44.0 and box.height >= 38.0)
  expect tab.bounding_boxes(css(".setting button")).all(box => box.height >= 30.0)
}

test "a window of a phone's size fits the panel under the picture" {
  set_time_limit(5m)
  tab = open_reef()
  tab.resize(390, 800)
  wait(500ms)
  panel = tab.bounding_box(css(".panel"))
  expect not tab.overflows_horizontally(css("html")) and panel.y + panel.height <= 801.0
  expect not panel.overlaps(tab.bounding_box(css("canvas")))
}

test "a phone shows Plant with all the other controls, and a refusal covers none of them" {
  set_time_limit(5m)
  tab = open_for_planting()
  tab.resize(390, 800)
  wait(500ms)
  tab.click("Plate")
  tab.press("s")
  expect_refusal(tab, "Plate coral needs")
  toast = tab.bounding_box(css(".toast"))
  for box in tab.bounding_boxes(css(".panel :is(button, input, label, .ledger), .handle, .hint")) {
    expect box.x >= 0.0 and box.x + box.width <= 390.0 and box.y + box.height <= 800.0
    expect not box.overlaps(toast)
  }
}
