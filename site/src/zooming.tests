// Zooming the picture, and moving around in it.
import test_tabs { BrowserTab, css, wait }
import ./helpers {
  color, drag, draw, is_sky, is_water, lime_in_skeletons, open_fresh_flank, open_reef, run_to,
}

with test_tabs

test "with Shift down, a drag pans from the water or the sea's surface, and does nothing else" {
  set_time_limit(5m)
  tab = open_fresh_flank()
  if each(false, true) { tab.click("Plant") }
  tab.press("=")
  before = tab.bounding_box(css(".handle")).y
  tab.key_down("shift")
  drag(tab, (340, 270), (340, 290))
  drag(tab, (340, 270), (340, 280))
  tab.key_up("shift")
  expect (tab.bounding_box(css(".handle")).y - before).round() == 30.0
  expect tab.texts(css(".handle")) == ["0.0 m"]
  run_to(tab, 300)
  expect lime_in_skeletons(tab) == 0
}

test "the wheel zooms in, and dragging the ground pans" {
  set_time_limit(20m)
  tab = open_reef()
  tab.scroll_by(css("canvas"), 0.0, -300.0)
  draw(tab)
  expect is_sky(color(tab, 500, 238))
  drag(tab, (20, 300), (20, 150))
  draw(tab)
  expect is_water(color(tab, 500, 215))
}

test "the keyboard zooms in and out, and the gauge keeps up" {
  set_time_limit(20m)
  tab = open_reef()
  before = tab.bounding_box(css(".handle")).y
  tab.press("=")
  expect (tab.bounding_box(css(".handle")).y - before).to_fixed(1) == "22.5"
  tab.press("-")
  expect tab.bounding_box(css(".handle")).y == before
}

fn mark_spacing(tab: BrowserTab) -> F64 {
  marks = tab.bounding_boxes(css(".mark"))
  marks[0].y - marks[1].y
}

test "on a phone, two fingers zoom" {
  set_time_limit(20m)
  tab = open_reef()
  tab.resize(390, 800)
  wait(500ms)
  before = mark_spacing(tab)
  tab.finger_down(css("canvas"), 150.0, 100.0)
  tab.finger_down(css("canvas"), 200.0, 100.0, finger: 2)
  tab.finger_move(css("canvas"), 250.0, 100.0, finger: 2)
  expect (mark_spacing(tab) / before).to_fixed(1) == "2.0"
}
