// Zooming the picture, and moving around in it.
import test_tabs { css }
import ./helpers { drag, lime_in_skeletons, open_fresh_flank, run_to }

with test_tabs

test "with Shift down, a drag pans from the water or the sea's surface, and does nothing else" {
  set_time_limit(5m)
  tab = open_fresh_flank()
  if each(false, true) { tab.click("Plant") }
  tab.press("=")
  before = tab.bounding_box(css(".handle")).y
  tab.key_down("shift")
  drag(tab, (340, 270), (340, 290))
  drag(tab, (340, 270), (340, 280))
  tab.key_up("shift")
  expect (tab.bounding_box(css(".handle")).y - before).round() == 30.0
  expect tab.texts(css(".handle")) == ["0.0 m"]
  run_to(tab, 300)
  expect lime_in_skeletons(tab) == 0
}
