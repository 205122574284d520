import test_tabs { TestColor, wait }
import ./helpers { color, colors, drag_surface_to, draw, is_water, open_reef }

with test_tabs

fn is_white(c: TestColor) -> Bool { c.r > 200 and c.g > 200 and c.b > 200 }
fn is_leaf(c: TestColor) -> Bool { c.g > c.b + 50 and c.g > c.r }

test "palms and shrubs stand on dry land, and go when it's flooded" {
  set_time_limit(20m)
  tab = open_reef()
  draw(tab)
  expect colors(tab, (200, 185), (240, 220), 4).count(is_leaf) > 5
  drag_surface_to(tab, 32.5)
  wait(500ms)
  expect colors(tab, (200, 185), (240, 220), 4).count(is_leaf) == 0
}

test "a whale swims in from the open sea" {
  set_time_limit(20m)
  tab = open_reef()
  draw(tab)
  expect color(tab, 595, 292).b < color(tab, 535, 292).b - 25
  tab.set_gpu_drawing(false)
  wait(10s)
  draw(tab)
  expect color(tab, 535, 285).b < color(tab, 595, 285).b - 25
}

// While the years are paused, fish are the only bright things that move under the waves.
test "fish swim over a living reef" {
  set_time_limit(20m)
  tab = open_reef()
  wait(15s)
  tab.click("Pause")
  wait(3s)
  draw(tab)
  before = colors(tab, (360, 240), (460, 270), 3)
  wait(1s)
  after = colors(tab, (360, 240), (460, 270), 3)
  expect any k in 0..before.size { before[k].r > 190 and is_water(after[k]) }
}

test "waves foam and throw spray where they break, and not in the open sea" {
  set_time_limit(20m)
  tab = open_reef()
  draw(tab)
  expect colors(tab, (260, 232), (310, 236), 2).count(is_white) > 5
  expect colors(tab, (255, 222), (300, 226), 1).any(is_white)
  expect not colors(tab, (460, 234), (510, 238), 2).any(is_white)
}
