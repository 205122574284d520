import test_tabs { TestColor, wait }
import ./helpers { colors, drag, draw, open_reef }

with test_tabs

fn is_leaf(c: TestColor) -> Bool { c.g > c.b + 50 and c.g > c.r }

test "plants stand on dry land, and go when it's flooded" {
  set_time_limit(5m)
  tab = open_reef()
  draw(tab)
  expect colors(tab, (200, 185), (240, 220), 4).count(is_leaf) > 5
  drag(tab, (500, 230), (500, 100))
  wait(500ms)
  expect colors(tab, (200, 185), (240, 220), 4).count(is_leaf) == 0
}
