import test_tabs { css, open_blank_tab, wait }

with test_tabs

test "the first screen shows sky, sea and bare rock" {
  tab = open_blank_tab()
  tab.add_gpu()
  tab.resize(640, 370)
  tab.visit("/")
  wait(50ms)
  sky = tab.color_at(css("canvas"), 560.0, 170.0)
  sea = tab.color_at(css("canvas"), 560.0, 250.0)
  rock = tab.color_at(css("canvas"), 300.0, 280.0)
  expect sky.r > 150 and sky.b > 200
  expect sea.r < 80 and sea.b > 130
  expect rock.r < 90 and rock.b < 90
}
