import test_tabs { css, open_blank_tab, wait }

with test_tabs

test "the first screen shows sky, sea and bare rock" {
  set_time_limit(3m)
  tab = open_blank_tab()
  tab.add_gpu()
  tab.resize(640, 370)
  tab.visit("/")
  wait(50ms)
  sky = tab.color_at(css("canvas"), 560.0, 170.0)
  sea = tab.color_at(css("canvas"), 560.0, 250.0)
  rock = tab.color_at(css("canvas"), 300.0, 280.0)
  expect sky.r > 150 and sky.b > 200
  expect sea.r < 80 and sea.b > 130
  expect rock.r < 90 and rock.b < 90
}

test "corals appear on the slope" {
  set_time_limit(3m)
  tab = open_blank_tab()
  tab.add_gpu()
  tab.resize(640, 370)
  tab.set_frame_rate(4)
  tab.set_gpu_drawing(false)
  tab.visit("/")
  wait(20s)
  tab.set_gpu_drawing(true)
  wait(500ms)
  expect any x in 280..340 { tab.color_at(css("canvas"), F64(x), 245.0).r > 200 }
}
