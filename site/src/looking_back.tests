// Looking back at earlier years, on the page.
import test_tabs { BrowserTab, TestColor, css, wait }
import ./helpers {
  Press, card_at, color, colors, drag, drag_handle_to, draw, heading, is_gold, is_pink, is_violet,
  ledger, lime_in_skeletons, look_at, open_for_planting, open_reef, point, run_to, sea_y, tap,
}

with test_tabs

// All that the page says of the year, with a card from the reef and one from the water.
fn all_said(tab: BrowserTab) -> List<Text> {
  var said = tab.texts(css(".handle, .ledger b, .landform"))
  for (x, y) in [(350, 238), (380, 215), (420, 200), (440, 240)] { said += card_at(tab, x, y) }

  said
}

test "an earlier year has the sea, the ledger, the labels and the cards that it had" {
  set_time_limit(40m)
  tab = open_reef()
  var noted = List<(Int, List<Text>)>()
  for year in [1005, 4200, 5235] {
    run_to(tab, year)
    wait(1s)
    noted.push((year, all_said(tab)))
  }

  expect noted[1].1.has("Lagoon") and noted[2].1.has("Drowned reef")
  run_to(tab, 7935)
  wait(1s)
  now = all_said(tab)
  for k in [1, 0, 2] {
    (year, said) = noted[k]
    look_at(tab, year)
    expect heading(tab) == "Year {year.with_commas()} of 7,935" and all_said(tab) == said
  }

  tab.click("Back to now")
  expect heading(tab) == "Year 7,935" and all_said(tab) == now
}

fn cursor_share(tab: BrowserTab) -> Text {
  (plot, cursor) = (tab.bounding_box(css(".plot")), tab.bounding_box(css(".cursor")))
  ((cursor.x + cursor.width / 2.0 - plot.x) / plot.width).to_fixed(2)
}

test "a mouse or a finger on the curve pauses and shows that year, and its end is the present" {
  set_time_limit(5m)
  tab = open_reef()
  wait(2500ms)
  expect heading(tab) == "Year 90" and tab.count(css(".hint")) == 1
  width = tab.bounding_box(css(".plot")).width
  tab.point_at(css(".plot"), width / 3.0, 30.0)
  expect heading(tab) == "Year 90" and tab.count(css(".banner, .frame")) == 0

  press = each(
    Press.mouse(css(".plot"), width / 3.0, 30.0),
    Press.finger(css(".plot"), width / 3.0, 30.0),
  )
  press.begin(tab)
  wait(1s)
  expect heading(tab) == "Year 30 of 90" and cursor_share(tab) == "0.33"
  expect tab.count(css(".banner, .frame")) == 2 and tab.count(css(".hint")) == 0
  for (x, said) in [
    (-30.0, "Year 0 of 90"),
    (width - 1.0, "Year 90"),
    (width / 2.0, "Year 45 of 90"),
  ] {
    press.go_on(tab, x - width / 3.0, 30.0)
    wait(1s)
    expect heading(tab) == said and tab.attribute("Pause", "aria-pressed") == "true"
  }

  press.end(tab)
  tab.point_at(css(".plot"), 20.0, 30.0)
  expect heading(tab) == "Year 45 of 90"
}

test "Play and Fast replay at their usual speeds, and pause at the present" {
  set_time_limit(5m)
  tab = open_reef()
  run_to(tab, 1005)
  look_at(tab, 100)
  for (button, said) in [("Play", "Year 160 of 1,005"), ("Fast", "Year 520 of 1,005")] {
    tab.click(button)
    wait(2s)
    expect heading(tab) == said
  }

  wait(5s)
  expect heading(tab) == "Year 1,005" and tab.attribute("Pause", "aria-pressed") == "true"

  look_at(tab, 0)
  tab.click("Play")
  tab.click("Back to now")
  wait(1s)
  expect heading(tab) == "Year 1,005"
}

test "each of the curve's keys skips as far as the help says, and stops at either end" {
  set_time_limit(5m)
  tab = open_reef()
  run_to(tab, 1995)
  for (key, year) in [
    ("left", "1,994"), ("[", "1,984"), ("pagedown", "1,884"), ("shift+pagedown", "884"),
    ("shift+pagedown", "0"), ("shift+pageup", "1,000"), ("pageup", "1,100"), ("]", "1,110"),
    ("right", "1,111"), ("home", "0"),
  ] {
    tab.press_in("Year shown", key)
    expect heading(tab) == "Year {year} of 1,995"
  }

  tab.press("end")
  tab.press("right")
  expect heading(tab) == "Year 1,995"
  tab.press("?")
  expect tab.is_visible("Look back.") and tab.is_visible("Back 1,000 years")
}

fn is_coral(c: TestColor) -> Bool { is_pink(c) or is_gold(c) or is_violet(c) }

// The sea is out of the way in that year, so that nothing moves in the cliff.
test "the picture of an earlier year is the one that it had, with nothing later in it" {
  set_time_limit(20m)
  tab = open_reef()
  run_to(tab, 915)
  drag_handle_to(tab, -15.0)
  run_to(tab, 960)
  tab.click("Light")
  wait(12s)
  draw(tab)
  cliff = colors(tab, (320, 238), (360, 250), 2)
  tab.set_gpu_drawing(false)

  drag_handle_to(tab, 5.0)
  run_to(tab, 2760)
  draw(tab)
  expect colors(tab, (260, 208), (360, 220), 3).count(is_pink) > 20 and color(tab, 600, 300).r < 150
  tab.set_gpu_drawing(false)
  look_at(tab, 960)
  draw(tab)
  expect colors(tab, (320, 238), (360, 250), 2) == cliff and cliff.count(is_coral) > 10
  expect not colors(tab, (260, 208), (360, 220), 3).any(is_pink) and is_gold(color(tab, 600, 305))
}

// Each way of changing the present, with how far down it drags, under a sea at +1 m.
fn attempts() -> List<(Press, F64)> {
  (stage, rise) = (css(".stage"), sea_y(20.0) - sea_y(1.0))
  [
    (Press.mouse(stage, 400.0, 255.0), 0.0),
    (Press.finger(stage, 400.0, 255.0), 0.0),
    (Press.key("Sea level", "s"), 0.0),
    (Press.key("Sea level", "l"), 0.0),
    (Press.key("Sea level", "up"), 0.0),
    (Press.mouse(stage, 500.0, sea_y(1.0)), rise),
    (Press.mouse(stage, 620.0, sea_y(1.0)), rise),
    (Press.mouse("Fall", 10.0, 8.0), 0.0),
    (Press.mouse("Lime supply", 10.0, 8.0), 0.0),
    (Press.key("Lime supply", "left"), 0.0),
    (Press.mouse("Wild larvae", 10.0, 8.0), 0.0),
    (Press.key("Wild larvae", "space"), 0.0),
  ]
}

fn settings_and_figures(tab: BrowserTab) -> List<Text> {
  tab.texts(css(".banner span, .hint, .handle, .year, .setting [aria-pressed=true], .ledger b"))
}

test "nothing changes the past, the page says why, and the reef grows on as if nobody had looked" {
  set_time_limit(10m)
  tab = open_reef()
  run_to(tab, 1365)
  present = settings_and_figures(tab)
  has_looked = each(false, true)
  if has_looked {
    look_at(tab, 1000)
    past = settings_and_figures(tab)
    for (press, down) in attempts() {
      press.make(tab, down: down)
      expect (press, tab.texts(css(".banner span"))) == (press, ["The past can't be changed."])
      expect tab.value("Lime supply") == "30" and tab.is_checked("Wild larvae")
      wait(5500ms)
      expect settings_and_figures(tab) == past
    }

    tab.click("Fast")
    wait(4s)
    expect settings_and_figures(tab) == present
  }

  run_to(tab, 2265)
  expect heading(tab) == "Year 2,265" and ledger(tab) == [20_403, 3000, 17_403]
}

test "in the past, a pinch zooms and the ground pans, with no complaint" {
  set_time_limit(5m)
  tab = open_reef()
  look_at(tab, 0)
  tab.finger_down(css("canvas"), 500.0, 250.0)
  wait(100ms)
  tab.finger_down(css("canvas"), 540.0, 250.0, finger: 2)
  tab.finger_move(css("canvas"), 580.0, 250.0, finger: 2)
  tab.finger_up(finger: 2)
  tab.finger_up()
  marks = tab.bounding_boxes(css(".mark"))
  expect (marks[0].y - marks[1].y).round() == 80.0
  drag(tab, (20, 300), (20, 330))
  expect (tab.bounding_boxes(css(".mark"))[0].y - marks[0].y).round() == 30.0
  expect tab.texts(css(".banner span")) == ["Looking back"]
}

test "a press on the past is explained once it can't be a pinch, and again when it's let go" {
  set_time_limit(5m)
  tab = open_reef()
  look_at(tab, 0)
  tab.point_at(css(".stage"), 500.0, each(150.0, sea_y(0.0)))
  tab.pointer_down()
  for (time, said) in [
    (150ms, "Looking back"),
    (100ms, "The past can't be changed."),
    (5s, "Looking back"),
  ] {
    point(tab, 520, 200)
    wait(time)
    expect tab.texts(css(".banner span")) == [said]
  }

  tab.pointer_up()
  expect tab.texts(css(".banner span")) == ["The past can't be changed."]
}

test "nothing is planted in the past, and the page says why" {
  set_time_limit(5m)
  tab = open_for_planting()
  look_at(tab, 50)
  for y in [150, 230, 300] {
    tap(tab, 300, y)
    expect tab.texts(css(".banner span")) == ["The past can't be changed."]
    wait(5500ms)
  }

  point(tab, 300, 150)
  tab.press("s")
  expect tab.texts(css(".banner span")) == ["The past can't be changed."]
  tab.click("Back to now")
  expect heading(tab) == "Year 100" and lime_in_skeletons(tab) == 0
}
