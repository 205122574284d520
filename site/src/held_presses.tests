// Presses that are still held when the page comes back from the past.
import test_tabs { BrowserTab, css, role, wait }
import ./helpers {
  Press, heading, lime_in_skeletons, look_at, open_bare_reef, open_reef, point, run_to, sea_y,
}

with test_tabs

// The year, the sea, the ledger and the three settings that the present runs under.
fn present(tab: BrowserTab) -> List<Text> {
  tab.texts(css(".year, .handle, [aria-label=Sea] [aria-pressed=true], .ledger b"))
    + [tab.value("Lime supply"), "{tab.is_checked("Wild larvae")}"]
}

fn start_replay(tab: BrowserTab, speed: Str) {
  tab.press_in("Year shown", "home")
  tab.click(role(:button, speed))
}

test "a key that's held through a replay scatters nothing and leaves the sea, until it's let go" {
  set_time_limit(10m)
  tab = open_bare_reef()
  run_to(tab, 135)
  before = present(tab)
  for key in ["s", "l", "up", "down"] {
    start_replay(tab, "Play")
    point(tab, 340, 240)
    tab.key_down(key)
    for _ in 0..11 {
      wait(500ms)
      tab.key_repeat(key)
    }

    tab.key_up(key)
    expect (key, present(tab)) == (key, before)
  }

  expect before[..3] == ["+0.1 m", "Year 135", "Ice ages"]
  tab.press("up")
  expect present(tab)[..3] == ["+0.6 m", "Year 135", "Hold"]
  run_to(tab, 450)
  expect lime_in_skeletons(tab) == 0
}

test "a press on Rise, Wild larvae or Lime that outlasts a replay does nothing, and the next works" {
  set_time_limit(10m)
  tab = open_reef()
  tab.click("Pause")
  before = present(tab)
  thumb = tab.bounding_box("Lime supply").width - 8.0
  for (press, across) in [
    (Press.mouse("Rise", 10.0, 8.0), 0.0),
    (Press.finger("Rise", 10.0, 8.0), 0.0),
    (Press.key("Rise", "space"), 0.0),
    (Press.mouse("Wild larvae", 10.0, 8.0), 0.0),
    (Press.finger("Wild larvae", 10.0, 8.0), 0.0),
    (Press.key("Wild larvae", "space"), 0.0),
    (Press.mouse("Lime supply", thumb, 8.0), -thumb),
    (Press.finger("Lime supply", thumb, 8.0), -thumb),
    (Press.key("Lime supply", "left"), 0.0),
  ] {
    start_replay(tab, "Play")
    press.begin(tab)
    wait(2s)
    expect heading(tab) == "Year 15"
    press.go_on(tab, across, 0.0)
    expect (press, present(tab)) == (press, before)
    press.end(tab)
    expect (press, present(tab)) == (press, before)

    press.begin(tab)
    press.go_on(tab, across, 0.0)
    press.end(tab)
    expect (press, present(tab) != before) == (press, true)
    tab.click("Ice ages")
    tab.press_in("Lime supply", "end")
    if not tab.is_checked("Wild larvae") { tab.click("Wild larvae") }
  }

  expect before[2] == "Ice ages" and before[6..] == ["30", "true"]
}

test "a press that asked for a replay doesn't set the present running" {
  set_time_limit(5m)
  tab = open_reef()
  (play, fast) = (role(:button, "Play"), role(:button, "Fast"))
  for press in [Press.key(play, "p"), Press.key(play, "enter"), Press.mouse(fast, 10.0, 8.0)] {
    start_replay(tab, if press is :key(_, _) { "Pause" } else { "Play" })
    press.begin(tab)
    wait(2s)
    press.go_on(tab, 0.0, 0.0)
    press.end(tab)
    wait(1s)
    expect (press, heading(tab)) == (press, "Year 15")
  }

  tab.press("p")
  wait(1s)
  expect heading(tab) == "Year 45"
}

// The hint moves on once any larva has been scattered, and a toast follows a refused planting.
fn all_that_could_change(tab: BrowserTab) -> List<Text> {
  present(tab) + tab.texts(css(".toast")) + ["{tab.has_text(css(".hint"), "Touch the water")}"]
}

// The controls are read from the page, so that any new one is tried too.
fn presses_on_controls(tab: BrowserTab) -> List<Press> {
  controls = css(".setting :is(button, input)")
  panel = tab.bounding_box(css(".panel"))
  var presses = List<Press>()
  for box in tab.bounding_boxes(controls) + tab.bounding_boxes(css(".setting label")) {
    (x, y) = (box.x - panel.x + box.width * 0.7, box.y - panel.y + box.height / 2.0)
    presses += [Press.mouse(css(".panel"), x, y), Press.finger(css(".panel"), x, y)]
  }

  for name in tab.texts(css(".setting button")) + ["Plant", "Wild larvae"] {
    presses += [Press.key(name, "space"), Press.key(name, "enter")]
  }

  for key in ["left", "down", "pagedown", "home"] { presses.push(:key("Lime supply", key)) }
  presses
}

// These are in the air, on the sea's surface, in the water, on the ground and on the sea's handle.
fn presses_on_picture() -> List<Press> {
  var presses = List<Press>()
  for (x, y) in [
    (300.0, 150.0), (300.0, sea_y(0.0)), (340.0, 245.0), (300.0, 300.0), (620.0, sea_y(0.0)),
  ] {
    presses += [Press.mouse(css(".stage"), x, y), Press.finger(css(".stage"), x, y)]
  }

  for key in ["s", "l", "up", "down"] { presses.push(:key("Sea level", key)) }
  presses
}

test "no press that began in the past changes the present, wherever it is and whatever comes next" {
  set_time_limit(60m)
  tab = open_reef()
  tab.click("Pause")
  (is_on_picture, is_planting) = each((false, false), (true, false), (true, true))
  if is_planting { tab.click("Plant") }
  is_dragged = each(false, true)
  before = all_that_could_change(tab)
  for press in if is_on_picture { presses_on_picture() } else { presses_on_controls(tab) } {
    start_replay(tab, "Fast")
    press.begin(tab)
    wait(250ms)
    expect heading(tab) == "Year 15"
    if is_dragged {
      // Another press, which is fresh, mustn't lend this one its right to act.
      tab.press("x")
      press.go_on(tab, -8.0, -5.0)
      wait(750ms)
      press.go_on(tab, -12.0, 0.0)
    }

    press.end(tab)
    expect (press, all_that_could_change(tab)) == (press, before)
  }
}

test "a press that began in the present and was refused in the past stays refused" {
  set_time_limit(10m)
  tab = open_reef()
  tab.click("Pause")
  thumb = tab.bounding_box("Lime supply").width - 8.0
  for press in [
    Press.mouse(css(".stage"), 300.0, sea_y(0.0)),
    Press.finger(css(".stage"), 620.0, sea_y(0.0)),
    Press.mouse("Lime supply", thumb, 8.0),
    Press.key("Year shown", "up"),
  ] {
    press.begin(tab)
    before = all_that_could_change(tab)
    tab.press_in("Year shown", "home")
    press.go_on(tab, -20.0, -20.0)
    expect tab.texts(css(".banner span")) == ["The past can't be changed."]
    tab.press("end")
    press.go_on(tab, -40.0, -40.0)
    press.end(tab)
    expect (press, all_that_could_change(tab)) == (press, before)
    wait(5500ms)
  }
}

test "an arrow that moved the pointer in the past doesn't move the sea when Shift is let go" {
  set_time_limit(5m)
  tab = open_reef()
  start_replay(tab, "Fast")
  tab.key_down("shift")
  tab.key_down("up")
  wait(250ms)
  before = present(tab)
  tab.key_up("shift")
  tab.key_repeat("up")
  expect present(tab) == before and tab.count(css(".crosshair")) == 1
}

test "while a refused press is held, a fresh one works, and so does what worked in the past" {
  set_time_limit(5m)
  tab = open_reef()
  start_replay(tab, "Fast")
  tab.key_down("down")
  tab.key_down("=")
  tab.point_at("Light", 10.0, 8.0)
  tab.pointer_down()
  wait(250ms)
  tab.pointer_up()
  expect heading(tab) == "Year 15" and tab.attribute("Light", "aria-pressed") == "true"

  marks = tab.bounding_boxes(css(".mark"))
  tab.key_repeat("=")
  expect tab.bounding_boxes(css(".mark")) != marks

  tab.key_down("up")
  for key in ["down", "up", "down"] { tab.key_repeat(key) }
  tab.click("Rise")
  expect present(tab)[..3] == ["+1.0 m", "Year 15", "Rise"]

  // A screen reader can move a slider with no press at all.
  wait(1s)
  tab.type("Lime supply", "12")
  expect tab.value("Lime supply") == "12"
}

test "a press that began in the past does nothing when a replay reaches the present" {
  set_time_limit(5m)
  tab = open_reef()
  look_at(tab, 0)
  tab.click("Play")
  tab.point_at(css(".stage"), each(500.0, 620.0), sea_y(0.0))
  tab.pointer_down()
  wait(1s)
  tab.point_at(css(".stage"), 500.0, sea_y(20.0))
  tab.pointer_up()
  expect tab.texts(css(".handle, .year")) == ["0.0 m", "Year 15"]
}
