// Presses that are still held when the page comes back from the past.
import test_tabs { BrowserTab, css, role, wait }
import ./helpers { heading, lime_in_skeletons, open_bare_reef, open_reef, point, run_to }

with test_tabs

// A key is pressed with the focus on its target. A pointer is so many pixels into its own.
type Hold =
  | key(target: Text, key: Text)
  | mouse(target: Text, x: F64, y: F64)
  | finger(target: Text, x: F64, y: F64)

fn Hold.begin(self, tab: BrowserTab) {
  match self {
    :key(target, key) => {
      tab.focus(target)
      tab.key_down(key)
    }
    :mouse(target, x, y) => {
      tab.point_at(target, x, y)
      tab.pointer_down()
    }
    :finger(target, x, y) => tab.finger_down(target, x, y)
  }
}

// A key repeats, and a pointer moves by this much from where it began.
fn Hold.go_on(self, tab: BrowserTab, across: F64, down: F64) {
  match self {
    :key(_, key) => tab.key_repeat(key)
    :mouse(target, x, y) => tab.point_at(target, x + across, y + down)
    :finger(target, x, y) => tab.finger_move(target, x + across, y + down)
  }
}

fn Hold.end(self, tab: BrowserTab) {
  match self {
    :key(_, key) => tab.key_up(key)
    :mouse(_, _, _) => tab.pointer_up()
    :finger(_, _, _) => tab.finger_up()
  }
}

// The year, the sea, the ledger and the three settings that the present runs under.
fn present(tab: BrowserTab) -> List<Text> {
  tab.texts(css(".year, .handle, [aria-label=Sea] [aria-pressed=true], .ledger b"))
    + [tab.value("Lime supply"), "{tab.is_checked("Wild larvae")}"]
}

fn start_replay(tab: BrowserTab, speed: Str) {
  tab.press_in("Year shown", "home")
  tab.click(role(:button, speed))
}

test "a key that's held through a replay scatters nothing and leaves the sea, until it's let go" {
  set_time_limit(10m)
  tab = open_bare_reef()
  run_to(tab, 135)
  before = present(tab)
  for key in ["s", "l", "up", "down"] {
    start_replay(tab, "Play")
    point(tab, 340, 240)
    tab.key_down(key)
    for _ in 0..11 {
      wait(500ms)
      tab.key_repeat(key)
    }

    tab.key_up(key)
    expect (key, present(tab)) == (key, before)
  }

  expect before[..3] == ["+0.1 m", "Year 135", "Ice ages"]
  tab.press("up")
  expect present(tab)[..3] == ["+0.6 m", "Year 135", "Hold"]
  run_to(tab, 450)
  expect lime_in_skeletons(tab) == 0
}

test "a press on Rise, Wild larvae or Lime that outlasts a replay does nothing, and the next works" {
  set_time_limit(10m)
  tab = open_reef()
  tab.click("Pause")
  before = present(tab)
  thumb = tab.bounding_box("Lime supply").width - 8.0
  for (hold, across) in [
    (Hold.mouse("Rise", 10.0, 8.0), 0.0),
    (Hold.finger("Rise", 10.0, 8.0), 0.0),
    (Hold.key("Rise", "space"), 0.0),
    (Hold.mouse("Wild larvae", 10.0, 8.0), 0.0),
    (Hold.finger("Wild larvae", 10.0, 8.0), 0.0),
    (Hold.key("Wild larvae", "space"), 0.0),
    (Hold.mouse("Lime supply", thumb, 8.0), -thumb),
    (Hold.finger("Lime supply", thumb, 8.0), -thumb),
    (Hold.key("Lime supply", "left"), 0.0),
  ] {
    start_replay(tab, "Play")
    hold.begin(tab)
    wait(2s)
    expect heading(tab) == "Year 15"
    hold.go_on(tab, across, 0.0)
    expect (hold, present(tab)) == (hold, before)
    hold.end(tab)
    expect (hold, present(tab)) == (hold, before)

    hold.begin(tab)
    hold.go_on(tab, across, 0.0)
    hold.end(tab)
    expect (hold, present(tab) != before) == (hold, true)
    tab.click("Ice ages")
    tab.press_in("Lime supply", "end")
    if not tab.is_checked("Wild larvae") { tab.click("Wild larvae") }
  }

  expect before[2] == "Ice ages" and before[6..] == ["30", "true"]
}

test "a press that asked for a replay doesn't set the present running" {
  set_time_limit(5m)
  tab = open_reef()
  (play, fast) = (role(:button, "Play"), role(:button, "Fast"))
  for hold in [Hold.key(play, "p"), Hold.key(play, "enter"), Hold.mouse(fast, 10.0, 8.0)] {
    start_replay(tab, if hold is :key(_, _) { "Pause" } else { "Play" })
    hold.begin(tab)
    wait(2s)
    hold.go_on(tab, 0.0, 0.0)
    hold.end(tab)
    wait(1s)
    expect (hold, heading(tab)) == (hold, "Year 15")
  }

  tab.press("p")
  wait(1s)
  expect heading(tab) == "Year 45"
}

// The hint moves on once any larva has been scattered, and a toast follows a refused planting.
fn all_that_could_change(tab: BrowserTab) -> List<Text> {
  present(tab) + tab.texts(css(".toast")) + ["{tab.has_text(css(".hint"), "Touch the water")}"]
}

// The controls are read from the page, so that any new one is tried too.
fn holds_on_controls(tab: BrowserTab) -> List<Hold> {
  controls = css(".setting :is(button, input)")
  panel = tab.bounding_box(css(".panel"))
  var holds = List<Hold>()
  for box in tab.bounding_boxes(controls) + tab.bounding_boxes(css(".setting label")) {
    (x, y) = (box.x - panel.x + box.width * 0.7, box.y - panel.y + box.height / 2.0)
    holds += [Hold.mouse(css(".panel"), x, y), Hold.finger(css(".panel"), x, y)]
  }

  for name in tab.texts(css(".setting button")) + ["Plant", "Wild larvae"] {
    holds += [Hold.key(name, "space"), Hold.key(name, "enter")]
  }

  for key in ["left", "down", "pagedown", "home"] { holds.push(:key("Lime supply", key)) }
  holds
}

// These are in the air, on the sea's surface, in the water, on the ground and on the sea's handle.
fn holds_on_picture() -> List<Hold> {
  var holds = List<Hold>()
  for (x, y) in [(300.0, 150.0), (300.0, 230.0), (340.0, 245.0), (300.0, 300.0), (620.0, 230.0)] {
    holds += [Hold.mouse(css(".stage"), x, y), Hold.finger(css(".stage"), x, y)]
  }

  for key in ["s", "l", "up", "down"] { holds.push(:key("Sea level", key)) }
  holds
}

test "no press that began in the past changes the present, wherever it is and whatever comes next" {
  set_time_limit(60m)
  tab = open_reef()
  tab.click("Pause")
  (is_on_picture, is_planting) = each((false, false), (true, false), (true, true))
  if is_planting { tab.click("Plant") }
  is_dragged = each(false, true)
  before = all_that_could_change(tab)
  for hold in if is_on_picture { holds_on_picture() } else { holds_on_controls(tab) } {
    start_replay(tab, "Fast")
    hold.begin(tab)
    wait(250ms)
    expect heading(tab) == "Year 15"
    if is_dragged {
      // Another press, which is fresh, mustn't lend this one its right to act.
      tab.press("x")
      hold.go_on(tab, -8.0, -5.0)
      wait(750ms)
      hold.go_on(tab, -12.0, 0.0)
    }

    hold.end(tab)
    expect (hold, all_that_could_change(tab)) == (hold, before)
  }
}

test "a press that began in the present and was refused in the past stays refused" {
  set_time_limit(10m)
  tab = open_reef()
  tab.click("Pause")
  thumb = tab.bounding_box("Lime supply").width - 8.0
  for hold in [
    Hold.mouse(css(".stage"), 300.0, 230.0),
    Hold.finger(css(".stage"), 620.0, 230.0),
    Hold.mouse("Lime supply", thumb, 8.0),
    Hold.key("Year shown", "up"),
  ] {
    hold.begin(tab)
    before = all_that_could_change(tab)
    tab.press_in("Year shown", "home")
    hold.go_on(tab, -20.0, -20.0)
    expect tab.texts(css(".banner span")) == ["The past can't be changed."]
    tab.press("end")
    hold.go_on(tab, -40.0, -40.0)
    hold.end(tab)
    expect (hold, all_that_could_change(tab)) == (hold, before)
    wait(5500ms)
  }
}

test "an arrow that moved the pointer in the past doesn't move the sea when Shift is let go" {
  set_time_limit(5m)
  tab = open_reef()
  start_replay(tab, "Fast")
  tab.key_down("shift")
  tab.key_down("up")
  wait(250ms)
  before = present(tab)
  tab.key_up("shift")
  tab.key_repeat("up")
  expect present(tab) == before and tab.count(css(".crosshair")) == 1
}

test "while a refused press is held, a fresh one works, and so does what worked in the past" {
  set_time_limit(5m)
  tab = open_reef()
  start_replay(tab, "Fast")
  tab.key_down("down")
  tab.key_down("=")
  tab.point_at("Light", 10.0, 8.0)
  tab.pointer_down()
  wait(250ms)
  tab.pointer_up()
  expect heading(tab) == "Year 15" and tab.attribute("Light", "aria-pressed") == "true"

  marks = tab.bounding_boxes(css(".mark"))
  tab.key_repeat("=")
  expect tab.bounding_boxes(css(".mark")) != marks

  tab.key_down("up")
  for key in ["down", "up", "down"] { tab.key_repeat(key) }
  tab.click("Rise")
  expect present(tab)[..3] == ["+1.0 m", "Year 15", "Rise"]

  // A screen reader can move a slider with no press at all.
  wait(1s)
  tab.type("Lime supply", "12")
  expect tab.value("Lime supply") == "12"
}
