// Presses that are still held when the page comes back from the past.
import test_tabs { BrowserTab, css, wait }
import ./helpers { heading, ledger, open_bare_reef, open_reef, point, run_to }

with test_tabs

// A key is pressed with the focus on its target. A pointer is so many pixels into its own.
type Hold =
  | key(target: Text, key: Text)
  | mouse(target: Text, x: F64, y: F64)
  | finger(target: Text, x: F64, y: F64)

fn Hold.begin(self, tab: BrowserTab) {
  match self {
    :key(target, key) => {
      tab.focus(target)
      tab.key_down(key)
    }
    :mouse(target, x, y) => {
      tab.point_at(target, x, y)
      tab.pointer_down()
    }
    :finger(target, x, y) => tab.finger_down(target, x, y)
  }
}

// A key repeats, and a pointer moves by this much from where it began.
fn Hold.go_on(self, tab: BrowserTab, across: F64, down: F64) {
  match self {
    :key(_, key) => tab.key_repeat(key)
    :mouse(target, x, y) => tab.point_at(target, x + across, y + down)
    :finger(target, x, y) => tab.finger_move(target, x + across, y + down)
  }
}

fn Hold.end(self, tab: BrowserTab) {
  match self {
    :key(_, key) => tab.key_up(key)
    :mouse(_, _, _) => tab.pointer_up()
    :finger(_, _, _) => tab.finger_up()
  }
}

// The year, the sea, the ledger and the three settings that the present runs under.
fn present(tab: BrowserTab) -> List<Text> {
  tab.texts(css(".year, .handle, [aria-label=Sea] [aria-pressed=true], .ledger b"))
    + [tab.value("Lime supply"), "{tab.is_checked("Wild larvae")}"]
}

fn start_replay(tab: BrowserTab, speed: Str) {
  tab.press_in("Year shown", "home")
  tab.click(speed)
}

test "a key that's held through a replay scatters nothing and leaves the sea, until it's let go" {
  set_time_limit(10m)
  tab = open_bare_reef()
  run_to(tab, 135)
  before = present(tab)
  for key in ["s", "l", "up", "down"] {
    start_replay(tab, "Play")
    point(tab, 340, 240)
    tab.key_down(key)
    for _ in 0..11 {
      wait(500ms)
      tab.key_repeat(key)
    }

    tab.key_up(key)
    expect (key, present(tab)) == (key, before)
  }

  expect before[..3] == ["+0.1 m", "Year 135", "Ice ages"]
  tab.press("up")
  expect present(tab)[..3] == ["+0.6 m", "Year 135", "Hold"]
  run_to(tab, 450)
  expect ledger(tab)[2] == 0
}

test "a press on Rise, Wild larvae or Lime that outlasts a replay does nothing, and the next works" {
  set_time_limit(10m)
  tab = open_reef()
  tab.click("Pause")
  before = present(tab)
  thumb = tab.bounding_box("Lime supply").width - 8.0
  for (hold, across) in [
    (Hold.mouse("Rise", 10.0, 8.0), 0.0),
    (Hold.finger("Rise", 10.0, 8.0), 0.0),
    (Hold.key("Rise", "space"), 0.0),
    (Hold.mouse("Wild larvae", 10.0, 8.0), 0.0),
    (Hold.finger("Wild larvae", 10.0, 8.0), 0.0),
    (Hold.key("Wild larvae", "space"), 0.0),
    (Hold.mouse("Lime supply", thumb, 8.0), -thumb),
    (Hold.finger("Lime supply", thumb, 8.0), -thumb),
    (Hold.key("Lime supply", "left"), 0.0),
  ] {
    start_replay(tab, "Play")
    hold.begin(tab)
    wait(2s)
    expect heading(tab) == "Year 15"
    hold.go_on(tab, across, 0.0)
    expect (hold, present(tab)) == (hold, before)
    hold.end(tab)
    expect (hold, present(tab)) == (hold, before)
  }

  expect before[2] == "Ice ages" and before[6..] == ["30", "true"]
  tab.click("Rise")
  tab.click("Wild larvae")
  tab.press_in("Lime supply", "left")
  expect present(tab)[2] == "Rise" and present(tab)[6..] == ["29", "false"]
}
