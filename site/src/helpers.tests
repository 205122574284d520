// Steps that the page's tests share. Their window gives the picture one pixel for each cell, so a
// cell at (x, y) is drawn at (x, 370 - y).
import test_tabs { BrowserTab, TestColor, css, open_blank_tab, wait }

// Drawing in software is slow, so nothing is drawn until a test calls `draw`.
pub fn open_reef(has_touch_screen: Bool = false) -> BrowserTab {
  tab = open_blank_tab()
  tab.add_gpu()
  if has_touch_screen { tab.add_touch_screen() }
  tab.resize(640, 1000)
  tab.set_frame_rate(4)
  tab.set_gpu_drawing(false)
  tab.visit("/")
  wait(500ms)
  tab
}

pub fn draw(tab: BrowserTab) {
  tab.set_gpu_drawing(true)
  wait(500ms)
}

pub fn color(tab: BrowserTab, x: Int, y: Int) -> TestColor {
  tab.color_at(css("canvas"), F64(x), F64(y))
}

// The colors at every `step` pixels of a rectangle.
pub fn colors(tab: BrowserTab, from: (Int, Int), to: (Int, Int), step: Int) -> List<TestColor> {
  var found = List<TestColor>()
  for x in from.0..to.0 by step {
    for y in from.1..to.1 by step { found.push(color(tab, x, y)) }
  }

  found
}

pub fn point(tab: BrowserTab, x: Int, y: Int) { tab.point_at(css(".stage"), F64(x), F64(y)) }

pub fn card_at(tab: BrowserTab, x: Int, y: Int) -> List<Text> {
  point(tab, x, y)
  tab.texts(css(".probe *"))
}

pub fn drag(tab: BrowserTab, from: (Int, Int), to: (Int, Int)) {
  point(tab, from.0, from.1)
  tab.pointer_down()
  point(tab, to.0, to.1)
  tab.pointer_up()
}

pub fn tap(tab: BrowserTab, x: Int, y: Int) { drag(tab, (x, y), (x, y)) }

// How far down the picture the sea stands at this height, until the view is zoomed.
pub fn sea_y(meters: F64) -> F64 { 230.0 - 4.0 * meters }

// Drags the sea to this height by its surface, `x` pixels across.
pub fn drag_surface_to(tab: BrowserTab, meters: F64, x: F64 = 500.0) {
  shown = tab.texts(css(".handle"))[0].replace("−", "-").replace(" m", "").to_float()
  tab.point_at(css(".stage"), x, sea_y(shown else panic("the handle gives a height")))
  tab.pointer_down()
  tab.point_at(css(".stage"), x, sea_y(meters))
  tab.pointer_up()
}

// The handle lies over the surface there.
pub fn drag_handle_to(tab: BrowserTab, meters: F64) { drag_surface_to(tab, meters, x: 620.0) }

// A key is pressed with the focus on its target. A pointer is so many pixels into its own.
pub type Press =
  | key(target: Text, key: Text)
  | mouse(target: Text, x: F64, y: F64)
  | finger(target: Text, x: F64, y: F64)

pub fn Press.begin(self, tab: BrowserTab) {
  match self {
    :key(target, key) => {
      tab.focus(target)
      tab.key_down(key)
    }
    :mouse(target, x, y) => {
      tab.point_at(target, x, y)
      tab.pointer_down()
    }
    :finger(target, x, y) => tab.finger_down(target, x, y)
  }
}

// A key repeats, and a pointer moves by this much from where it began.
pub fn Press.go_on(self, tab: BrowserTab, across: F64, down: F64) {
  match self {
    :key(_, key) => tab.key_repeat(key)
    :mouse(target, x, y) => tab.point_at(target, x + across, y + down)
    :finger(target, x, y) => tab.finger_move(target, x + across, y + down)
  }
}

pub fn Press.end(self, tab: BrowserTab) {
  match self {
    :key(_, key) => tab.key_up(key)
    :mouse(_, _, _) => tab.pointer_up()
    :finger(_, _, _) => tab.finger_up()
  }
}

// The whole press at once, with a drag if it's given one.
pub fn Press.make(self, tab: BrowserTab, across: F64 = 0.0, down: F64 = 0.0) {
  @begin(tab)
  if (across, down) != (0.0, 0.0) { @go_on(tab, across, down) }
  @end(tab)
}

// Spreads two fingers and closes them again. The second comes down `delay` after the first.
pub fn pinch(tab: BrowserTab, x: F64, y: F64, delay: Duration) {
  tab.finger_down(css("canvas"), x, y)
  wait(delay)
  tab.finger_down(css("canvas"), x + 40.0, y, finger: 2)
  tab.finger_move(css("canvas"), x + 80.0, y, finger: 2)
  tab.finger_move(css("canvas"), x + 40.0, y, finger: 2)
  tab.finger_up(finger: 2)
  tab.finger_up()
}

pub fn number(text: Str) -> Int {
  text.replace("Year ", "").replace(",", "").to_int() else panic("not a number")
}

// The lime that's been supplied, that's dissolved and that's in skeletons.
pub fn ledger(tab: BrowserTab) -> List<Int> {
  tab.texts(css(".ledger b")).map(text => number(text))
}

pub fn lime_in_skeletons(tab: BrowserTab) -> Int { ledger(tab)[2] }

pub fn heading(tab: BrowserTab) -> Text { tab.texts(css(".year"))[0] }

// Only for the present, since the past's heading has two years.
pub fn year_now(tab: BrowserTab) -> Int { number(heading(tab)) }

// Goes to a year by the curve's keys.
pub fn look_at(tab: BrowserTab, year: Int) {
  tab.press_in("Year shown", "home")
  var left = year
  for (key, years) in [("shift+pageup", 1000), ("pageup", 100), ("]", 10), ("right", 1)] {
    for _ in 0..left / years { tab.press(key) }
    left %= years
  }
}

// Runs to this very year, and pauses. A frame takes 45 years at Fast, and at Play it's made to
// take 1.
pub fn run_to(tab: BrowserTab, year: Int) {
  tab.click("Fast")

  // Painting the curve in software is most of a frame's work, so it's folded away meanwhile.
  tab.click("The sea's history")
  wait(250ms * ((year - year_now(tab)) / 45))
  tab.click("The sea's history")
  tab.click("Play")
  tab.set_frame_rate(40)
  while year_now(tab) < year { wait(25ms) }
  tab.click("Pause")
  tab.set_frame_rate(4)
  expect year_now(tab) == year
}

pub fn start_over(tab: BrowserTab) {
  tab.click("Start over")
  tab.click("Clear the reef")
}

// A bare flank with no wild larvae, so that any skeleton comes of what the test does.
pub fn open_bare_reef() -> BrowserTab {
  tab = open_reef()
  tab.click("Wild larvae")
  start_over(tab)
  tab
}

// A bare flank under a held sea, paused in year 0.
pub fn open_fresh_flank(has_wild_larvae: Bool = false) -> BrowserTab {
  tab = open_reef()
  for control in ["Pause", "Hold"] { tab.click(control) }
  if not has_wild_larvae { tab.click("Wild larvae") }
  start_over(tab)
  tab
}

// A fresh flank, paused in year 100, with Plant on.
pub fn open_for_planting() -> BrowserTab {
  tab = open_fresh_flank()
  run_to(tab, 100)
  expect ledger(tab) == [3000, 3000, 0] and not tab.is_checked("Plant")
  tab.click("Plant")
  tab
}

pub fn expect_refusal(tab: BrowserTab, reason: Str) {
  expect tab.count(css(".toast")) == 1
  expect tab.has_text(css(".toast"), "Nothing was planted. {reason}")
}

pub fn brightness(c: TestColor) -> Int { (3 * c.r + 6 * c.g + c.b) / 10 }

pub fn is_sky(c: TestColor) -> Bool { c.r > 110 and c.g > 160 and c.b > 200 }
pub fn is_water(c: TestColor) -> Bool { c.r < 110 and c.b > 100 and c.g > c.r + 40 }
pub fn is_rock(c: TestColor) -> Bool { 15 < c.r < 100 and c.g < 90 and 25 < c.b < 100 }

pub fn is_pink(c: TestColor) -> Bool {
  c.r > 140 and c.r > c.g + 60 and c.b > c.g - 25 and c.r > c.b + 30
}

pub fn is_gold(c: TestColor) -> Bool { c.r > 135 and c.g > c.b + 70 and c.r > c.g }
pub fn is_violet(c: TestColor) -> Bool { c.b > 140 and c.b > c.g + 70 and c.r > c.g - 20 }
pub fn is_silt(c: TestColor) -> Bool { 50 < c.r < 130 and c.g + 15 < c.b < 110 and c.r < c.b + 40 }
