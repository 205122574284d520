// The card beside the pointer. It has to agree with the picture, so most of these read a pixel and
// then point at it.
import test_tabs { BoundingBox, BrowserTab, TestColor, css, wait }
import ./helpers {
  card_at, color, drag_handle_to, drag_surface_to, draw, is_gold, is_pink, is_silt, is_violet,
  open_bare_reef, open_reef, point, run_to,
}

with test_tabs

fn reef_of_year_1455() -> BrowserTab {
  tab = open_reef()
  wait(48s)
  tab.click("Pause")
  wait(3s)
  tab
}

test "a branch and a plate that are drawn over silt read as coral" {
  set_time_limit(20m)
  tab = reef_of_year_1455()
  draw(tab)
  expect is_pink(color(tab, 353, 238)) and is_violet(color(tab, 406, 278))
  tab.set_gpu_drawing(false)
  expect card_at(tab, 353, 238)[0] == "Branching coral"
  expect card_at(tab, 406, 278)[0] == "Plate coral"
}

fn zoom_in_fully(tab: BrowserTab, x: Int, y: Int) {
  point(tab, x, y)
  for _ in 0..5 { tab.press("=") }
}

// Returns none for a color that could be several things, such as an outline or a shadow.
fn title_for(c: TestColor) -> Text? {
  if is_pink(c) { return "Branching coral" }
  if is_gold(c) { return "Domed coral" }
  if is_violet(c) { "Plate coral" } else { none }
}

// Points at the middle of every `step`th pixel of a rectangle, and expects the card to name the
// coral whose color is there. Returns the titles that it checked. Larvae and fish have the corals'
// colors, so the rectangle has to be clear of them.
fn sweep(tab: BrowserTab, from: (Int, Int), to: (Int, Int), step: Int) -> List<Text> {
  draw(tab)
  var seen = List<(F64, F64, Text)>()
  for column in from.0..to.0 by step {
    for row in from.1..to.1 by step {
      (x, y) = (F64(column) + 0.5, F64(row) + 0.5)
      if title_for(tab.color_at(css("canvas"), x, y)) is some(title) { seen.push((x, y, title)) }
    }
  }

  // Otherwise each move of the pointer would draw a frame.
  tab.set_gpu_drawing(false)
  var misread = List<Text>()
  for (x, y, title) in seen {
    tab.point_at(css(".stage"), x, y)
    said = tab.texts(css(".probe b")).join("")
    if said != title { misread.push("{title} at ({x}, {y}) reads as '{said}'") }
  }

  expect misread == []
  seen.map(place => place.2)
}

test "zoomed out, the card names the coral that's drawn under the pointer" {
  set_time_limit(20m)
  checked = sweep(reef_of_year_1455(), (330, 235), (410, 295), 5)
  expect checked.size > 40 and Set.of(checked).size == 3
}

test "at full zoom, the card names the coral that's drawn under the pointer" {
  set_time_limit(20m)
  tab = reef_of_year_1455()
  zoom_in_fully(tab, 400, 270)
  checked = sweep(tab, (90, 100), (460, 365), 23)
  expect checked.size > 40 and Set.of(checked).size == 3
}

test "the card names a dry branch that's drawn against the sky" {
  set_time_limit(20m)
  tab = reef_of_year_1455()
  drag_handle_to(tab, -15.0)
  expect tab.texts(css(".handle")) == ["−15.0 m"]
  zoom_in_fully(tab, 400, 215)
  expect sweep(tab, (459, 220), (505, 290), 7).size > 15
}

test "beside the corals, bare silt and open water read as what they are" {
  set_time_limit(20m)
  tab = reef_of_year_1455()
  expect card_at(tab, 500, 250)
    == ["8.5 m deep", "Light 55%, surf 41%", "Suits branching and domed larvae"]
  zoom_in_fully(tab, 400, 255)
  draw(tab)
  expect is_silt(color(tab, 75, 230))
  expect card_at(tab, 75, 230)[0] == "Silt"
}

fn card_fits(tab: BrowserTab, width: Int, height: Int) -> Bool {
  box = tab.bounding_box(css(".probe"))
  0.0 <= box.x <= F64(width) - box.width and 0.0 <= box.y <= F64(height) - box.height
}

test "on a phone, the card for the middle of the picture isn't cut off" {
  set_time_limit(5m)
  tab = open_reef()
  drag_surface_to(tab, 30.5)
  tab.resize(390, 800)
  wait(500ms)

  // The section stands on the bottom of the picture.
  y = tab.bounding_box(css(".stage")).height.to_int_clamped(0, 800) - 140
  expect card_at(tab, 194, y).last() == "Suits branching and domed larvae"
  expect card_fits(tab, 390, 800)
}

test "in any window, the card is in full view, and near the pointer without covering it" {
  set_time_limit(10m)
  (width, height) = each((320, 568), (800, 360), (1280, 720))
  tab = open_reef()
  drag_handle_to(tab, 45.0)
  tab.resize(width, height)
  wait(500ms)

  // This zooms in on water 8 m deep, which has a long card, until it spans the picture.
  stage = tab.bounding_box(css(".stage"))
  scale = min(stage.width / 640.0, stage.height / 370.0)
  middle = stage.height - 287.0 * scale
  tab.point_at(css(".stage"), 400.0 * scale, middle)
  for _ in 0..5 { tab.press("=") }
  for across in [0.01, 0.3, 0.49, 0.51, 0.75, 0.99] {
    for y in [middle - 20.0, middle, middle + 60.0] {
      x = stage.width * across
      tab.point_at(css(".stage"), x, y)
      box = tab.bounding_box(css(".probe"))
      expect card_fits(tab, width, height)
      expect box.overlaps(around(x, y, 40.0)) and not box.overlaps(around(x, y, 5.0))
    }
  }
}

fn around(x: F64, y: F64, reach: F64) -> BoundingBox {
  BoundingBox { x: x - reach, y: y - reach, width: 2.0 * reach, height: 2.0 * reach }
}

test "a buried colony's card says that it was smothered" {
  set_time_limit(5m)
  tab = open_reef()
  run_to(tab, 4155)
  expect card_at(tab, 392, 214).last() == "Smothered by silt or other coral, in year 2,018"

  // That's the longest card, and a small phone has to wrap it.
  tab.resize(300, 568)
  wait(500ms)
  scale = 300.0 / 640.0
  y = tab.bounding_box(css(".stage")).height - 155.5 * scale
  tab.point_at(css(".stage"), 392.0 * scale, y)
  expect tab.has_text(css(".probe"), "Smothered") and card_fits(tab, 300, 568)
}

test "the probe reads the water under the pointer" {
  set_time_limit(5m)
  tab = open_reef()
  expect card_at(tab, 560, 290) == ["15.0 m deep", "Light 29%, surf 0%", "Suits plate larvae"]
  point(tab, 560, 100)
  expect tab.count(css(".probe")) == 0
}

test "the card stays where a finger lifts, unless that's off the picture" {
  set_time_limit(5m)
  tab = open_bare_reef()
  tab.point_at(css(".stage"), 560.0, 260.0)
  for _ in 0..5 { tab.press("=") }
  for (y, cards) in [(360.0, 1), (400.0, 0)] {
    tab.finger_down(css("canvas"), 300.0, 300.0)
    tab.finger_move(css("canvas"), 300.0, y)
    tab.finger_up()
    expect tab.count(css(".probe")) == cards
  }
}
