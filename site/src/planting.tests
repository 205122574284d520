// Planting one coral, on the page.
import test_tabs { BrowserTab, css, wait }
import ./helpers {
  Press, card_at, color, colors, drag, drag_surface_to, draw, expect_refusal, heading, is_pink,
  ledger, lime_in_skeletons, look_at, open_for_planting, open_fresh_flank, open_reef, pinch, point,
  run_to, sea_y, start_over, tap,
}

with test_tabs

fn living(kind: Str, year: Int, depth: Str) -> List<Text> {
  ["{kind} coral", "Built in year {year.with_commas()}, under {depth} m of water", "Still alive"]
}

fn chosen_larvae(tab: BrowserTab) -> List<Text> {
  tab.texts(css("[aria-label=Larvae] [aria-pressed=true]"))
}

test "Plant goes with one kind of larva, and never with Mixed" {
  set_time_limit(5m)
  tab = open_reef()
  tab.click("Plant")
  expect tab.is_checked("Plant") and chosen_larvae(tab) == ["Branching"]
  expect tab.texts(css(".hint")) == ["Touch the water above the slope to plant one coral."]
  tab.click("Plate")
  expect tab.is_checked("Plant")
  for _ in 0..2 {
    tab.click("Plant")
    expect chosen_larvae(tab) == ["Plate"]
  }

  tab.click("Mixed")
  expect not tab.is_checked("Plant") and chosen_larvae(tab) == ["Mixed"]
  tab.press("?")
  expect tab.is_visible("Race three corals.")
}

test "a click in the air plants one colony, which shows while the world stays paused" {
  set_time_limit(20m)
  tab = open_for_planting()
  draw(tab)
  expect not is_pink(color(tab, 300, 241))
  tap(tab, 300, 150)
  wait(500ms)
  expect is_pink(color(tab, 300, 241)) and color(tab, 307, 241).r > 200
  expect not colors(tab, (290, 140), (310, 160), 2).any(is_pink)
  tab.set_gpu_drawing(false)
  expect lime_in_skeletons(tab) == 2 and card_at(tab, 300, 241) == living("Branching", 101, "3.0")
  expect heading(tab) == "Year 101" and tab.attribute("Pause", "aria-pressed") == "true"

  run_to(tab, 401)
  expect lime_in_skeletons(tab) > 20 and card_at(tab, 300, 241).last() == "Still alive"
}

test "a mouse, a finger and the keys each plant one colony" {
  set_time_limit(5m)
  tab = open_for_planting()
  tap(tab, 300, 150)
  tab.click("Domed")
  tab.finger_down(css("canvas"), 360.0, 250.0)
  tab.finger_up()
  tab.click("Plate")
  point(tab, 320, 185)
  for _ in 0..6 { tab.press("shift+right") }
  tab.key_down("s")
  for _ in 0..3 { tab.key_repeat("s") }
  tab.key_up("s")
  wait(1s)
  expect lime_in_skeletons(tab) == 6 and tab.count(css(".toast")) == 0
  expect card_at(tab, 300, 241) == living("Branching", 101, "3.0")
  expect card_at(tab, 360, 268) == living("Domed", 102, "9.8")
  expect card_at(tab, 380, 279) == living("Plate", 103, "12.5")
}

test "two colonies can be planted a meter apart" {
  set_time_limit(5m)
  tab = open_for_planting()
  tab.click("Domed")
  for x in [360, 364] { tap(tab, x, 150) }
  expect lime_in_skeletons(tab) == 6 and card_at(tab, 360, 268) == living("Domed", 101, "9.8")
  expect card_at(tab, 364, 270) == living("Domed", 102, "10.3")
}

test "a colony is planted on a dead one, and looking back shows each from its own year" {
  set_time_limit(10m)
  tab = open_for_planting()
  tab.click("Domed")
  tap(tab, 400, 150)
  run_to(tab, 1101)
  before = lime_in_skeletons(tab)
  tap(tab, 400, 150)
  expect lime_in_skeletons(tab) == before + 3
  expect card_at(tab, 400, 274) == living("Domed", 1102, "11.0")
  expect card_at(tab, 400, 278).last() == "Died of old age, in year 801"

  look_at(tab, 99)
  expect lime_in_skeletons(tab) == 0 and card_at(tab, 400, 283)[0] == "13.3 m deep"
  look_at(tab, 500)
  expect card_at(tab, 400, 283).last() == "Still alive"
  expect card_at(tab, 400, 274)[0] == "11.0 m deep"
}

test "a press that's held and moved builds just what a click does" {
  set_time_limit(5m)
  tab = open_for_planting()
  tab.click("Domed")
  tab.click("Play")
  (mouse, finger) =
    (Press.mouse(css(".stage"), 360.0, 249.0), Press.finger(css(".stage"), 360.0, 249.0))
  (press, is_held) = each((mouse, false), (mouse, true), (finger, true))
  if is_held { press.begin(tab) } else { press.make(tab) }
  for across in 5..=40 by 5 {
    press.go_on(tab, F64(across), 0.0)
    wait(375ms)
    if across == 10 { expect lime_in_skeletons(tab) == 3 }
  }

  if is_held { press.end(tab) }

  // By now the dome has stopped growing, and any larva would have settled.
  run_to(tab, 800)
  expect lime_in_skeletons(tab) == 447 and card_at(tab, 360, 266)[0] == "Domed coral"
}

test "dragging, pinching and an interrupted touch plant nothing, and L and Mixed still scatter" {
  set_time_limit(10m)
  tab = open_for_planting()

  // These are in the air, on the sea's surface, in the water and on the ground.
  for y in [200.0, sea_y(0.0), 241.0, 320.0] {
    for delay in [0ms, 400ms] { pinch(tab, 330.0, y, delay) }
    tab.finger_down(css("canvas"), 330.0, y)
    tab.cancel_touch()
  }

  tab.press("=")
  before = tab.bounding_box(css(".handle")).y
  drag(tab, (20, 300), (20, 320))
  expect (tab.bounding_box(css(".handle")).y - before).round() == 20.0
  tab.press("-")
  drag_surface_to(tab, 5.0, x: 300.0)
  wait(1s)
  expect tab.texts(css(".handle, .year")) == ["+5.0 m", "Year 100"]
  expect lime_in_skeletons(tab) == 0 and tab.count(css(".toast")) == 0

  if each(true, false) {
    tab.press("l")
  } else {
    tab.click("Mixed")
    tap(tab, 340, 235)
  }

  expect lime_in_skeletons(tab) == 0
  run_to(tab, 300)
  expect lime_in_skeletons(tab) > 0
}

test "with the mouse off the picture, S plants below its middle, unless Shift is down" {
  set_time_limit(5m)
  tab = open_fresh_flank()
  tab.click("Plant")
  tab.hover("Branching")
  tab.press("shift+s")
  expect heading(tab) == "Year 0" and tab.count(css(".toast")) == 0
  tab.press("s")
  expect heading(tab) == "Year 1" and ledger(tab) == [30, 28, 2]
  expect card_at(tab, 320, 251) == living("Branching", 1, "5.5")
}

test "a pinch plants only if its second finger comes more than half a second late" {
  set_time_limit(5m)
  (delay, year, figures) = each((450ms, "Year 0", [0, 0, 0]), (550ms, "Year 1", [30, 28, 2]))
  tab = open_fresh_flank()
  tab.click("Plant")
  pinch(tab, 300.0, 150.0, delay)
  expect heading(tab) == year and ledger(tab) == figures
}

test "if Plant goes off under a waiting finger, it neither plants nor scatters" {
  set_time_limit(5m)
  tab = open_fresh_flank()
  tab.click("Plant")
  tab.finger_down(css("canvas"), 300.0, 150.0)
  wait(200ms)
  tab.press_in("Plant", "space")
  wait(1s)
  tab.finger_up()
  expect heading(tab) == "Year 0" and not tab.is_checked("Plant")
  run_to(tab, 300)
  expect lime_in_skeletons(tab) == 0
}

test "if Plant goes on under a waiting finger, it plants when it lifts" {
  set_time_limit(5m)
  tab = open_fresh_flank()
  tab.finger_down(css("canvas"), 300.0, 150.0)
  wait(100ms)
  tab.press_in("Plant", "space")
  wait(1s)
  expect heading(tab) == "Year 0"
  tab.finger_up()
  expect heading(tab) == "Year 1" and ledger(tab) == [30, 28, 2]
}

test "a click on the sea's surface plants, and leaves the sea alone" {
  set_time_limit(5m)
  tab = open_for_planting()
  drag(tab, (300, 233), (301, 234))
  expect card_at(tab, 300, 241) == living("Branching", 101, "3.0")
  expect tab.texts(css(".handle")) == ["0.0 m"]
}

test "zoomed in, a colony is planted below the pointer" {
  set_time_limit(5m)
  tab = open_for_planting()
  point(tab, 320, 240)
  for _ in 0..3 { tab.press("=") }

  // A cell is now 3.375 pixels wide, so this is over the middle of column 300.
  tap(tab, 254, 100)
  expect card_at(tab, 254, 245) == living("Branching", 101, "3.0")
}

test "whenever nothing is planted, the page says why for five seconds" {
  set_time_limit(10m)
  tab = open_for_planting()
  point(tab, 100, 300)
  tab.press("s")
  expect_refusal(tab, "That's solid.")
  for (kind, x, y, reason) in [
    ("Branching", 100, 100, "The ground there isn't under water."),
    ("Branching", 100, 300, "That's solid."),
    ("Branching", 400, 150, "Branching coral needs 50–100% light, and the ground there gets 34%."),
    ("Domed", 300, 150, "Domed coral needs 0–50% surf, and the ground there gets 63%."),
    ("Plate", 620, 340, "No coral can settle this near the edge."),
  ] {
    tab.click(kind)
    tap(tab, x, y)
    expect_refusal(tab, reason)
  }

  tab.resize(1366, 600)
  wait(500ms)
  tap(tab, 1150, 500)
  wait(4500ms)
  expect_refusal(tab, "That's beyond the cutaway.")
  wait(1s)
  expect tab.count(css(".toast")) == 0
  expect ledger(tab) == [3000, 3000, 0] and heading(tab) == "Year 100"
}

test "a press reaches the picture through a refusal, which goes once something is planted" {
  set_time_limit(5m)
  tab = open_for_planting()
  tab.type("Lime supply", "0")
  start_over(tab)
  tap(tab, 300, 150)
  expect_refusal(tab, "There isn't enough dissolved lime.")
  tab.type("Lime supply", "30")
  toast = tab.bounding_box(css(".toast"))
  expect toast.x < 300.0 < toast.x + toast.width
  tap(tab, 300, (toast.y + 10.0).to_int_clamped(0, 200))
  expect ledger(tab) == [30, 28, 2] and tab.count(css(".toast")) == 0
}

// looking_back.tests has the same ledger, from a page whose Plant was never touched.
test "turning Plant on and off, and being refused, leave the reef as it would have been" {
  set_time_limit(10m)
  tab = open_reef()
  tab.click("Fast")
  for k in 0..10 {
    tab.click("Plant")
    if k % 2 == 0 { tap(tab, 50, 80) }
    wait(1250ms)
  }

  expect heading(tab) == "Year 2,265" and ledger(tab) == [20_403, 3000, 17_403]
}
