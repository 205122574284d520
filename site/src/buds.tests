// Colonies that have settled and not grown, on the page.
import test_tabs { BrowserTab, TestColor, wait }
import ./draw/lenses { Lens }
import ./helpers {
  brightness, card_at, color, drag_handle_to, draw, is_pink, lime_in_skeletons, look_at,
  open_fresh_flank, point, run_to, tap,
}
import ./sim/island

with test_tabs

// Paused in year 315. There's been lime enough to settle with, and not to grow.
fn open_starved_reef(kind: Str) -> BrowserTab {
  tab = open_fresh_flank()
  tab.type("Lime supply", "1")
  tab.click(kind)
  run_to(tab, 45)
  tab.press("l")
  run_to(tab, 315)
  tab
}

// Points just above the rock all down the slope, and returns a pixel in the middle of each run of
// cards that tell of one colony.
fn find_colonies(tab: BrowserTab, title: Str) -> List<(Int, Int)> {
  var runs = List<List<(Int, Int)>>(), last_card = List<Text>()
  for x in 240..470 {
    y = 369 - island.bedrock(x)
    card = card_at(tab, x, y)
    if card.first() == title {
      if card != last_card { runs.push([]) }
      runs[runs.size - 1].push((x, y))
    }

    last_card = card
  }

  runs.map(run => run[run.size / 2])
}

fn colors_at(tab: BrowserTab, places: [(Int, Int)]) -> List<TestColor> {
  draw(tab)
  found = places.map(((x, y)) => color(tab, x, y))
  tab.set_gpu_drawing(false)
  found
}

test "a branching colony that hasn't grown shows and has a card, alive or dead, from its own year" {
  set_time_limit(20m)
  tab = open_starved_reef("Branching")
  places = find_colonies(tab, "Branching coral")
  expect places.size >= 3 and places.size * 2 == lime_in_skeletons(tab)
  for (x, y) in places { expect card_at(tab, x, y).last() == "Still alive" }
  living = colors_at(tab, places)
  expect living.all(is_pink)

  // Zooming keeps the place that's under the pointer where it is.
  first = places[0]
  point(tab, first.0, first.1)
  for _ in 0..5 { tab.press("=") }
  expect colors_at(tab, [first, (first.0, first.1 - 5)]).all(is_pink)
  expect card_at(tab, first.0, first.1)[0] == "Branching coral"
  for _ in 0..5 { tab.press("-") }

  look_at(tab, 44)
  expect not colors_at(tab, places).any(is_pink)
  for (x, y) in places { expect card_at(tab, x, y)[0].ends_with("m deep") }

  tab.click("Back to now")
  drag_handle_to(tab, -15.0)
  run_to(tab, 316)
  wait(5s)
  for k, dead in colors_at(tab, places) {
    expect dead.r > 100 and dead.r > dead.g + 40 and dead.r > dead.b + 20
    expect brightness(dead) < brightness(living[k]) * 3 / 4
    expect card_at(tab, places[k].0, places[k].1).last() == "Left dry by a falling sea, in year 316"
  }
}

test "a plate colony that hasn't grown shows and has a card" {
  set_time_limit(20m)
  tab = open_starved_reef("Plate")
  places = find_colonies(tab, "Plate coral")
  expect places.size >= 3 and places.size == lime_in_skeletons(tab)

  // Plates run from violet to cyan, and the water at their depth is far darker.
  expect colors_at(tab, places).all(c => c.b > 200)
}

// This bud is alive in year 101, and dead in year 102.
test "in every view, a bud darkens when it dies, and is bright again when looking back" {
  set_time_limit(20m)
  tab = open_fresh_flank()
  tab.click("Plant")
  run_to(tab, 100)
  tap(tab, 300, 150)
  drag_handle_to(tab, -15.0)
  run_to(tab, 102)
  for lens in Lens.all {
    tab.click(lens.label)
    tab.press_in("Year shown", "left")
    living = colors_at(tab, [(300, 241)])[0]
    tab.press("end")
    dead = colors_at(tab, [(300, 241)])[0]
    expect (lens, brightness(dead) < brightness(living) * 5 / 6) == (lens, true)
    expect if lens == :age { dead.b > dead.r + 60 } else { dead.r > dead.g + 40 }
  }
}
