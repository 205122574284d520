import test_tabs { BrowserTab, css, role, wait }
import ./helpers {
  card_at, drag_handle_to, drag_surface_to, ledger, lime_in_skeletons, open_bare_reef, open_reef,
  point, sea_y, start_over, tap, year_now,
}

with test_tabs

test "time pauses, plays and hurries" {
  set_time_limit(5m)
  tab = open_reef()
  for (button, years) in [("Pause", 0), ("Play", 60), ("Fast", 360)] {
    tab.click(button)
    before = year_now(tab)
    wait(2s)
    expect year_now(tab) - before == years
  }
}

test "the sea falls when it's told to, and holds once it's dragged" {
  set_time_limit(5m)
  tab = open_reef()
  tab.click("Fall")
  start_over(tab)
  wait(10s)
  expect tab.texts(css(".handle")) == ["−1.8 m"]
  drag_surface_to(tab, 10.0)
  wait(10s)
  expect tab.texts(css(".handle")) == ["+10.0 m"]
    and tab.attribute("Hold", "aria-pressed") == "true"
}

test "only larvae that suit the spot turn lime into skeleton, and the ledger adds up" {
  set_time_limit(5m)
  tab = open_bare_reef()
  tab.click("Branching")
  tap(tab, 430, 270)
  wait(10s)
  expect ledger(tab) == [3000, 3000, 0]

  tab.type("Lime supply", "0")
  tab.click("Plate")
  tap(tab, 430, 270)
  wait(10s)
  [supplied, dissolved, built] = ledger(tab) else panic("the ledger has three figures")
  expect supplied == 3000 and 0 < built < dissolved and dissolved + built == 3000
}

test "starting over asks first" {
  set_time_limit(5m)
  tab = open_reef()
  wait(5s)
  tab.click("Pause")
  tab.click("Start over")
  tab.click("Cancel")
  expect year_now(tab) >= 150
  start_over(tab)
  expect year_now(tab) == 0 and ledger(tab) == [0, 0, 0]
}

test "each hint goes once it has been followed" {
  set_time_limit(5m)
  tab = open_reef()
  expect tab.texts(css(".hint")) == ["Touch the water above the slope to scatter coral larvae."]
  tap(tab, 400, 255)
  expect tab.texts(css(".hint")) == ["Now drag the sea's surface up or down."]
  drag_surface_to(tab, 7.5)
  expect tab.count(css(".hint")) == 0
}

test "the keyboard moves the sea, scatters larvae, pauses and shows the help" {
  set_time_limit(5m)
  tab = open_bare_reef()
  for key in ["up", "up", "up", "down", "l"] { tab.press(key) }
  wait(8s)
  expect tab.texts(css(".handle")) == ["+1.0 m"] and lime_in_skeletons(tab) > 0
  tab.press("p")
  expect tab.attribute("Pause", "aria-pressed") == "true"
  tab.press("?")
  expect tab.is_visible("Things to try")
}

test "the probe reads the water under the pointer" {
  set_time_limit(5m)
  tab = open_reef()
  expect card_at(tab, 560, 290) == ["15.0 m deep", "Light 29%, surf 0%", "Suits plate larvae"]
  point(tab, 560, 100)
  expect tab.count(css(".probe")) == 0
}

test "a reef is labeled as drowned after a flood, and as a terrace after a fall" {
  set_time_limit(5m)
  tab = open_reef()
  tab.click("Hold")
  wait(30s)
  expect tab.count(css(".landform")) == 0
  drag_surface_to(tab, 32.5)
  wait(2s)
  expect tab.texts(css(".landform")) == ["Drowned reef"]
  drag_surface_to(tab, -7.5)
  wait(2s)
  expect tab.texts(css(".landform")) == ["Terrace"]
  label = tab.bounding_box(css(".landform"))
  expect 230.0 < label.x < 350.0 and 205.0 < label.y + label.height < 230.0
}

test "the first ice age's slow rise leaves a labeled lagoon" {
  set_time_limit(5m)
  tab = open_reef()
  tab.click("Fast")
  wait(23s)
  expect tab.texts(css(".landform")).has("Lagoon")
}

test "three holds of the sea leave a label at each height" {
  set_time_limit(5m)
  tab = open_reef()
  tab.click("Fast")
  for meters in [40.0, 30.0, 20.0] {
    drag_handle_to(tab, meters)
    wait(5500ms)
  }

  drag_handle_to(tab, 10.0)
  wait(2s)
  expect tab.texts(css(".landform")) == ["Terrace", "Terrace", "Terrace"]

  // Each stands on a stem of about 15 pixels.
  feet = tab.bounding_boxes(css(".landform")).map(label => label.y + label.height + 15.0).sorted()
  for k, meters in [40.0, 30.0, 20.0] { expect -1.0 < feet[k] - sea_y(meters) < 4.0 }
}

test "a held pointer goes on scattering while the keyboard moves the sea" {
  set_time_limit(5m)
  tab = open_bare_reef()

  // The first puff falls where it's too dark for anything to settle.
  point(tab, 620, 340)
  tab.pointer_down()
  point(tab, 400, 255)
  for _ in 0..4 {
    tab.press("up")
    wait(1s)
  }

  [supplied, dissolved, built] = ledger(tab) else panic("the ledger has three figures")
  expect built > 0 and supplied == dissolved + built and tab.texts(css(".handle")) == ["+2.0 m"]
}

test "the Age view's tip says that a colony has the color of the year it settled" {
  set_time_limit(5m)
  tab = open_reef()
  tab.hover("Age")
  wait(1s)
  expect tab.has_text(role(:tooltip), "One color for each colony, by the year it settled")
}

test "the Lime slider takes just the width that Wild larvae leaves" {
  set_time_limit(5m)
  tab = open_reef()
  sea = tab.bounding_box(css("[aria-label=Sea]"))
  (slider, switch) = (tab.bounding_box("Lime supply"), tab.bounding_box(css(".lime + label")))
  expect (slider.x - sea.x).abs() < 3.0 and slider.x + slider.width < switch.x
  expect (switch.x + switch.width - sea.x - sea.width).abs() < 1.0 and switch.height < 30.0
}
