// The labels of lagoons, drowned reefs and terraces, on the page.
import test_tabs { css, wait }
import ./helpers { drag_handle_to, drag_surface_to, heading, open_reef, run_to, sea_y }

with test_tabs

test "a reef is labeled as drowned after a flood, and as a terrace after a fall" {
  set_time_limit(20m)
  tab = open_reef()
  tab.click("Hold")
  wait(30s)
  expect tab.count(css(".landform")) == 0
  drag_surface_to(tab, 32.5)
  wait(2s)
  expect tab.texts(css(".landform")) == ["Drowned reef"]
  drag_surface_to(tab, -7.5)
  wait(2s)
  expect tab.texts(css(".landform")) == ["Terrace"]
  label = tab.bounding_box(css(".landform"))
  expect 230.0 < label.x < 350.0 and 205.0 < label.y + label.height < 230.0
}

test "the first ice age's slow rise leaves a labeled lagoon" {
  set_time_limit(5m)
  tab = open_reef()
  tab.click("Fast")
  wait(23s)
  expect tab.texts(css(".landform")).has("Lagoon")
}

test "three holds of the sea leave a label at each height" {
  set_time_limit(5m)
  tab = open_reef()
  tab.click("Fast")
  for meters in [40.0, 30.0, 20.0] {
    drag_handle_to(tab, meters)
    wait(5500ms)
  }

  drag_handle_to(tab, 10.0)
  wait(2s)
  expect tab.texts(css(".landform")) == ["Terrace", "Terrace", "Terrace"]

  // Each stands on a stem of about 15 pixels.
  feet = tab.bounding_boxes(css(".landform")).map(label => label.y + label.height + 15.0).sorted()
  for k, meters in [40.0, 30.0, 20.0] { expect -1.0 < feet[k] - sea_y(meters) < 4.0 }
}

test "README.md's first lesson finds a lagoon, a drowned reef and terraces" {
  set_time_limit(20m)
  tab = open_reef()
  run_to(tab, 10_500)
  tab.click("Year shown")
  tab.press("home")
  for (thousands, hundreds, year, label, fewest) in [
    (4, 2, "4,200", "Lagoon", 1), (1, 0, "5,200", "Drowned reef", 1),
    (5, 0, "10,200", "Terrace", 2),
  ] {
    for _ in 0..thousands { tab.press("shift+pageup") }
    for _ in 0..hundreds { tab.press("pageup") }
    expect heading(tab) == "Year {year} of 10,500"
    expect tab.texts(css(".landform")).count(text => text == label) >= fewest
  }
}
