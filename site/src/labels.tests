// The labels of lagoons, drowned reefs and terraces, on the page.
import test_tabs { css, wait }
import ./helpers { drag_handle_to, drag_surface_to, open_reef, sea_y }

with test_tabs

test "a reef is labeled as drowned after a flood, and as a terrace after a fall" {
  set_time_limit(5m)
  tab = open_reef()
  tab.click("Hold")
  wait(30s)
  expect tab.count(css(".landform")) == 0
  drag_surface_to(tab, 32.5)
  wait(2s)
  expect tab.texts(css(".landform")) == ["Drowned reef"]
  drag_surface_to(tab, -7.5)
  wait(2s)
  expect tab.texts(css(".landform")) == ["Terrace"]
  label = tab.bounding_box(css(".landform"))
  expect 230.0 < label.x < 350.0 and 205.0 < label.y + label.height < 230.0
}

test "the first ice age's slow rise leaves a labeled lagoon" {
  set_time_limit(5m)
  tab = open_reef()
  tab.click("Fast")
  wait(23s)
  expect tab.texts(css(".landform")).has("Lagoon")
}

test "three holds of the sea leave a label at each height" {
  set_time_limit(5m)
  tab = open_reef()
  tab.click("Fast")
  for meters in [40.0, 30.0, 20.0] {
    drag_handle_to(tab, meters)
    wait(5500ms)
  }

  drag_handle_to(tab, 10.0)
  wait(2s)
  expect tab.texts(css(".landform")) == ["Terrace", "Terrace", "Terrace"]

  // Each stands on a stem of about 15 pixels.
  feet = tab.bounding_boxes(css(".landform")).map(label => label.y + label.height + 15.0).sorted()
  for k, meters in [40.0, 30.0, 20.0] { expect -1.0 < feet[k] - sea_y(meters) < 4.0 }
}
