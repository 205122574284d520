// What Start over clears, and what it keeps.
import test_tabs { css, wait }
import ./helpers {
  drag_surface_to, heading, ledger, look_at, open_fresh_flank, open_reef, run_to, start_over, tap,
  year_now,
}

with test_tabs

test "starting over keeps the settings and the zoom, and doesn't repeat a hint that was followed" {
  set_time_limit(5m)
  tab = open_fresh_flank()
  tab.click("Plant")
  tap(tab, 300, 150)
  drag_surface_to(tab, 10.0)
  expect tab.texts(css(".handle, .year")) == ["+10.0 m", "Year 1"]
  for control in ["Rise", "Plate", "Age"] { tab.click(control) }
  tab.type("Lime supply", "12")
  tab.press("=")
  marks = tab.bounding_boxes(css(".mark"))

  start_over(tab)
  expect heading(tab) == "Year 0" and tab.attribute("Pause", "aria-pressed") == "true"
  expect tab.texts(css(".handle, .hint")) == ["0.0 m"] and ledger(tab) == [0, 0, 0]
  expect tab.texts(css(".setting [aria-pressed=true]")) == ["Plate", "Rise", "Age"]
  expect tab.is_checked("Plant") and not tab.is_checked("Wild larvae")
  expect tab.value("Lime supply") == "12" and tab.bounding_boxes(css(".mark")) == marks
}

test "starting over asks first" {
  set_time_limit(5m)
  tab = open_reef()
  wait(5s)
  tab.click("Pause")
  tab.click("Start over")
  tab.click("Cancel")
  expect year_now(tab) >= 150
  start_over(tab)
  expect year_now(tab) == 0 and ledger(tab) == [0, 0, 0]
}

test "starting over in the past clears the history, and is back in the present" {
  set_time_limit(5m)
  tab = open_reef()
  run_to(tab, 465)
  look_at(tab, 0)
  start_over(tab)
  expect heading(tab) == "Year 0" and tab.count(css("polyline, .stand, .banner")) == 0
  drag_surface_to(tab, 10.0)
  expect tab.texts(css(".handle")) == ["+10.0 m"]
}
