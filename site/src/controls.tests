// The controls for time, the sea and the lime.
import test_tabs { css, wait }
import ./helpers { drag, drag_handle_to, drag_surface_to, open_reef, start_over, year_now }

with test_tabs

test "time pauses, plays and hurries" {
  set_time_limit(5m)
  tab = open_reef()
  for (button, years) in [("Pause", 0), ("Play", 60), ("Fast", 360)] {
    tab.click(button)
    before = year_now(tab)
    wait(2s)
    expect year_now(tab) - before == years
  }
}

test "the sea falls when it's told to, and holds once it's dragged" {
  set_time_limit(5m)
  tab = open_reef()
  tab.click("Fall")
  start_over(tab)
  wait(10s)
  expect tab.texts(css(".handle")) == ["−1.8 m"]
  drag_surface_to(tab, 10.0)
  wait(10s)
  expect tab.texts(css(".handle")) == ["+10.0 m"]
    and tab.attribute("Hold", "aria-pressed") == "true"
}

test "the Lime slider takes just the width that Wild larvae leaves" {
  set_time_limit(5m)
  tab = open_reef()
  sea = tab.bounding_box(css("[aria-label=Sea]"))
  (slider, switch) = (tab.bounding_box("Lime supply"), tab.bounding_box(css(".lime + label")))
  expect (slider.x - sea.x).abs() < 3.0 and slider.x + slider.width < switch.x
  expect (switch.x + switch.width - sea.x - sea.width).abs() < 1.0 and switch.height < 30.0
}

test "the gauge's handle drags the sea, as far as its limit" {
  set_time_limit(20m)
  tab = open_reef()

  // The first drag takes hold below the handle's middle, and the second goes past the limit.
  drag(tab, (620, 235), (620, 275))
  expect tab.texts(css(".handle")) == ["−10.0 m"]
  drag_handle_to(tab, 56.0)
  expect tab.texts(css(".handle")) == ["+45.0 m"]
}
