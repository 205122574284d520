// The hints that suggest what to try first.
import test_tabs { css }
import ./helpers { drag_surface_to, heading, open_fresh_flank, open_reef, run_to, tap }

with test_tabs

test "a hint that isn't followed goes after its year, and a refused planting doesn't follow one" {
  set_time_limit(10m)
  tab = open_fresh_flank()
  run_to(tab, 1500)
  expect tab.texts(css(".hint")) == ["Touch the water above the slope to scatter coral larvae."]
  run_to(tab, 1501)
  expect tab.count(css(".hint")) == 0

  tab.click("Plant")
  tap(tab, 100, 100)
  expect heading(tab) == "Year 1,501" and tab.count(css(".hint")) == 0
  tap(tab, 300, 150)
  expect heading(tab) == "Year 1,502"
  expect tab.texts(css(".hint")) == ["Now drag the sea's surface up or down."]
  run_to(tab, 3000)
  expect tab.texts(css(".hint")) == ["Now drag the sea's surface up or down."]
  run_to(tab, 3001)
  expect tab.count(css(".hint")) == 0
}

test "each hint goes once it has been followed" {
  set_time_limit(5m)
  tab = open_reef()
  expect tab.texts(css(".hint")) == ["Touch the water above the slope to scatter coral larvae."]
  tap(tab, 400, 255)
  expect tab.texts(css(".hint")) == ["Now drag the sea's surface up or down."]
  drag_surface_to(tab, 7.5)
  expect tab.count(css(".hint")) == 0
}
