// What the page says when the reef runs out of room.
import test_tabs { css, wait }
import ./helpers {
  card_at, drag_handle_to, heading, lime_in_skeletons, open_reef, point, start_over,
}

with test_tabs

const raise_or_start_over =
  "The reef has run out of room at the edge of the cutaway. Raise the sea, or start over."

test "a reef that fills a held sea says so, until the sea is raised" {
  set_time_limit(10m)
  tab = open_reef()
  drag_handle_to(tab, -10.0)
  tab.click("Fast")
  wait(39s)
  expect tab.texts(css(".handle")) == ["−10.0 m"] and heading(tab) == "Year 7,035"
  expect tab.texts(css(".hint")) == [raise_or_start_over]
  point(tab, 637, 290)
  expect tab.texts(css(".probe span")).last() == "Nothing can settle this near the edge"

  before = lime_in_skeletons(tab)
  drag_handle_to(tab, 10.0)
  expect tab.count(css(".hint")) == 0
  wait(2s)
  expect tab.count(css(".hint")) == 0 and lime_in_skeletons(tab) != before
}

test "the message stays while the sea does, and starting over clears it" {
  set_time_limit(40m)
  tab = open_reef()
  tab.click("Fast")
  wait(33250ms)
  expect heading(tab) == "Year 6,000"
  drag_handle_to(tab, 10.0)
  expect tab.texts(css(".handle")) == ["+10.0 m"]
  for _ in 0..80 {
    if tab.count(css(".hint")) == 0 { wait(1s) }
  }

  // This is every frame for 3,000 years.
  for _ in 0..68 {
    expect tab.texts(css(".hint")) == [raise_or_start_over]
    wait(250ms)
  }

  start_over(tab)
  expect tab.texts(css(".hint")) == ["Touch the water above the slope to scatter coral larvae."]
}

test "the card says that nothing can settle in water beside the edge" {
  set_time_limit(5m)
  tab = open_reef()
  expect card_at(tab, 615, 290) == ["15.0 m deep", "Light 29%, surf 0%", "Suits plate larvae"]
  expect card_at(tab, 616, 290)
    == ["15.0 m deep", "Light 29%, surf 0%", "Nothing can settle this near the edge"]
}
