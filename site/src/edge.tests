import test_tabs { BrowserTab, css, wait }
import ./helpers { drag, open_reef, point }

with test_tabs

const raise_or_start_over =
  "The reef has run out of room at the edge of the cutaway. Raise the sea, or start over."

fn lime_in_skeletons(tab: BrowserTab) -> Text { tab.texts(css(".ledger b"))[2] }

test "a reef that fills a held sea says so, until the sea is raised" {
  set_time_limit(10m)
  tab = open_reef()
  drag(tab, (620, 230), (620, 270))
  tab.click("Fast")
  wait(39s)
  expect tab.texts(css(".handle")) == ["−10.0 m"] and tab.texts(css(".year")) == ["Year 7,035"]
  expect tab.texts(css(".hint")) == [raise_or_start_over]
  point(tab, 637, 290)
  expect tab.texts(css(".probe span")).last() == "Nothing can settle this near the edge"

  before = lime_in_skeletons(tab)
  drag(tab, (620, 270), (620, 190))
  expect tab.count(css(".hint")) == 0
  wait(2s)
  expect tab.count(css(".hint")) == 0 and lime_in_skeletons(tab) != before
}

test "the message stays while the sea does, and starting over clears it" {
  set_time_limit(40m)
  tab = open_reef()
  tab.click("Fast")
  wait(33250ms)
  expect tab.texts(css(".year")) == ["Year 6,000"]
  drag(tab, (620, 54), (620, 190))
  expect tab.texts(css(".handle")) == ["+10.0 m"]
  for _ in 0..80 {
    if tab.count(css(".hint")) == 0 { wait(1s) }
  }

  // This is every frame for 3,000 years.
  for _ in 0..68 {
    expect tab.texts(css(".hint")) == [raise_or_start_over]
    wait(250ms)
  }

  tab.click("Start over")
  tab.click("Clear the reef")
  expect tab.texts(css(".hint")) == ["Touch the water above the slope to scatter coral larvae."]
}

test "the card says that nothing can settle in water beside the edge" {
  set_time_limit(5m)
  tab = open_reef()
  point(tab, 615, 290)
  expect tab.texts(css(".probe *")) == ["15.0 m deep", "Light 29%, surf 0%", "Suits plate larvae"]
  point(tab, 616, 290)
  expect tab.texts(css(".probe *"))
    == ["15.0 m deep", "Light 29%, surf 0%", "Nothing can settle this near the edge"]
}
