// The chart of the sea's history.
import test_tabs { BrowserTab, css, wait }
import ./helpers { drag, heading, look_at, open_reef, start_over }

with test_tabs

// The curve's corners, as percentages across and down the chart. +45 m is at its top, and −15 m at
// its bottom.
fn corners(tab: BrowserTab) -> List<(F64, F64)> {
  points = tab.attribute(css("polyline"), "points") else panic("a line has points")
  points.split(' ').list().map(point => {
    (x, y) = point.cut(',')
    (x.to_float() else panic("not a number"), y?.to_float() else panic("not a number"))
  })
}

test "the curve grows with the years, has scales, and marks a stand once it's 300 years old" {
  set_time_limit(5m)
  tab = open_reef()
  tab.click("Hold")
  start_over(tab)
  wait(9s)
  expect tab.texts(css(".date")) == ["Year 0", "50", "100", "150", "200", "250"]
  expect tab.texts(css(".height")) == ["−15 m", "0 m", "+15 m", "+30 m", "+45 m"]
  expect tab.count(css(".stand")) == 0 and corners(tab).all(corner => corner.1 == 75.0)

  wait(6s)
  drag(tab, (500, 230), (500, 110))
  wait(5s)
  expect tab.texts(css(".year")) == ["Year 600"]
  expect corners(tab).all(((x, y)) => y == if x <= 75.0 { 75.0 } else { 25.0 })
  expect corners(tab)[0].0 == 0.0 and corners(tab).last() == (100.0, 25.0)
  (plot, stand) = (tab.bounding_box(css(".plot")), tab.bounding_box(css(".stand")))
  expect (stand.x - plot.x).abs() < 2.0 and (stand.width / plot.width).to_fixed(2) == "0.75"

  tab.click("Pause")
  start_over(tab)
  expect tab.count(css("polyline, .stand")) == 0 and tab.texts(css(".date")) == ["Year 0"]
}

test "in any window, the curve covers no control, gauge or hint, and can be folded away" {
  set_time_limit(10m)
  tab = open_reef()
  tab.click("Pause")

  // This is as low as the handle goes.
  drag(tab, (620, 230), (620, 360))
  for (width, height) in [
    (1366, 768), (1100, 600), (1280, 580), (800, 360), (320, 568), (390, 800),
  ] {
    tab.resize(width, height)
    wait(500ms)
    curve = tab.bounding_box(css(".curve"))
    expect tab.bounding_boxes(css(".panel, .handle, .mark, .hint"))
      .all(box => not box.overlaps(curve))
    expect tab.bounding_box(css(".plot")).width > 230.0 and curve.x + curve.width <= F64(width)
  }

  // A phone still shows everything at once.
  panel = tab.bounding_box(css(".panel"))
  expect panel.y + panel.height <= 801.0
  tab.click("The sea's history")
  expect tab.count(css(".plot")) == 0 and tab.bounding_box(css(".curve")).height < 40.0
  tab.click("The sea's history")
  expect tab.is_visible(css(".plot"))
}
