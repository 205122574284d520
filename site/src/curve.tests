// The chart of the sea's history.
import test_tabs { BrowserTab, css, wait }
import ./helpers {
  card_at, color, drag_handle_to, drag_surface_to, draw, heading, look_at, number, open_fresh_flank,
  open_reef, point, run_to, start_over,
}

with test_tabs

fn figure(text: Str?) -> F64 { text?.to_float() else panic("not a number") }

// The curve's corners, as percentages across and down the chart. +45 m is at its top, and −15 m at
// its bottom.
fn corners(tab: BrowserTab) -> List<(F64, F64)> {
  points = tab.attribute(css("polyline"), "points") else panic("a line has points")
  points.split(' ').list().map(point => {
    (x, y) = point.cut(',')
    (figure(x), figure(y))
  })
}

test "the curve grows with the years, has scales, and marks a stand once it's 300 years old" {
  set_time_limit(5m)
  tab = open_reef()
  tab.click("Hold")
  start_over(tab)
  wait(9s)
  expect tab.texts(css(".date")) == ["Year 0", "50", "100", "150", "200", "250"]
  expect tab.texts(css(".height")) == ["−15 m", "0 m", "+15 m", "+30 m", "+45 m"]
  expect tab.count(css(".stand")) == 0 and corners(tab).all(corner => corner.1 == 75.0)

  wait(6s)
  drag_surface_to(tab, 30.0)
  wait(5s)
  expect heading(tab) == "Year 600"
  expect corners(tab).all(((x, y)) => y == if x <= 75.0 { 75.0 } else { 25.0 })
  expect corners(tab)[0].0 == 0.0 and corners(tab).last() == (100.0, 25.0)
  (plot, stand) = (tab.bounding_box(css(".plot")), tab.bounding_box(css(".stand")))
  expect (stand.x - plot.x).abs() < 2.0 and (stand.width / plot.width).to_fixed(2) == "0.75"

  tab.click("Pause")
  start_over(tab)
  expect tab.count(css("polyline, .stand")) == 0 and tab.texts(css(".date")) == ["Year 0"]
}

test "in any window, the curve covers no control, gauge or hint, and can be folded away" {
  set_time_limit(10m)
  tab = open_reef()
  tab.click("Pause")

  // This is as low as the handle goes.
  drag_handle_to(tab, -15.0)
  for (width, height) in [
    (1366, 768), (1100, 600), (1280, 580), (800, 360), (320, 568), (390, 800),
  ] {
    tab.resize(width, height)
    wait(500ms)
    curve = tab.bounding_box(css(".curve"))
    expect tab.bounding_boxes(css(".panel, .handle, .mark, .hint"))
      .all(box => not box.overlaps(curve))
    expect tab.bounding_box(css(".plot")).width > 230.0 and curve.x + curve.width <= F64(width)
  }

  tab.click("The sea's history")
  expect tab.count(css(".plot")) == 0 and tab.bounding_box(css(".curve")).height < 40.0
  tab.click("The sea's history")
  expect tab.is_visible(css(".plot"))
}

test "a spike of one year in 50,000 shows on a phone, and keys reach it and its neighbors" {
  set_time_limit(80m)
  tab = open_fresh_flank(has_wild_larvae: true)
  run_to(tab, 5000)
  drag_handle_to(tab, 30.0)
  run_to(tab, 5001)
  expect corners(tab).last() == (100.0, 25.0)
  drag_handle_to(tab, 0.0)
  run_to(tab, 50_000)

  tab.resize(390, 800)
  wait(500ms)
  expect corners(tab).filter(corner => corner.1 != 75.0) == [(10.0, 25.0)]
  (plot, line) = (tab.bounding_box(css(".plot")), tab.bounding_box(css("polyline")))
  expect (line.y - plot.y - plot.height / 4.0).abs() < 3.0
  expect tab.has_text(css(".hint"), "run out of room")
  for (year, sea) in [(5000, "0.0 m"), (5001, "+30.0 m"), (5002, "0.0 m")] {
    look_at(tab, year)
    expect heading(tab) == "Year {year.with_commas()} of 50,000"
    expect tab.texts(css(".handle, .hint")) == [sea]
  }

  tab.press("end")
  expect tab.has_text(css(".hint"), "run out of room")
}

test "a drag reaches the curve only once a year has passed under it" {
  set_time_limit(5m)
  tab = open_fresh_flank(has_wild_larvae: true)
  run_to(tab, 2000)
  drag_handle_to(tab, 25.0)
  drag_handle_to(tab, 10.0)
  tab.press_in("Year shown", "left")
  expect tab.texts(css(".handle, .year")) == ["0.0 m", "Year 1,999 of 2,000"]
  tab.click("Back to now")
  expect tab.texts(css(".handle")) == ["+10.0 m"] and corners(tab).all(corner => corner.1 == 75.0)

  run_to(tab, 2001)
  expect corners(tab).filter(corner => corner.1 != 75.0) == [(100.0, 58.33)]
  tab.press_in("Year shown", "left")
  expect tab.texts(css(".handle, .year")) == ["0.0 m", "Year 2,000 of 2,001"]
}

// Points at a place, and expects the curve to mark the year on its card, which it returns.
fn marked_year(tab: BrowserTab, x: Int, y: Int, title: Str, present: Int) -> Int {
  card = card_at(tab, x, y)
  year =
    number(card[1].words().list().first_where(word => word[0].is_digit()) else panic("no year"))
  (plot, mark) = (tab.bounding_box(css(".plot")), tab.bounding_box(css(".built")))
  expect card[0].ends_with(title) and tab.texts(css(".built")) == [year.with_commas()]
  expect (mark.x + mark.width / 2.0 - plot.x - plot.width * F64(year) / F64(present)).abs() < 1.0
  year
}

// The red, green and blue of the curve's gradient, at this share of the way across the chart.
fn curve_color(tab: BrowserTab, share: F64) -> List<F64> {
  from = figure(tab.attribute(css("#ages"), "x1"))
  to = figure(tab.attribute(css("#ages"), "x2"))
  nearest = (10.0 * (100.0 * share - from) / (to - from)).round().to_int_clamped(0, 10)
  stop = tab.attribute(css("stop:nth-of-type({nearest + 1})"), "stop-color") else panic("no color")
  stop[4..stop.size - 1].split(' ').list().map(part => figure(part))
}

test "the curve marks the year on the card, and in the Age view has that coral's color there" {
  set_time_limit(40m)
  tab = open_reef()
  run_to(tab, 10_200)
  _ = marked_year(tab, 520, 300, "Silt", 10_200)
  point(tab, 600, 280)
  expect tab.count(css(".probe")) == 1 and tab.count(css(".built, .aged")) == 0

  tab.click("Age")
  wait(5s)
  year = marked_year(tab, 430, 185, "coral", 10_200)
  expect (year - 2900).abs() < 300 and tab.count(css(".aged")) == 1
  scale = curve_color(tab, F64(year) / 10_200.0)
  draw(tab)
  now = color(tab, 430, 185)
  tab.set_gpu_drawing(false)

  // The coral is shaded, so this compares the proportions.
  expect (F64(now.r) / F64(now.b) - scale[0] / scale[2]).abs() < 0.12
  expect (F64(now.g) / F64(now.b) - scale[1] / scale[2]).abs() < 0.12

  // It's under water in year 4,200, which tints it a little.
  look_at(tab, 4200)
  expect marked_year(tab, 430, 185, "coral", 10_200) == year
  expect curve_color(tab, F64(year) / 10_200.0) == scale
  draw(tab)
  then = color(tab, 430, 185)
  expect max((then.r - now.r).abs(), max((then.g - now.g).abs(), (then.b - now.b).abs())) < 8
}
