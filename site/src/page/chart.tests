fn seas_at(heights: [F64]) -> List<Sea> {
  heights.map(meters => {
    var sea = Sea()
    sea.move_to(meters)
    sea
  })
}

test "a spike of one year, up or down, is on the curve wherever it comes in 50,000 years" {
  (year, meters) = (each(1, 166, 167, 5001, 49_999, 50_000), each(30.0, -15.0))
  years = turning_years(seas_at(List.filled_by(50_001, k => if k == year { meters } else { 0.0 })))
  expect years.has(year) and years[0] == 0 and years.last() == 50_000
  expect years.size <= 1200 and years == years.sorted()
}

test "a rise and a fall in the next year are both on the curve" {
  var heights = List.filled(50_001, 0.0)
  (heights[7000], heights[7001]) = each((30.0, -10.0), (-10.0, 30.0))
  years = turning_years(seas_at(heights))
  expect years.has(7000) and years.has(7001)
}

test "a short history has every year on the curve" {
  size = each(1, 2, 299)
  expect turning_years(List.filled(size, Sea())) == List.filled_by(size, year => year)
}

test round_years {
  0      => [0]
  5      => [0, 1, 2, 3, 4, 5]
  29     => [0, 5, 10, 15, 20, 25]
  30     => [0, 10, 20, 30]
  10_200 => [0, 2000, 4000, 6000, 8000, 10_000]
  50_000 => [0, 10_000, 20_000, 30_000, 40_000, 50_000]
}

test "a place on the chart gives its year, and either end can be hit" {
  expect [-9.0, 1.0, 3.0, 100.0, 397.0, 399.0, 500.0].map(x => year_at(x, 400.0, 50_000))
    == [0, 0, 375, 12_500, 49_625, 50_000, 50_000]
  expect year_at(100.0, 400.0, 0) == 0
}
