fn after(years: Int, trend: Trend, from: F64 = 0.0) -> Text {
  var sea = Sea()
  sea.move_to(from)
  for _ in 0..years { sea.pass_year(trend) }
  sea.meters.to_fixed(1)
}

test "the sea rises, falls or holds, and stops at its limits" {
  expect after(1000, :rising) == "6.0" and after(9000, :rising) == "45.0"
  expect after(1000, :falling) == "-6.0" and after(9000, :falling) == "-15.0"
  expect after(1000, :steady, from: 7.0) == "7.0" and after(0, :steady, from: 99.0) == "45.0"
}

test "the ice ages repeat" {
  expect after(2450, :ice_ages) == "9.5"
  expect after(2450 + cycle_years, :ice_ages) == "9.5"
}

test "a sea that was moved glides back to the ice ages" {
  expect after(100, :ice_ages, from: 30.0) == "22.0"
  expect after(1000, :ice_ages, from: 30.0) == "1.0"
}

test "the sea stays put if it's sent to a height that isn't a number" {
  var sea = Sea()
  sea.move_to(7.0)
  sea.move_to(F64(-1).sqrt())
  expect (sea.meters, sea.level(), sea.height()) == (7.0, 168, 42_000)
}
