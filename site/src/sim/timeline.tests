import shading { vec2 }
import ./helpers { grown, ice_ages, is_same, run_for }

fn Timeline.year_and_sea(self) -> (Int, F64) { (@shown().reef.year, @shown().sea.meters) }

test "whatever is tried in the past, the present and its future are as if nobody had looked" {
  set_time_limit(3m)
  var looked = Timeline(1, ice_ages), unseen = grown(1, 3000, ocean: ice_ages)
  looked.pass_years(3000)
  expect not unseen.larvae.adrift.is_empty()

  looked.look_at(1000)
  looked.scatter(vec2(400, 150), none, 24)
  looked.move_sea(30.0)
  looked.set_ocean(Ocean { trend: :falling, lime_per_year: 0, spawning: false })
  expect looked.year_and_sea() == (1000, 1.0)
  while looked.is_looking_back() { looked.pass_years(45) }
  expect is_same(looked.present, unseen) and looked.ocean == ice_ages

  looked.pass_years(7200)
  run_for(edit unseen, 7200, ocean: ice_ages)
  expect is_same(looked.present, unseen) and unseen.reef.supplied == 62_336
}

test "a replay goes by as many years as pass, and stops at the present" {
  var timeline = Timeline(1, ice_ages)
  timeline.pass_years(100)
  timeline.look_at(90)
  for (years, reached) in [(0, 90), (1, 91), (8, 99), (5, 100)] {
    expect timeline.is_looking_back()
    timeline.pass_years(years)
    expect timeline.shown().reef.year == reached and timeline.present.reef.year == 100
  }

  expect not timeline.is_looking_back()
}

test "a year's sea is the one that it was built under, whatever drags followed" {
  var timeline = Timeline(1, Ocean {})
  timeline.pass_years(2000)
  timeline.move_sea(25.0)
  timeline.move_sea(10.0)
  timeline.look_at(1999)
  expect timeline.year_and_sea() == (1999, 0.0)
  timeline.look_at(2000)
  expect timeline.year_and_sea() == (2000, 10.0)

  timeline.pass_years(1)
  expect timeline.year_and_sea() == (2001, 10.0)
  timeline.look_at(2000)
  expect timeline.year_and_sea() == (2000, 0.0)
  expect timeline.present.seas.all(sea => sea.meters <= 10.0)
}
