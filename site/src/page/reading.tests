fn said(reef: Reef, y: section.Row) -> Text? {
  reading = try cell_reading(reef, Seabed(reef), Spot { x: 300, y })
  "{reading.title}. {reading.details.join(". ")}"
}

test "water says which larvae it suits, and air and rock say nothing" {
  reef = Reef.new(_ => 2, 102)
  expect said(reef, 70) == "8.0 m deep. Light 57%, surf 44%. Suits branching and domed larvae"
  expect said(reef, 2) == "25.0 m deep. Light 5%, surf 0%. Suits no larvae"
  expect said(reef, 1) is none and said(reef, 102) is none
}

test "skeleton and silt tell their stories" {
  var reef = Reef.new(_ => 2, 72)
  reef.supply(10)
  reef.pass_year()
  expect reef.settle(:plate, Spot { x: 300, y: 1 }, Spot { x: 300, y: 2 }) == 0
  expect said(reef, 2) == "Plate coral. Built in year 1. Still alive"
  reef.pass_year()
  reef.end_colony(0, :stranded)
  expect reef.lay_silt(Spot { x: 300, y: 3 })
  expect said(reef, 2) == "Plate coral. Built in year 1. Left dry by a falling sea"
  expect said(reef, 3) == "Silt. Laid down in year 2"
}

fn last_line(x: F32, y: F32) -> Text? {
  var world = World(1)
  world.move_sea(45.0)
  reading = try reading_at(world, shading.vec2(x, y))
  reading.details.last()
}

test "water says that nothing can settle near the edge, sooner when it's high, or beyond it" {
  expect last_line(615, 100) == "Suits no larvae" and last_line(616, 100) == too_near_edge
  expect last_line(595, 315) == "Suits branching larvae" and last_line(605, 315) == too_near_edge
  expect last_line(700, 319) == too_near_edge
  expect last_line(700, 320) is none and last_line(641, 1) is none
}
