import ../sim/helpers { run_for }
import ../sim/shapes
import ../sim/world { Ocean }

// In these reefs, the record has the sea at −15 m in year 1, which is row 80.
fn said(reef: Reef, y: section.Row) -> Text? {
  var low = Sea()
  low.move_to(-15.0)
  reading = try cell_reading(reef, Seabed(reef), [Sea(), low, Sea()], Spot { x: 300, y })
  "{reading.title}. {reading.details.join(". ")}"
}

test "water says which larvae it suits, and air and rock say nothing" {
  reef = Reef.new(_ => 2, 102)
  expect said(reef, 70) == "8.0 m deep. Light 57%, surf 44%. Suits branching and domed larvae"
  expect said(reef, 2) == "25.0 m deep. Light 5%, surf 0%. Suits no larvae"
  expect said(reef, 1) is none and said(reef, 102) is none
}

test "skeleton and silt tell their stories" {
  var reef = Reef.new(_ => 2, 80)
  reef.supply(10)
  reef.pass_year()
  expect reef.settle(:plate, Spot { x: 300, y: 1 }, Spot { x: 300, y: 2 }) == 0
  expect said(reef, 2) == "Plate coral. Built in year 1, under 19.5 m of water. Still alive"
  reef.pass_year()
  reef.end_colony(0, :stranded)
  expect reef.lay_silt(Spot { x: 300, y: 3 })
  expect said(reef, 2)
    == "Plate coral. Built in year 1, under 19.5 m of water. Left dry by a falling sea, in year 2"
  expect said(reef, 3) == "Silt. Laid down in year 2"
}

fn last_line(x: F32, y: F32) -> Text? {
  var world = World(1)
  world.move_sea(45.0)
  reading = try reading_at(world, shading.vec2(x, y))
  reading.details.last()
}

test "water says that nothing can settle near the edge, sooner when it's high, or beyond it" {
  expect last_line(615, 100) == "Suits no larvae" and last_line(616, 100) == too_near_edge
  expect last_line(595, 315) == "Suits branching larvae" and last_line(605, 315) == too_near_edge
  expect last_line(700, 319) == too_near_edge
  expect last_line(700, 320) is none and last_line(641, 1) is none
}

fn card_for(world: World, spot: Spot) -> Reading {
  cell_reading(world.reef, world.bed, world.seas, spot) else panic("there's nothing to say")
}

test "after a fall, coral tells the depth that it was built at, and the year that it was left dry" {
  set_time_limit(3m)
  var world = World(1)
  world.move_sea(20.0)
  run_for(edit world, 1000)
  origins = world.corals.living.filter_map(coral => shapes.spot_under(coral.shape.origin))
  world.move_sea(-15.0)
  run_for(edit world, 10)

  // Row 206 lies between +16.5 and +16.75 m.
  row = world.reef.history.filter(spot => spot.y == 206 and world.reef.ground.at(spot).lime() > 0)
  expect row.size > 5 and origins.size > 10
  for spot in row {
    expect card_for(world, spot).details[0].ends_with(", under 3.5 m of water")
  }

  for spot in origins {
    expect card_for(world, spot).details[1] == "Left dry by a falling sea, in year 1,001"
  }
}

// Under a rising sea, some years end on the very edge of a row.
test "coral's depth is the one that the water's card gave in the year that it was built" {
  set_time_limit(3m)
  var world = World(each(1..=3)), noted = List<(Spot, Text)>()
  for year in 1..=1500 {
    filled = world.reef.history.size
    world.pass_year(Ocean { trend: :rising })
    for spot in world.reef.history[filled..] {
      if world.reef.ground.at(spot) is not :skeleton(_, _, _) { continue }
      depth = water_reading(world.reef, world.bed, spot).title.replace(" deep", "")
      noted.push((spot, "Built in year {year.with_commas()}, under {depth} of water"))
    }
  }

  world.move_sea(30.0)
  expect noted.size > 1000
  for (spot, line) in noted { expect card_for(world, spot).details[0] == line }
}
