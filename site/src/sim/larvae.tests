// Where larvae settle, and how many there can be.
import ./helpers { grown, quiet, run_for }
import ./world { Ocean, World }

test "the water holds 1,500 larvae, and beyond that a puff adds none" {
  var world = World(1), adrift = List<Int>()
  for _ in 0..64 {
    world.scatter(vec2(500, 120), none, 24)
    adrift.push(world.larvae.adrift.size)
  }

  expect adrift[61..] == [1488, 1500, 1500]
}

test "without larvae, the flank stays bare" {
  world = grown(1, 300, ocean: quiet)
  expect world.reef.colonies.is_empty() and world.reef.dissolved == corals.saturation
}

fn deepest(world: World, kind: Kind) -> Int {
  colonies = world.reef.colonies.filter(colony => colony.kind == kind)
  colonies.map(colony => world.reef.sea_level - colony.origin.y).max() else panic("none settled")
}

test "scattered larvae sort themselves by depth" {
  var world = grown(1, 100, ocean: quiet)
  for x in 200..500 by 10 { world.scatter(vec2(F32(x), 170), none, 12) }
  run_for(edit world, 300, ocean: quiet)
  expect deepest(world, :branching) < deepest(world, :domed) < deepest(world, :plate)
  expect world.larvae.adrift.is_empty()
}

test "larvae that find no place they can tolerate leave nothing behind" {
  (kind, at) = each(
    (Kind.branching, vec2(450, 150)),
    (Kind.plate, vec2(620, 150)),
    (Kind.domed, vec2(60, 330)),
    (Kind.domed, vec2(200, 20)),
    (Kind.domed, vec2(-50, 900)),
  )
  var world = World(1)
  world.scatter(at, kind, 50)
  run_for(edit world, 300, ocean: quiet)
  expect world.reef.colonies.is_empty() and world.larvae.adrift.is_empty()
}

test "larvae that are let go above the section fall in and settle" {
  var world = World(1)
  world.scatter(vec2(430, 368), :plate, 20)
  run_for(edit world, 300, ocean: quiet)
  expect not world.reef.colonies.is_empty()
}

test "with no lime, nothing settles" {
  world = grown(1, 300, ocean: Ocean { lime_per_year: 0 })
  expect world.reef.colonies.is_empty() and not world.larvae.adrift.is_empty()
}
