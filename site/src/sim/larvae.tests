import ./world { World }

test "the water holds 1,500 larvae, and beyond that a puff adds none" {
  var world = World(1), adrift = List<Int>()
  for _ in 0..64 {
    world.scatter(vec2(500, 120), none, 24)
    adrift.push(world.larvae.adrift.size)
  }

  expect adrift[61..] == [1488, 1500, 1500]
}
