const sea_level = 200

fn at(ground: Ground, x: Column, y: section.Row) -> Conditions {
  conditions_at(ground, sea_level, Spot { x, y })
}

test "light and surf fade with depth in open water" {
  ground = Ground.new(_ => 10)
  expect at(ground, 300, 199) == Conditions { light: 100, surf: 100 }
  expect at(ground, 300, 167) == Conditions { light: 56, surf: 42 }
  expect at(ground, 300, 135) == Conditions { light: 25, surf: 0 }
  expect at(ground, 300, 71) == Conditions { light: 0, surf: 0 }
}

test "a ledge shades what's under it, and not what's beside it or above it" {
  var ground = Ground.new(_ => 10)
  for x in 290..310 { ground.fill(Spot { x, y: 190 }, :skeleton(0, :plate, 0)) }
  expect at(ground, 300, 189).light == 13
  expect at(ground, 320, 189).light == 84
  expect at(ground, 300, 199).light == 100

  // Farther down, light comes in from the open sea, unless something is in the way there too.
  expect at(ground, 300, 167).light == 44
  for y in 10..180 { ground.fill(Spot { x: 400, y }, :rock) }
  expect at(ground, 300, 167).light == 0
  expect at(ground, 310, 167).light == 30
  expect at(ground, 320, 167).light == 56
}

test "a barrier shelters the water behind it, and not the water in front" {
  ground = Ground.new(x => if x == 400 { sea_level } else { 10 })
  expect at(ground, 300, 199).surf == 0
  expect at(ground, 379, 199).surf == 50
  expect at(ground, 401, 199).surf == 100
}

test "a sunken barrier lets part of each wave over" {
  ground = Ground.new(x => if x == 400 { sea_level - 7 } else { 10 })
  expect at(ground, 300, 199).surf == 25
}

test "shelter begins in a spot's own column, and ends 7 m down" {
  (x, y, surf) = each((299, 172, 100), (300, 172, 99), (639, 172, 96), (639, 171, 100))
  var ground = Ground.new(_ => 10)
  ground.fill(Spot { x, y }, :rock)
  expect at(ground, 300, 199).surf == surf
}

test "the sky is open past both sides of the section" {
  expect at(Ground.new(_ => 10), each(0, section.width - 1), 199).light == 100
}
