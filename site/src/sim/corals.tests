const origin = Spot { x: 300, y: 2 }

type Nursery { reef: Reef, corals: Corals, rng: Rng }

// One new colony, on a flat floor under `depth` cells of water.
fn Nursery.new(kind: Kind, depth: Int, lime: Size = 10_000) -> Nursery {
  var reef = Reef.new(_ => 2, 2 + depth), corals = Corals(), rng = random.new(1)
  reef.supply(lime)
  if not corals.settle(edit reef, kind, Spot { x: 300, y: 1 }, origin, edit rng) {
    panic("it should settle")
  }

  Nursery { reef, corals, rng }
}

fn Nursery.wait(edit self, years: Int) {
  for _ in 0..years { @corals.pass_year(edit @reef, edit @rng) }
}

fn fate_when_sea_moves(kind: Kind, from: Int, to: Int) -> Fate? {
  var nursery = Nursery(kind, from)
  nursery.reef.move_sea(2 + to)
  nursery.wait(1)
  nursery.reef.colonies[0].fate
}

test "moving the sea strands, drowns, batters or becalms a colony" {
  expect fate_when_sea_moves(:domed, 46, 0) == :stranded
  expect fate_when_sea_moves(:domed, 46, 1) is none
  expect fate_when_sea_moves(:domed, 46, 80) == :darkened
  expect fate_when_sea_moves(:plate, 70, 28) == :battered
  expect fate_when_sea_moves(:branching, 28, 2) == :becalmed
}

test "a colony that's roofed over dies in the shade" {
  var nursery = Nursery(:domed, 46)
  for x in 290..310 { expect nursery.reef.lay_silt(Spot { x, y: 3 }) }
  nursery.wait(1)
  expect nursery.reef.colonies[0].fate == :crowded
}

test "a colony that's left alone grows, dies of age and leaves its skeleton" {
  var nursery = Nursery(:domed, 46)
  nursery.wait(700)
  lime = nursery.reef.ground.lime()
  expect lime > 100 and nursery.corals.living.size == 1
  nursery.wait(1)
  expect nursery.corals.living.is_empty() and nursery.reef.ground.lime() == lime
}

test "a colony waits out a shortage of lime" {
  var nursery = Nursery(:domed, 46, lime: 100)
  nursery.wait(100)
  expect nursery.reef.lime_in_skeletons() == 3
  nursery.reef.supply(saturation)
  nursery.wait(200)
  expect nursery.reef.lime_in_skeletons() > 50
}

test "a reef is stalling unless two of its colonies are still growing" {
  var nursery = Nursery(:domed, 46)
  expect nursery.corals.is_stalling()
  (footing, spot) = (Spot { x: 400, y: 1 }, Spot { x: 400, y: 2 })
  expect nursery.corals.settle(edit nursery.reef, :domed, footing, spot, edit nursery.rng)
  expect not nursery.corals.is_stalling()
  nursery.wait(700)
  expect nursery.corals.living.size == 2 and nursery.corals.is_stalling()
}

test "a growing colony keeps larvae at a distance" {
  corals = Nursery(:domed, 46).corals
  expect not corals.has_room_at(shading.vec2(302, 2)) and corals.has_room_at(shading.vec2(320, 2))
}
