import ./helpers { grown, ice_ages, run_for }
import ./sea { Trend }
import ./world { Ocean, World }

fn landforms_in(edit world: World, year: Int) -> List<Landform> {
  run_for(edit world, year - world.reef.year, ocean: ice_ages)
  survey(world.reef, world.stands).map(sighting => sighting.landform)
}

test "a bare flank has no landforms, wherever the sea stands" {
  var world = World(1)
  world.move_sea(F64(each(-60..=180)) / 4.0)
  expect survey(world.reef, world.stands).is_empty()
}

test "a lagoon is found in the middle of the water behind a barrier" {
  reef = Reef.new(x => if x < 100 or 300 <= x < 350 { 100 } else { 60 }, 100)
  expect survey(reef, Stands()) == [Sighting { landform: :lagoon, x: 200, y: 60 }]
}

test "two basins get a label each" {
  reef = Reef.new(x => if x < 100 or 180 <= x < 190 or 300 <= x < 350 { 100 } else { 60 }, 100)
  expect survey(reef, Stands()).map(found => (found.landform, Int(found.x)))
    == [(:lagoon, 140), (:lagoon, 245)]
}

// A basin that's `columns` wide and `depth` cells deep, behind a barrier whose top is `sunk` cells
// under the surface.
fn has_lagoon(columns: Int, depth: Int, sunk: Int) -> Bool {
  reef = Reef.new(
    x => if x < 100 {
      100
    } else if x < 100 + columns {
      100 - depth
    } else if x < 400 {
      100 - sunk
    } else {
      1
    },
    100,
  )

  survey(reef, Stands()).any(found => found.landform == :lagoon)
}

// The three columns at each side of a basin go with its banks.
test has_lagoon {
  56, 8, 0  => true
  55, 8, 0  => false
  56, 7, 0  => false
  56, 40, 6 => true
  56, 40, 7 => false
}

// A crust of coral, with the sea `depth` cells above its top, which is `risen` millimeters higher
// than is recorded for the year that it was built. Returns its labels.
fn sunken_crust(
  columns: Int,
  depth: Int,
  is_alive: Bool = false,
  risen: Int = 2000,
) -> List<Sighting> {
  var reef = Reef.new(_ => 9, 55), stands = Stands()
  reef.pass_year()
  stands.pass_year(u32((10 + depth) * 250 - risen))
  reef.supply(1000)
  expect reef.settle(:domed, Spot { x: 100, y: 8 }, Spot { x: 100, y: 9 }) == 0
  for x in 101..100 + columns { expect reef.grow(Spot { x: x - 1, y: 9 }, Spot { x, y: 9 }) }
  if not is_alive { reef.end_colony(0, :darkened) }
  reef.move_sea(10 + depth)
  survey(reef, stands)
}

test "a drowned reef is dead, at least 18 m down, wide enough, and under a sea that has risen" {
  expect sunken_crust(24, 72) == [Sighting { landform: :drowned_reef, x: 112, y: 10 }]
  expect sunken_crust(23, 72) == [] and sunken_crust(24, 71) == []
  expect sunken_crust(24, 72, is_alive: true) == [] and sunken_crust(24, 72, risen: 1999) == []
}

test "a sea that never moves leaves no lagoon, drowned reef or terrace" {
  set_time_limit(5m)
  var world = World(each(1..=3))
  world.move_sea(each(-15.0, 0.0, 30.0))
  for _ in 0..40 {
    run_for(edit world, 100)
    expect survey(world.reef, world.stands) == []
  }
}

test "plates that die in the gloom under a still sea aren't a drowned reef" {
  var world = World(11)
  world.move_sea(-10.0)
  for _ in 0..20 {
    run_for(edit world, 100, ocean: Ocean { lime_per_year: 3 })
    expect survey(world.reef, world.stands) == []
  }
}

test "plates that settle late on a drowned reef don't split its label in two" {
  var world = World(3)
  expect landforms_in(edit world, 5200) == [:drowned_reef]
}

test "the ice ages make a lagoon, then a drowned reef, and then terraces" {
  set_time_limit(3m)
  var world = World(each(1..=10))
  expect landforms_in(edit world, 4200).has(:lagoon)
  flooded = landforms_in(edit world, 5200)
  expect flooded.has(:drowned_reef) and not flooded.has(:lagoon) and not flooded.has(:terrace)
  expect landforms_in(edit world, 9500).count(landform => landform == :terrace) >= 2
}

fn terraces(world: World) -> List<Sighting> {
  survey(world.reef, world.stands).filter(sighting => sighting.landform == :terrace)
}

fn terraces_near(world: World, meters: F64) -> Int {
  terraces(world).count(terrace => (sea.to_meters(F64(terrace.y)) - meters).abs() <= 1.0)
}

test "a sea that falls without a pause leaves no terrace" {
  set_time_limit(3m)
  world = grown(each(1..=3), 2400, ocean: Ocean { trend: :falling })
  expect terraces(world) == []
}

test "an ice age leaves terraces where the sea paused, and none on the old lagoon's floor" {
  set_time_limit(5m)
  world = grown(each(1..=10), 10_200, ocean: ice_ages)
  lower = [24.0, 18.0, 12.0].map(meters => terraces_near(world, meters))
  expect terraces_near(world, 44.0) == 1 and terraces_near(world, 35.0) == 1
  expect lower.all(count => count <= 1)
  expect terraces(world).size == 2 + lower.sum()
}

test "three long holds leave a terrace each, and three short ones leave none" {
  set_time_limit(3m)
  (years, each_leaves) = each((1000, 1), (250, 0))
  var world = World(each(1..=3))
  for meters in [40.0, 30.0, 20.0] {
    world.move_sea(meters)
    run_for(edit world, years)
  }

  world.move_sea(10.0)
  expect terraces(world).size == 3 * each_leaves
  expect [40.0, 30.0, 20.0].all(meters => terraces_near(world, meters) == each_leaves)
}

test "a short hold's terrace is labeled, though its top is uneven" {
  var world = World(6)
  for meters in [40.0, 30.0, 20.0] {
    world.move_sea(meters)
    run_for(edit world, 350)
  }

  world.move_sea(10.0)
  expect terraces_near(world, 20.0) == 1
}

// The sea is nudged by some quarters of a meter, or put somewhere new, and then left to a trend.
type Nudge = Int where -4 <= it <= 4
type Move = nudge(Nudge) | put(u8)
data Stretch { move: Move, trend: Trend, length: u8 }
type Stretches = List<Stretch> where it.size <= 6

// Whether this year is one of 300 in a row in which the sea kept within half a meter. `diary` has
// the sea's height in each year, from year 1.
fn was_standing(diary: [F64], year: Int) -> Bool {
  for first in max(year - 299, 1)..=min(year, diary.size - 299) {
    var low = diary[year - 1], high = low
    for meters in diary[first - 1..first + 299] {
      low = min(low, meters)
      high = max(high, meters)
    }

    if high - low < 0.501 { return true }
  }

  false
}

test "however the sea moves, each terrace marks a stand of its own" (
  seed: u8,
  stretches: Stretches,
) {
  set_time_limit(10m)
  var world = World(seed), diary = List<F64>()
  for stretch in stretches {
    world.move_sea(match stretch.move {
      :nudge(quarters) => world.sea.meters + F64(quarters) / 4.0
      :put(place) => 40.0 - F64(place) / 5.0
    })

    for _ in 0..800 - 3 * Int(stretch.length) {
      world.pass_year(Ocean { trend: stretch.trend })
      diary.push(world.sea.meters)
    }
  }

  world.move_sea(sea.lowest)
  for terrace in terraces(world) {
    meters = sea.to_meters(F64(terrace.y))
    expect terraces_near(world, meters) == 1
    expect any x in terrace.x - 3..=terrace.x + 3 {
      world.reef.ground.at(Spot { x, y: terrace.y - 1 }) is :skeleton(_, _, year)
        and 0.0 <= diary[year - 1] - meters < 1.001
        and was_standing(diary, year)
    }
  }
}

// A crust of coral, one cell thick, whose top is at `level`.
data Crust { from: Column, columns: Int, level: section.Level }

// A wall at the seaward end keeps the water calm enough for domes.
fn ledge_under(crusts: [Crust], x: Column) -> section.Level {
  if x == width - 1 { return 200 }
  crust = crusts.first_where(other => other.from <= x < other.from + other.columns) else return 1
  crust.level - 1
}

// Grows each crust on a ledge of its own, during a stand `depth` millimeters above it, and then
// puts the sea at `sea_level`. Returns where the terraces' labels are.
fn labels_on(crusts: [Crust], depth: Int = 0, sea_level: section.Level = 0) -> List<(Int, Int)> {
  var reef = Reef.new(x => ledge_under(crusts, x), 0)
  var stands = Stands()
  reef.supply(10_000)
  for crust in crusts {
    for _ in 0..300 {
      reef.pass_year()
      stands.pass_year(u32(crust.level * 250 + depth))
    }

    reef.move_sea(crust.level + depth / 250)
    y = crust.level - 1
    expect reef.settle(:domed, Spot { x: crust.from, y: y - 1 }, Spot { x: crust.from, y })
      is not none
    for x in crust.from + 1..crust.from + crust.columns {
      expect reef.grow(Spot { x: x - 1, y }, Spot { x, y })
    }
  }

  reef.move_sea(sea_level)
  survey(reef, stands)
    .filter(found => found.landform == :terrace)
    .map(found => (Int(found.x), found.y))
}

test "a terrace was built within 1 m of the surface, is well above the sea now, and is wide enough" {
  crust = Crust { from: 100, columns: 12, level: 100 }
  expect labels_on([crust], depth: 1000) == [(106, 100)] and labels_on([crust], depth: 1001) == []
  expect labels_on([crust], sea_level: 91) == [(106, 100)]
    and labels_on([crust], sea_level: 92) == []
  expect labels_on([Crust { ..crust, columns: 11 }]) == []
}

test "terraces within 1 m of the same height share a label, on the widest" {
  (left, widest) =
    (Crust { from: 100, columns: 20, level: 104 }, Crust { from: 200, columns: 40, level: 100 })
  expect labels_on([left, widest, Crust { from: 300, columns: 30, level: 96 }]) == [(220, 100)]
  expect labels_on([Crust { ..left, level: 105 }, widest]) == [(220, 100), (110, 105)]
}

test "a low step at a terrace's landward end doesn't cost it its label" {
  flat = [Crust { from: 100, columns: 10, level: 100 }, Crust { from: 110, columns: 8, level: 101 }]
  expect labels_on(flat) == [(109, 101)]
  expect labels_on([Crust { from: 98, columns: 2, level: 99 }] + flat) == [(109, 101)]
}
