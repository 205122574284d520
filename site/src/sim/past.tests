// An earlier year is shown exactly as it was. These tests keep a copy of the world as a year ends,
// and later compare it with what looking back gives.
import random
import shading { vec2 }
import ../page/reading { reading_at }
import ./helpers { grown, ice_ages, ledger, run_for }
import ./landforms { Landform, survey }
import ./sea { Trend }
import ./shapes
import ./world { Ocean, World }

// What the fish go by.
fn crowns(world: World) -> List<(Size, Int, Int)> {
  world.corals.living.map(
    coral => (coral.shape.id, Int(coral.shape.crown.x), Int(coral.shape.crown.y))
  )
}

fn expect_as_it_was(present: World, was: World) {
  shown = present.as_of(was.reef.year)
  expect shown.reef == was.reef and shown.sea == was.sea and shown.bed == was.bed
  expect shown.corals.segments == was.corals.segments and shown.corals.sizes == was.corals.sizes
  expect crowns(shown) == crowns(was)
  for coral in was.corals.living {
    expect shown.corals.sizes[coral.shape.id].count() == coral.shape.size
  }

  expect survey(shown.reef, shown.stands) == survey(was.reef, was.stands)
  expect shown.reef.supplied == shown.reef.dissolved + shown.reef.ground.lime()
  expect shown.larvae.adrift.is_empty() and not shown.is_full()

  // The cards are read in and around cells that were filled earlier, and later.
  for k in 0..present.reef.history.size by 499 {
    at = shapes.center_of(present.reef.history[k]) + vec2(0.3, 1.2)
    expect reading_at(shown, at) == reading_at(was, at)
  }
}

test "however a reef was played with, its years can be visited in any order" {
  set_time_limit(10m)
  seed = each(1..=4)
  var world = World(seed), rng = random.new(seed), noted = List.filled(1, World(seed))
  for turn in 0..12 {
    if rng.chance(0.6) { world.move_sea(rng.float() * 40.0 - 15.0) }
    world.scatter(vec2(F32(rng.between(150, 500)), F32(world.reef.sea_level)), none, 60)
    ocean = Ocean { trend: Trend.all[turn % 4], lime_per_year: [30, 30, 4][rng.below(3)] }

    // The first and last years of a turn lie next to a drag, and a stand begins in its 300th.
    years = rng.between(310, 600)
    for year in 1..=years {
      world.pass_year(ocean)
      if year is 1 | 299 | 300 or year == years or rng.chance(0.004) { noted.push(world) }
    }
  }

  world.pass_year(Ocean {})
  rng.shuffle(edit noted)
  for was in noted { expect_as_it_was(world, was) }
}

test "a year whose sea was on the very edge of a row keeps its rows of water" {
  set_time_limit(3m)
  var world = World(each(1..=3)), noted = List<World>()
  for year in 1..=700 {
    world.pass_year(Ocean { trend: :rising })
    if year % 125 == 0 { noted.push(world) }
  }

  // The height to the nearest millimeter would give some of these another row.
  expect noted.any(was => Int(was.sea.height()) / 250 != was.reef.sea_level)
  for was in noted { expect_as_it_was(world, was) }
}

test "year 0 is the bare flank at 0 m, though the sea was dragged in it" {
  var world = World(1)
  world.move_sea(20.0)
  run_for(edit world, 100)
  expect_as_it_was(world, World(1))
}

// The sea, the ledger, how many colonies are alive, and the labels.
fn summary(world: World) -> (Text, [Int; 3], Int, List<Landform>) {
  reef = world.reef
  (
    world.sea.meters.to_fixed(1),
    ledger(reef),
    reef.colonies.count(colony => colony.fate is none),
    survey(reef, world.stands).map(sighting => sighting.landform),
  )
}

test "after one ice age, seed 1's lagoon and drowned reef can still be seen" {
  set_time_limit(3m)
  world = grown(1, 10_200, ocean: ice_ages)
  expect summary(world.as_of(0)) == ("0.0", [0, 0, 0], 0, [])
  expect summary(world.as_of(2450)) == ("9.5", [20_877, 3000, 17_877], 42, [:lagoon])
  expect summary(world.as_of(4200)) == ("18.0", [40_213, 2901, 37_312], 62, [:lagoon])
  expect summary(world.as_of(5200)) == ("44.0", [48_053, 2996, 45_057], 13, [:drowned_reef])
  expect summary(world) == ("0.0", [62_336, 2998, 59_338], 4, [:terrace, :terrace, :terrace])

  spans = world.stands.spans()
  years = [500, 2450, 4200, 4550, 5200, 7000, 8000, 9500, 10_100]
  expect years.filter(year => spans.any(span => span.first <= year <= span.last))
    == [500, 4200, 5200, 7000, 8000, 9500]
}

test "a colony that a fall left dry is alive in the year before, under that year's sea" {
  set_time_limit(3m)
  var world = World(1)
  world.move_sea(20.0)
  run_for(edit world, 1000)
  at = world.corals.living[0].shape.origin
  world.move_sea(-15.0)
  run_for(edit world, 10)
  for (year, meters, fate) in [
    (1000, 20.0, "Still alive"),
    (1001, -15.0, "Left dry by a falling sea, in year 1,001"),
  ] {
    shown = world.as_of(year)
    expect shown.sea.meters == meters and reading_at(shown, at)?.details[1] == fate
  }
}
