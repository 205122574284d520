import ../rules/reef { Fate }
import ../rules/section { Spot }
import ./helpers { grown, ice_ages, ledger, run_for, toll }

test "corals build on their ancestors" {
  world = grown(1, 1500)
  expect world.reef.colonies.count(colony => colony.origin.y > island.bedrock(colony.origin.x) + 10)
    > 20
}

test "a sudden rise drowns the reef, and a sudden fall strands its top" {
  (meters, fate) = each((40.0, Fate.darkened), (-15.0, Fate.stranded))
  var world = grown(1, 600)
  shallow =
    world.corals.living.filter(coral => coral.shape.crown.y > 100).map(coral => coral.shape.id)
  world.move_sea(meters)
  run_for(edit world, 1)
  expect shallow.size > 5 and shallow.all(id => world.reef.colonies[id].fate == fate)
}

// A number that changes if any cell was filled at another time or with something else, or if any
// colony met another fate.
fn fingerprint(reef: Reef) -> Int {
  var sum = 0
  for spot in reef.history {
    contents = match reef.ground.at(spot) {
      :skeleton(id, kind, year) => [
        year,
        id,
        Int(kind),
        reef.colonies[id].fate.map(fate => Int(fate)) else 9,
      ]
      :silt(year) => [year, 0, 9, 9]
      :open | :rock => panic("only silt and skeleton are laid")
    }

    for number in contents { sum = (sum * 31 + spot.index() + number) % 1_000_000_007 }
  }

  sum
}

test "a seed and some actions always build the same reef" {
  set_time_limit(3m)
  var world = grown(7, 1200, ocean: ice_ages)
  world.move_sea(9.0)
  world.scatter(vec2(250, 170), none, 40)
  for trend in Trend.all { run_for(edit world, 400, ocean: Ocean { trend }) }
  expect fingerprint(world.reef) == 149_453_099
}

test "seed 2 always builds the same reef in 50,000 years of ice ages" {
  set_time_limit(5m)
  reef = grown(2, 50_000, ocean: ice_ages).reef
  expect ledger(reef) == [115_794, 3000, 112_794] and reef.history.size == 108_510
  expect reef.colonies.size == 1604 and toll(reef) == [1604, 231, 103]
}

// These three let burial.tests lay out a reef by hand, which takes World's private parts.
pub fn on_floor(floor: fn(section.Column) -> Level) -> World {
  var reef = Reef.new(floor, Sea().level())
  reef.supply(corals.saturation)
  World { ..World(1), bed: Seabed(reef), reef }
}

pub fn settle_at(edit world: World, kind: Kind, spot: Spot) {
  expect world.corals.settle(
    edit world.reef,
    kind,
    Spot { ..spot, y: spot.y - 1 },
    spot,
    edit world.rng,
  )
}

pub fn lay_silt(edit world: World, spot: Spot) -> Bool { world.reef.lay_silt(spot) }
