import random
import ../sim/helpers { grown, ice_ages }
import ../sim/sea { Trend }
import ../sim/world { Ocean }

fn distance(spot: Spot, at: Vec2) -> F32 { (center_of(spot) - at).length() }

test "a coral reads as its nearest cell, and bare silt and water as the cell that's there" {
  set_time_limit(5m)
  world = grown(each(1..=3), 1450, ocean: ice_ages)
  ground = world.reef.ground
  skeleton = world.reef.history.filter(spot => ground.at(spot) is :skeleton(_, _, _))
  var rng = random.new(1)
  for _ in 0..600 {
    (across, upward) = rng.normal32_pair()
    at = center_of(skeleton[rng.below(skeleton.size)]) + vec2(across, upward) * 3
    under = spot_under(at) else panic("the reef is far from the edges")
    seen = spot_seen_at(world, at) else panic("there's always something to see")
    if skeletons.colony_at(world, at) is some(id) {
      parts = skeleton.filter(spot => ground.at(spot) is :skeleton(owner, _, _) and owner == id)
      expect parts.has(seen) and parts.all(part => distance(seen, at) <= distance(part, at))
    } else if ground.at(under) is :skeleton(_, _, _) {
      // The corner of a cell can stick out past the limb that's drawn through it.
      expect ground.at(seen) is not :skeleton(_, _, _) and distance(seen, at) < 3
    } else {
      expect seen == under
    }
  }
}

test "a plate's underside is coral, though it hangs two cells below what the plate built" {
  set_time_limit(5m)
  world = grown(1, 1450, ocean: ice_ages)
  stalks = world.corals.segments.filter(
    segment => world.reef.colonies[segment.colony].kind == :plate and segment.reach < 0.3
  )
  expect stalks.size > 50
  for stalk in stalks {
    seen = spot_seen_at(world, stalk.to - vec2(0, 2)) else panic("it's inside the section")
    expect world.reef.ground.at(seen) is :skeleton(_, _, _)
  }
}

test "there's no cell to see outside the section" {
  expect spot_seen_at(World(1), each(vec2(-1, 100), vec2(640.5, 100), vec2(300, 365))) is none
}

// Its first cell has to be covered by coral, though that may be another colony's.
fn expect_to_show(world: World, id: Size) {
  at = center_of(world.reef.colonies[id].origin)
  top = skeletons.colony_at(world, at)
  seen = spot_seen_at(world, at) else panic("it's inside the section")
  expect top is not none and builder_of(world.reef.ground.at(seen)) == top
}

test "every colony shows from the year that it settles, however little it grows" {
  set_time_limit(10m)
  ocean = Ocean { trend: each(Trend.ice_ages, Trend.falling), lime_per_year: each(1, 4, 30) }
  var world = World(each(1..=2))
  for year in 1..=2500 {
    known = world.reef.colonies.size
    world.pass_year(ocean)
    if world.reef.colonies.size > known {
      newest = Size(world.reef.colonies.size - 1)
      expect skeletons.colony_at(world, center_of(world.reef.colonies[newest].origin)) == newest
    }

    if year % 500 != 0 { continue }
    for shown in [world, world.as_of(year - 250)] {
      for id in 0..shown.reef.colonies.size { expect_to_show(shown, id) }
    }
  }

  expect world.reef.colonies.count(colony => colony.fate is not none) > 20
}
