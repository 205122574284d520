// A reef under a held sea lives until it runs out of room, and is then full until the sea moves.
import ../rules/section { cells_per_meter }
import ./helpers { grown, ice_ages, quiet, run_for }
import ./sea { Trend }
import ./world { Ocean, World }

// The reef's most seaward point in the top 5 m of water, in cells.
fn front(world: World) -> Int {
  reef = world.reef
  rows = reef.ground.fronts[reef.sea_level - 5 * cells_per_meter..reef.sea_level]
  rows.max() else panic("there are rows")
}

// Holds the sea for these years, or until the reef is full. Till then it must never go 500 years
// with nothing alive, and if it isn't full, it must have gained 2 m in the last 6,000.
fn expect_to_thrive(edit world: World, years: Int) {
  var dead_years = 0, earlier_front: Int? = none
  for year in 0..years {
    if world.is_full() { break }
    if year == years - 6000 { earlier_front = front(world) }
    world.pass_year(Ocean {})
    dead_years = if world.corals.living.is_empty() { dead_years + 1 } else { 0 }
    expect dead_years < 500
  }

  if world.is_full() {
    expect section.width - front(world) <= 18 * cells_per_meter
  } else if earlier_front is some(earlier) {
    expect front(world) - earlier >= 2 * cells_per_meter
  }
}

// Stragglers may add a little, but a reef that goes on to gain more than 6 m wasn't full.
fn expect_to_stay_full(edit world: World) {
  first_front = front(world)
  for _ in 0..=3000 {
    expect world.is_full() and front(world) - first_front <= 6 * cells_per_meter
    world.pass_year(Ocean {})
  }
}

test "an old reef under a high sea lives, and keeps building seaward" {
  set_time_limit(20m)
  var world = grown(each(1..=10), each(10_200, 6000), ocean: ice_ages)
  world.move_sea(each(30.0, 20.0, 40.0, 45.0))
  expect_to_thrive(edit world, 12_000)
}

test "a new reef under a high sea lives until it reaches the edge" {
  set_time_limit(10m)
  var world = World(each(1..=10))
  world.move_sea(20.0)
  expect_to_thrive(edit world, 50_000)
  expect_to_stay_full(edit world)
}

test "a reef above a tall cliff stands on its own bank, with no long shelf" {
  set_time_limit(10m)
  var world = World(each(1..=10))
  world.move_sea(45.0)
  for _ in 0..20_000 {
    world.pass_year(Ocean {})
    bank = world.bed.level(front(world) - 8 * cells_per_meter)
    expect world.reef.sea_level - bank <= 10 * cells_per_meter
  }
}

test "without larvae, a high sea has no coral and is never full" {
  set_time_limit(3m)
  var world = World(each(1..=10))
  world.move_sea(30.0)
  for _ in 0..5000 {
    world.pass_year(quiet)
    expect not world.is_full()
  }

  expect world.reef.colonies.is_empty() and world.reef.ground.lime() == 0
}

// The sea is put at one of 256 heights that span its range, nudged by up to 2 m, or left alone.
type Move = put(u8) | nudge(i8) | leave

fn apply(edit world: World, move: Move) {
  match move {
    :put(place) => world.move_sea(45.0 - 60.0 * F64(place) / 255.0)
    :nudge(amount) => world.move_sea(world.sea.meters + F64(amount) / 64.0)
    :leave => {}
  }
}

type Centuries = Int where 0 <= it <= 120
data Era { move: Move, trend: Trend, centuries: Centuries }
type Past = List<Era> where it.size <= 4

test "whatever its past, a reef under a held sea lives until it reaches the edge" (
  seed: u16,
  past: Past,
  last_move: Move,
) {
  set_time_limit(20m)
  var world = World(seed)
  for era in past {
    apply(edit world, era.move)
    run_for(edit world, 100 * era.centuries, ocean: Ocean { trend: era.trend })
  }

  apply(edit world, last_move)
  expect_to_thrive(edit world, 100_000)
  expect_to_stay_full(edit world)
}

// Holds the sea until the reef is full and its last colony has died.
fn dead_at_edge(meters: F64, seed: Int) -> World {
  var world = World(seed)
  world.move_sea(meters)
  while not world.is_full() or not world.corals.living.is_empty() { world.pass_year(Ocean {}) }
  world
}

test "a dead reef comes back to life when the sea just covers its flat" {
  set_time_limit(10m)
  var world = dead_at_edge(-15.0, each(1..=10))
  world.move_sea(-14.5)
  expect_to_thrive(edit world, 2000)
}

test "at any level, a dead reef is either full or comes back, after any small move" (
  seed: u16,
  place: u8,
  amount: i8,
) {
  set_time_limit(20m)
  var world = dead_at_edge(-15.0 + 60.0 * F64(place) / 255.0, seed)
  apply(edit world, :nudge(amount))
  expect_to_thrive(edit world, 20_000)
  expect_to_stay_full(edit world)
}

test "a full reef stays full until the sea is raised" {
  set_time_limit(10m)
  var world = grown(each(1..=10), 6000, ocean: ice_ages)
  world.move_sea(each(10.0, 30.0))
  expect_to_thrive(edit world, 50_000)
  expect_to_stay_full(edit world)

  colonies = world.reef.colonies.size
  world.move_sea(world.sea.meters + 15.0)
  for _ in 0..500 {
    expect not world.is_full()
    world.pass_year(Ocean {})
  }

  expect world.reef.colonies.size > colonies + 10
}

test "the section fills up only after several ice ages" {
  set_time_limit(3m)
  var world = World(each(1..=10))
  for _ in 0..sea.cycle_years {
    world.pass_year(ice_ages)
    expect not world.is_full()
  }

  run_for(edit world, 4 * sea.cycle_years, ocean: ice_ages)
  expect world.is_full()
}

// Holds the sea until nothing has lived for 2,000 years. Returns whether the world was full when
// its last colony died.
fn hold_until_dead(edit world: World) -> Bool {
  var was_full = false, dead_years = 0
  while dead_years < 2000 {
    run_for(edit world, 1)
    dead_years = if world.corals.living.is_empty() { dead_years + 1 } else { 0 }
    if dead_years == 1 { was_full = world.is_full() }
  }

  was_full
}

// A high sea needs the ice ages to build a base for its reef first.
test "at any level, a reef is full by the time it dies at the edge, and a higher sea makes room" {
  set_time_limit(10m)
  (ice_age_years, meters) = each(
    (0, -15.0),
    (0, -10.0),
    (0, -4.3),
    (0, 0.0),
    (0, 10.0),
    (10_200, 5.0),
    (19_000, 30.0),
    (19_000, 40.0),
    (27_000, -5.0),
    (27_000, 20.0),
  )
  var world = grown(each(1..=3), ice_age_years, ocean: ice_ages)
  world.move_sea(meters)
  expect hold_until_dead(edit world) and world.is_full()
  world.move_sea(sea.highest)
  expect not world.is_full()
  run_for(edit world, 500)
  expect not world.corals.living.is_empty()
}

test "even a small rise makes room on a full reef's flat, until that's used up too" {
  set_time_limit(10m)
  var world = grown(each(1..=3), 8000)
  expect world.is_full()
  world.move_sea(each(0.5, 1.0, 3.0))
  expect not world.is_full()
  run_for(edit world, 200)
  expect not world.is_full() and hold_until_dead(edit world)
}

test "a flank that's bare, or whose small reef has drowned, isn't full" {
  var world = World(1)
  world.move_sea(each(-15.0, -10.0, 0.0))
  run_for(edit world, 3000, ocean: quiet)
  expect not world.is_full()
  run_for(edit world, 600)
  world.move_sea(world.sea.meters + 40.0)
  run_for(edit world, 1)
  expect world.corals.living.is_empty() and not world.is_full()
}

test "a full reef stays full within a row of cells, and is judged afresh in another" {
  set_time_limit(3m)
  var world = World(1)
  world.move_sea(-10.0)
  run_for(edit world, 7000)
  world.move_sea(-9.76)
  expect world.is_full()
  world.move_sea(0.0)
  expect not world.is_full()
  world.move_sea(-10.0)
  expect world.is_full()
}
