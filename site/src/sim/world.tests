import ../page/reading { reading_at }
import ../rules/reef { Fate }
import ../rules/section { Spot }
import ./helpers { grown, ice_ages, quiet, run_for }

fn deepest(world: World, kind: Kind) -> Int {
  colonies = world.reef.colonies.filter(colony => colony.kind == kind)
  colonies.map(colony => world.reef.sea_level - colony.origin.y).max() else panic("none settled")
}

test "without larvae, the flank stays bare" {
  world = grown(1, 300, ocean: quiet)
  expect world.reef.colonies.is_empty() and world.reef.dissolved == corals.saturation
}

test "scattered larvae sort themselves by depth" {
  var world = grown(1, 100, ocean: quiet)
  for x in 200..500 by 10 { world.scatter(vec2(F32(x), 170), none, 12) }
  run_for(edit world, 300, ocean: quiet)
  expect deepest(world, :branching) < deepest(world, :domed) < deepest(world, :plate)
  expect world.larvae.adrift.is_empty()
}

test "larvae that find no place they can tolerate leave nothing behind" {
  (kind, at) = each(
    (Kind.branching, vec2(450, 150)),
    (Kind.plate, vec2(620, 150)),
    (Kind.domed, vec2(60, 330)),
    (Kind.domed, vec2(200, 20)),
    (Kind.domed, vec2(-50, 900)),
  )
  var world = World(1)
  world.scatter(at, kind, 50)
  run_for(edit world, 300, ocean: quiet)
  expect world.reef.colonies.is_empty() and world.larvae.adrift.is_empty()
}

test "with no lime, nothing settles" {
  world = grown(1, 300, ocean: Ocean { lime_per_year: 0 })
  expect world.reef.colonies.is_empty() and not world.larvae.adrift.is_empty()
}

test "corals build on their ancestors" {
  world = grown(1, 1500)
  expect world.reef.colonies.count(colony => colony.origin.y > island.bedrock(colony.origin.x) + 10)
    > 20
}

test "a sudden rise drowns the reef, and a sudden fall strands its top" {
  (meters, fate) = each((40.0, Fate.darkened), (-15.0, Fate.stranded))
  var world = grown(1, 600)
  shallow =
    world.corals.living.filter(coral => coral.shape.crown.y > 100).map(coral => coral.shape.id)
  world.move_sea(meters)
  run_for(edit world, 1)
  expect shallow.size > 5 and shallow.all(id => world.reef.colonies[id].fate == fate)
}

const plate = Spot { x: 300, y: 94 }
const tip = Spot { x: 301, y: 95 }
const pocket = Spot { x: 299, y: 93 }

// A plate of two cells that has finished growing, on a floor 11.5 m down. Silt closes it in, and
// the only open cell that it touches is a pocket in the floor, at its corner.
fn nearly_buried_plate() -> World {
  reef = Reef.new(x => if x == pocket.x { pocket.y } else { plate.y }, Sea().level())
  var world = World { ..World(1), bed: Seabed(reef), reef }
  world.reef.supply(corals.saturation)
  world.settle_at(:plate, plate)
  around = plate.neighbors() + tip.neighbors()
  for spot in around {
    if spot != tip and spot != pocket { _ = world.reef.lay_silt(spot) }
  }

  run_for(edit world, 80, ocean: quiet)
  expect world.corals.living[0].shape.is_finished()
  expect Kind.plate.tolerates(world.reef.conditions_at(tip))
  expect around.filter(spot => world.reef.ground.is_open(spot)) == [pocket]
  world
}

fn World.settle_at(edit self, kind: Kind, spot: Spot) {
  expect @corals.settle(edit @reef, kind, Spot { ..spot, y: spot.y - 1 }, spot, edit @rng)
}

fn plates_card(world: World) -> List<Text>? {
  reading_at(world, shapes.center_of(plate)).map(card => card.details)
}

fn World.expect_plate_to_die_as_pocket_fills(edit self) {
  built = "Built in year 0, under 11.5 m of water"
  cells = [plate, tip].map(spot => @reef.ground.at(spot))
  for _ in 0..200 {
    if not @reef.ground.is_open(pocket) { break }
    expect plates_card(self) == [built, "Still alive"]
    @pass_year(quiet)
  }

  expect plates_card(self) == [built, "Smothered by silt or other coral, in year {@reef.year}"]
  expect [plate, tip].map(spot => @reef.ground.at(spot)) == cells
  expect @corals.living.all(coral => coral.shape.id != 0)
}

test "a colony lives by one walled-in cell at its corner, until the year that silt fills it" {
  var world = nearly_buried_plate()
  expect world.reef.lay_silt(Spot { x: pocket.x - 1, y: plate.y })
  expect pocket.neighbors().all(spot => not world.reef.ground.is_open(spot))
  run_for(edit world, 100, ocean: quiet)

  // Silt gathers only under this much cover.
  for y in plate.y + 2..plate.y + 8 { expect world.reef.lay_silt(Spot { x: pocket.x, y }) }
  world.expect_plate_to_die_as_pocket_fills()
  expect world.reef.ground.at(pocket) == :silt(world.reef.year)
}

test "a colony dies in the year that another builds in its last water" {
  var world = nearly_buried_plate()
  world.settle_at(:domed, Spot { x: pocket.x - 1, y: plate.y })
  world.expect_plate_to_die_as_pocket_fills()
  expect world.reef.ground.at(pocket) == :skeleton(1, :domed, world.reef.year)
}

test "larvae that are let go above the section fall in and settle" {
  var world = World(1)
  world.scatter(vec2(430, 368), :plate, 20)
  run_for(edit world, 300, ocean: quiet)
  expect not world.reef.colonies.is_empty()
}

test "the section fills up only after several ice ages" {
  set_time_limit(3m)
  var world = World(each(1..=10))
  for _ in 0..sea.cycle_years {
    world.pass_year(ice_ages)
    expect not world.is_full()
  }

  run_for(edit world, 4 * sea.cycle_years, ocean: ice_ages)
  expect world.is_full()
}

// A number that changes if any cell was filled at another time or with something else, or if any
// colony met another fate.
fn fingerprint(reef: Reef) -> Int {
  var sum = 0
  for spot in reef.history {
    contents = match reef.ground.at(spot) {
      :skeleton(id, kind, year) => [
        year,
        id,
        Int(kind),
        reef.colonies[id].fate.map(fate => Int(fate)) else 9,
      ]
      :silt(year) => [year, 0, 9, 9]
      :open | :rock => panic("only silt and skeleton are laid")
    }

    for number in contents { sum = (sum * 31 + spot.index() + number) % 1_000_000_007 }
  }

  sum
}

test "a seed and some actions always build the same reef" {
  set_time_limit(3m)
  var world = grown(7, 1200, ocean: ice_ages)
  world.move_sea(9.0)
  world.scatter(vec2(250, 170), none, 40)
  for trend in Trend.all { run_for(edit world, 400, ocean: Ocean { trend }) }
  expect fingerprint(world.reef) == 149_453_099
}

// Holds the sea until nothing has lived for 2,000 years. Returns whether the world was full when
// its last colony died.
fn World.hold_until_dead(edit self) -> Bool {
  var was_full = false, dead_years = 0
  while dead_years < 2000 {
    run_for(edit self, 1)
    dead_years = if @corals.living.is_empty() { dead_years + 1 } else { 0 }
    if dead_years == 1 { was_full = @is_full() }
  }

  was_full
}

// A high sea needs the ice ages to build a base for its reef first.
test "at any level, a reef is full by the time it dies at the edge, and a higher sea makes room" {
  set_time_limit(10m)
  (ice_age_years, meters) = each(
    (0, -15.0),
    (0, -10.0),
    (0, -4.3),
    (0, 0.0),
    (0, 10.0),
    (10_200, 5.0),
    (19_000, 30.0),
    (19_000, 40.0),
    (27_000, -5.0),
    (27_000, 20.0),
  )
  var world = grown(each(1..=3), ice_age_years, ocean: ice_ages)
  world.move_sea(meters)
  expect world.hold_until_dead() and world.is_full()
  world.move_sea(sea.highest)
  expect not world.is_full()
  run_for(edit world, 500)
  expect not world.corals.living.is_empty()
}

test "even a small rise makes room on a full reef's flat, until that's used up too" {
  set_time_limit(10m)
  var world = grown(each(1..=3), 8000)
  expect world.is_full()
  world.move_sea(each(0.5, 1.0, 3.0))
  expect not world.is_full()
  run_for(edit world, 200)
  expect not world.is_full() and world.hold_until_dead()
}

test "a flank that's bare, or whose small reef has drowned, isn't full" {
  var world = World(1)
  world.move_sea(each(-15.0, -10.0, 0.0))
  run_for(edit world, 3000, ocean: quiet)
  expect not world.is_full()
  run_for(edit world, 600)
  world.move_sea(world.sea.meters + 40.0)
  run_for(edit world, 1)
  expect world.corals.living.is_empty() and not world.is_full()
}

test "a full reef stays full within a row of cells, and is judged afresh in another" {
  set_time_limit(3m)
  var world = World(1)
  world.move_sea(-10.0)
  run_for(edit world, 7000)
  world.move_sea(-9.76)
  expect world.is_full()
  world.move_sea(0.0)
  expect not world.is_full()
  world.move_sea(-10.0)
  expect world.is_full()
}
