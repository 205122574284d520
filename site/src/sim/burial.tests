// Only a reef's surface lives.
import random
import ../page/reading { reading_at }
import ../rules/kinds { Kind }
import ../rules/reef { Reef }
import ../rules/section { Spot }
import ./helpers { grown, ice_ages, ledger, quiet, run_for, toll }
import ./sea { Trend }
import ./shapes
import ./world { Ocean, World, lay_silt, on_floor, settle_at }

fn cells_of(reef: Reef, id: Size) -> List<Spot> {
  reef.history.filter(spot => reef.ground.at(spot) is :skeleton(owner, _, _) and owner == id)
}

fn is_buried(reef: Reef, cells: [Spot]) -> Bool {
  cells.all(cell => cell.neighbors().all(other => not reef.ground.is_open(other)))
}

test "no buried colony is alive in year 4,080 of seed 1" {
  set_time_limit(3m)
  world = grown(1, 4080, ocean: ice_ages)
  buried = List
    .filled_by(world.reef.colonies.size, id => id)
    .filter(id => is_buried(world.reef, cells_of(world.reef, id)))
  expect not buried.is_empty()
  expect buried.filter(id => world.reef.is_alive(id)) == []
}

fn is_wet(reef: Reef, cells: [Spot]) -> Bool {
  cells.any(cell => cell.neighbors().any(other => reef.is_water(other)))
}

test "under any sea, every year ends with each living colony touching water" {
  set_time_limit(10m)
  (trend, years) = each((Trend.ice_ages, 10_200), (Trend.rising, 5000), (Trend.steady, 5000))
  var world = World(each(1..=10))

  // Each living colony's cells, newest first, since those are the likeliest to be wet.
  var cells = Map<Size, List<Spot>>()
  for _ in 0..years {
    (filled, level) = (world.reef.history.size, world.reef.sea_level)
    world.pass_year(Ocean { trend })
    has_fallen = world.reef.sea_level < level
    for spot in world.reef.history[filled..] {
      :skeleton(id, _, _) = world.reef.ground.at(spot) else continue
      cells.get_or_insert(id, []).insert(0, spot)
    }

    for id, own in cells {
      fate = world.reef.colonies[id].fate
      expect fate is not none or is_wet(world.reef, own)
      expect fate != :smothered
        or if has_fallen { is_buried(world.reef, own) } else { not is_wet(world.reef, own) }
    }

    cells.retain((id, _) => world.reef.is_alive(id))
  }

  expect world.reef.colonies.any(colony => colony.fate == :smothered)
}

test "every colony that a sudden fall leaves above the sea was left dry" {
  set_time_limit(3m)
  var world = World(each(1..=3))
  world.move_sea(20.0)
  run_for(edit world, 1000)
  were_alive = world.corals.living.map(coral => coral.shape.id)
  world.move_sea(-15.0)
  world.pass_year(Ocean {})
  expect were_alive.size > 10
  for id in were_alive {
    colony = world.reef.colonies[id]
    expect cells_of(world.reef, id).all(cell => cell.y >= world.reef.sea_level)
    expect colony.fate == :stranded
  }
}

test "a held or a rising sea leaves no colony dry" {
  set_time_limit(5m)
  ocean = Ocean { trend: each(Trend.steady, Trend.rising) }
  [dead, dry, _] = toll(grown(each(1..=10), 5000, ocean: ocean).reef)
  expect dead > 100 and dry == 0
}

test "under a held sea, a colony that's walled in but touches air was smothered" {
  set_time_limit(3m)
  world = grown(1, 5000)
  expect toll(world.reef) == [218, 0, 31] and ledger(world.reef) == [17_558, 3000, 14_558]
  colony = world.reef.colonies.first_where(colony => colony.died == 987 and colony.fate != :crowded)
    else panic("two died in that year, of which one was shaded out")
  at = shapes.center_of(colony.origin)
  expect reading_at(world, at)?.details[1] == "Smothered by silt or other coral, in year 987"
  expect reading_at(world.as_of(986), at)?.details[1] == "Still alive"
}

test "an ice age leaves colonies dry only as the sea falls" {
  set_time_limit(3m)
  reef = grown(1, 10_200, ocean: ice_ages).reef
  expect toll(reef) == [705, 57, 56] and ledger(reef) == [62_336, 2998, 59_338]
}

test "however the sea is dragged, losing its water leaves a colony dry just as the sea falls" {
  set_time_limit(5m)
  seed = each(1..=6)
  var world = grown(seed, 1000), rng = random.new(seed), level = world.reef.sea_level
  for year in 1001..=4000 {
    // Some drags stay within a row, and some are taken back before the year begins.
    meters = world.sea.meters
    if rng.chance(0.02) { world.move_sea(meters - 5.0) }
    world.move_sea(if rng.chance(0.05) { meters + rng.float() * 0.6 - 0.3 } else { meters })
    were_alive = world.corals.living.map(coral => coral.shape.id)
    world.pass_year(Ocean { trend: Trend.all[1 + year / 200 % 3] })
    has_fallen = world.reef.sea_level < level
    level = world.reef.sea_level
    for id in were_alive {
      fate = world.reef.colonies[id].fate
      if fate is not some(:stranded | :smothered) { continue }
      touches_air = not is_buried(world.reef, cells_of(world.reef, id))
      expect if has_fallen { fate == :stranded or not touches_air } else { fate == :smothered }
    }
  }

  [_, dry, smothered] = toll(world.reef)
  expect dry > 10 and smothered > 5
}

const plate = Spot { x: 300, y: 94 }
const tip = Spot { x: 301, y: 95 }
const pocket = Spot { x: 299, y: 93 }

// A plate of two cells that has finished growing, on a floor 11.5 m down. Silt closes it in, and
// the only open cell that it touches is a pocket in the floor, at its corner.
fn nearly_buried_plate() -> World {
  var world = on_floor(x => if x == pocket.x { pocket.y } else { plate.y })
  settle_at(edit world, :plate, plate)
  around = plate.neighbors() + tip.neighbors()
  for spot in around {
    if spot != tip and spot != pocket { _ = lay_silt(edit world, spot) }
  }

  run_for(edit world, 80, ocean: quiet)
  expect world.corals.living[0].shape.is_finished()
  expect Kind.plate.tolerates(world.reef.conditions_at(tip))
  expect around.filter(spot => world.reef.ground.is_open(spot)) == [pocket]
  world
}

fn plates_card(world: World) -> List<Text>? {
  reading_at(world, shapes.center_of(plate)).map(card => card.details)
}

fn expect_plate_to_die_as_pocket_fills(edit world: World) {
  built = "Built in year 0, under 11.5 m of water"
  cells = [plate, tip].map(spot => world.reef.ground.at(spot))
  for _ in 0..200 {
    if not world.reef.ground.is_open(pocket) { break }
    expect plates_card(world) == [built, "Still alive"]
    world.pass_year(quiet)
  }

  expect plates_card(world)
    == [built, "Smothered by silt or other coral, in year {world.reef.year}"]
  expect [plate, tip].map(spot => world.reef.ground.at(spot)) == cells
  expect world.corals.living.all(coral => coral.shape.id != 0)
}

test "a colony lives by one walled-in cell at its corner, until the year that silt fills it" {
  var world = nearly_buried_plate()
  expect lay_silt(edit world, Spot { x: pocket.x - 1, y: plate.y })
  expect pocket.neighbors().all(spot => not world.reef.ground.is_open(spot))
  run_for(edit world, 100, ocean: quiet)

  // Silt gathers only under this much cover.
  for y in plate.y + 2..plate.y + 8 { expect lay_silt(edit world, Spot { x: pocket.x, y }) }
  expect_plate_to_die_as_pocket_fills(edit world)
  expect world.reef.ground.at(pocket) == :silt(world.reef.year)
}

test "a colony dies in the year that another builds in its last water" {
  var world = nearly_buried_plate()
  settle_at(edit world, :domed, Spot { x: pocket.x - 1, y: plate.y })
  expect_plate_to_die_as_pocket_fills(edit world)
  expect world.reef.ground.at(pocket) == :skeleton(1, :domed, world.reef.year)
}
