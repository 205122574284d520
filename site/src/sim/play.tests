// The rules are proved of each of Reef's methods. This checks them again from outside, on the
// whole world, while someone plays with it at random.
import shading { vec2 }
import ../rules/kinds { Kind }
import ../rules/reef { Reef }
import ../rules/section { Spot }
import ./helpers { grown }
import ./sea { Trend }
import ./shapes { spot_under }
import ./world { Ocean, World }

data Turn { meters: i8?, trend: Trend, lime: u8, scatter_at: (i16, i16), kind: Kind? }

// A game is kept short so that many can be played.
type Game = List<Turn> where it.size <= 4

// This compares every cell, so it doesn't rely on the reef's history.
fn changed_spots(before: Reef, after: Reef) -> List<Spot> {
  var changed = List<Spot>()
  for index, cell in after.ground.cells {
    if cell != before.ground.cells[index] {
      changed.push(Spot { x: index % section.width, y: index / section.width })
    }
  }

  changed
}

fn expect_fair_year(before: Reef, after: Reef) {
  changed = changed_spots(before, after)
  expect after.history[before.history.size..].sorted_by(spot => spot.index()) == changed
  for spot in changed {
    expect before.ground.is_open(spot) and spot.y < after.sea_level
    :skeleton(id, _, _) = after.ground.at(spot) else continue
    expect id >= before.colonies.size or before.is_alive(id)
    expect spot == after.colonies[id].origin
      or spot.neighbors().any(other => is_part_of(after, other, id))
  }
}

// A branch or a plate gets a segment for each cell that it grows into, and keeps its earlier ones.
fn expect_growth_drawn(before: World, after: World) {
  (reef, drawn) = (after.reef, before.corals.segments.size)
  expect after.corals.segments[..drawn] == before.corals.segments
  grown = reef.history[before.reef.history.size..].filter(
    spot => reef.ground.at(spot) is :skeleton(id, :branching | :plate, _)
      and spot != reef.colonies[id].origin
  )
  expect after.corals.segments[drawn..].filter_map(segment => spot_under(segment.to)) == grown
}

// A colony that the simulation had lost track of would never die.
fn expect_all_tended(world: World) {
  (reef, corals) = (world.reef, world.corals)
  expect corals.sizes.size == reef.colonies.size
  expect corals.living.size == reef.colonies.count(colony => colony.fate is none)
  for coral in corals.living {
    colony = reef.colonies[coral.shape.id]
    expect colony.fate is none and colony.kind == coral.shape.kind
    expect spot_under(coral.shape.origin) == colony.origin
    expect is_part_of(reef, coral.shape.crown, coral.shape.id)
    expect corals.sizes[coral.shape.id].count() == coral.shape.size
  }
}

// The sea begins 35 m above the section's floor.
fn expect_one_sea(world: World) {
  expect F64(world.reef.sea_level) == (140.0 + world.sea.meters * 4.0).floor()
}

fn is_part_of(reef: Reef, spot: Spot, id: Size) -> Bool {
  reef.ground.at(spot) is :skeleton(owner, _, _) and owner == id
}

test "however it's played, the world keeps its rules" (seed: u8, game: Game) {
  set_time_limit(20m)
  var world = grown(seed, 200)
  start = world.reef
  for turn in game {
    if turn.meters is some(meters) { world.move_sea(F64(meters) / 2.0) }
    expect_one_sea(world)
    world.scatter(vec2(F32(turn.scatter_at.0 % 800), F32(turn.scatter_at.1 % 400)), turn.kind, 20)
    for _ in 0..30 {
      before = world
      world.pass_year(Ocean { trend: turn.trend, lime_per_year: turn.lime })
      expect_fair_year(before.reef, world.reef)
      expect_growth_drawn(before, world)
      expect_all_tended(world)
      expect_one_sea(world)
    }
  }

  expect world.reef.supplied == world.reef.dissolved + world.reef.ground.lime()
  expect start.history.all(spot => world.reef.ground.at(spot) == start.ground.at(spot))
}
