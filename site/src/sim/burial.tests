// Only a reef's surface lives.
import ../rules/reef { Reef }
import ../rules/section { Spot }
import ./world { Ocean, World }

fn cells_of(reef: Reef, id: Size) -> List<Spot> {
  reef.history.filter(spot => reef.ground.at(spot) is :skeleton(owner, _, _) and owner == id)
}

fn is_buried(reef: Reef, cells: [Spot]) -> Bool {
  cells.all(cell => cell.neighbors().all(other => not reef.ground.is_open(other)))
}

test "no buried colony is alive in year 4,080 of seed 1" {
  set_time_limit(3m)
  var world = World(1)
  for _ in 0..4080 { world.pass_year(Ocean { trend: :ice_ages }) }
  buried = List
    .filled_by(world.reef.colonies.size, id => id)
    .filter(id => is_buried(world.reef, cells_of(world.reef, id)))
  expect not buried.is_empty()
  expect buried.filter(id => world.reef.is_alive(id)) == []
}
