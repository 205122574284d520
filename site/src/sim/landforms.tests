import ./world { Ocean, World }

fn landforms_in(edit world: World, year: Int) -> List<Landform> {
  while world.reef.year < year { world.pass_year(Ocean { trend: :ice_ages }) }
  survey(world.reef).map(sighting => sighting.landform)
}

test "a bare flank has no landforms, wherever the sea stands" {
  var world = World(1)
  world.move_sea(each(-15.0, 0.0, 45.0))
  expect survey(world.reef).is_empty()
}

test "a lagoon is found in the middle of the water behind a barrier" {
  reef = Reef.new(x => if x < 100 or 300 <= x < 350 { 100 } else { 60 }, 100)
  expect survey(reef) == [Sighting { landform: :lagoon, x: 200, y: 60 }]
}

test "the ice ages make a lagoon, then a drowned reef, and then terraces" {
  set_time_limit(3m)
  var world = World(each(1..=3))
  expect landforms_in(edit world, 4200).has(:lagoon)
  flooded = landforms_in(edit world, 5200)
  expect flooded.has(:drowned_reef) and not flooded.has(:lagoon) and not flooded.has(:terrace)
  expect landforms_in(edit world, 9500).count(landform => landform == :terrace) >= 2
}
