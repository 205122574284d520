fn settle_for(edit reef: Reef, edit bed: Seabed, years: Int, is_stalling: Bool = false) {
  for _ in 0..years {
    reef.pass_year()
    bed.pass_year(edit reef, is_stalling)
  }
}

test "silt fills in under an overhang, and leaves its top and the open floor clean" {
  var reef = Reef.new(_ => 2, 100)
  var bed = Seabed(reef)
  for x in 280..320 { expect reef.lay_silt(Spot { x, y: 29 }) }
  settle_for(edit reef, edit bed, 1000)
  expect bed.levels[300] == 23 and bed.levels[100] == 2
  expect every x in 0..width {
    every y in 0..bed.levels[x] { not reef.ground.is_open(Spot { x, y }) }
  }
}

test "silt gathers slowly behind a barrier, and not in front of it" {
  var reef = Reef.new(x => max(2, 40 - (x - 400).abs()), 40)
  var bed = Seabed(reef)
  settle_for(edit reef, edit bed, 1000)
  expect bed.levels[200] == 6 and bed.levels[550] == 2
}

test "silt stops at the sea's surface" {
  var reef = Reef.new(_ => 2, 4)
  var bed = Seabed(reef)
  settle_for(edit reef, edit bed, 1000)
  expect bed.levels.max() == 4
}

// A bank at its steepest, which falls from just under the surface at column 300 to the floor
// at 350.
fn tall_bank() -> Reef { Reef.new(x => (302 - 6 * (x - 300)).clamp(2, 302), 310) }

test "a tall bank moves out under an overhang until that's firm, sooner if the reef is stalling" {
  (is_stalling, years) = each((false, 2500), (true, 500))
  var reef = tall_bank()
  var bed = Seabed(reef)
  for y in 240..=302 {
    for x in reef.ground.fronts[y]..320 { expect reef.lay_silt(Spot { x, y }) }
  }

  tip = Spot { x: 320, y: 302 }
  settle_for(edit reef, edit bed, years / 2, is_stalling: is_stalling)
  expect not bed.is_firm_at(tip)
  settle_for(edit reef, edit bed, years / 2, is_stalling: is_stalling)
  expect bed.is_firm_at(tip)

  // It stops once it has caught up, and is no steeper than it was.
  settle_for(edit reef, edit bed, 3 * years, is_stalling: is_stalling)
  expect every x in 310..355 { bed.levels[x] == 231 - 6 * (x - 320) }
  expect bed.levels[400] == 2
}

test "a tall bank stays where it is if nothing overhangs it" {
  var reef = tall_bank()
  var bed = Seabed(reef)
  settle_for(edit reef, edit bed, 2000, is_stalling: true)
  expect every x in 300..345 { bed.levels[x] == 302 - 6 * (x - 300) }
}

test "footing is firm near the bed or a bank, and not at the section's edge" {
  bed = Seabed(Reef.new(x => if x < 300 { 100 } else { 2 }, 200))
  expect bed.is_firm_at(Spot { x: 400, y: 22 }) and not bed.is_firm_at(Spot { x: 400, y: 23 })
  expect bed.is_firm_at(Spot { x: 308, y: 90 }) and not bed.is_firm_at(Spot { x: 309, y: 90 })
  expect not bed.is_firm_at(Spot { x: 620, y: 2 })
}

test "a place is too near the edge just if the highest bank that silt can build leaves it frail" {
  set_time_limit(3m)
  var reef = Reef.new(_ => 7, section.height)
  var bed = Seabed(reef)
  for y in 280..section.height {
    for x in 0..width { expect reef.lay_silt(Spot { x, y }) }
  }

  settle_for(edit reef, edit bed, 5000)
  for x in 0..width {
    for y in 0..320 {
      expect bed.is_too_near_edge(x, y) != bed.is_firm_at(Spot { x, y })
    }
  }
}
