const floor = Spot { x: 300, y: 9 }
const first = Spot { x: 300, y: 10 }
const second = Spot { x: 300, y: 11 }

// A flat sea floor with `depth` cells of water over it.
fn flat_reef(depth: Int, lime: Size = 100) -> Reef {
  var reef = Reef.new(_ => 10, 10 + depth)
  reef.supply(lime)
  reef
}

fn settlers(depth: Int) -> List<Kind> {
  Kind.all.filter(kind => {
    var reef = flat_reef(depth)
    reef.settle(kind, floor, first) is not none
  })
}

test "each kind settles at its own depth" {
  expect settlers(0) == []
  expect settlers(24) == [:branching, :domed]  // The shallows have worn the waves down a little.
  expect settlers(28) == [:branching]
  expect settlers(38) == [:domed]
  expect settlers(70) == [:plate]
  expect settlers(80) == []
}

test "building moves lime from the water into skeleton, until it runs out" {
  var reef = flat_reef(46, lime: 8)
  expect reef.settle(:domed, floor, first) == 0
  expect reef.grow(first, second)
  expect not reef.grow(second, Spot { x: 300, y: 12 })
  expect (reef.supplied, reef.dissolved, reef.ground.lime()) == (8, 2, 6)
}

test "coral doesn't grow into the air, across a gap, from rock or once it's dead" {
  var reef = flat_reef(46)
  expect reef.settle(:domed, floor, first) == 0
  reef.move_sea(11)
  expect not reef.grow(first, second)
  reef.move_sea(40)
  expect not reef.grow(first, Spot { x: 300, y: 12 })
  expect not reef.grow(floor, Spot { x: 301, y: 10 })
  reef.end_colony(0, :aged)
  expect not reef.grow(first, second)
}

test "silt doesn't replace skeleton" {
  var reef = flat_reef(46)
  expect reef.settle(:domed, floor, first) == 0
  expect not reef.lay_silt(first)
  expect reef.lay_silt(second)
  expect reef.ground.at(first) == :skeleton(0, :domed, 0)
}

test "a colony keeps its kind, origin and year as it grows and dies, and its first fate" {
  var reef = flat_reef(46)
  for _ in 0..3 { reef.pass_year() }
  expect reef.settle(:domed, floor, first) == 0
  record = Colony { kind: :domed, origin: first, settled: 3 }
  reef.pass_year()
  expect reef.grow(first, second) and reef.colonies == [record]
  reef.end_colony(0, :battered)
  reef.pass_year()
  reef.end_colony(0, :aged)
  expect reef.colonies == [Colony { ..record, fate: :battered, died: 4 }]
}

// A dome of two cells, with silt in all the cells around it except `gap`.
fn dome_closed_in(gap: Spot?) -> Reef {
  var reef = flat_reef(46)
  expect reef.settle(:domed, floor, first) == 0 and reef.grow(first, second)
  for spot in first.neighbors() + second.neighbors() {
    if spot != gap { _ = reef.lay_silt(spot) }
  }

  reef
}

fn fate_by_gap(gap: Spot?, sea_level: Level, has_sea_fallen: Bool) -> Fate? {
  var reef = dome_closed_in(gap)
  reef.move_sea(sea_level)
  reef.end_buried_colonies(has_sea_fallen)
  reef.colonies[0].fate
}

test "a colony lives by any water, is left dry with only air after a fall, or else is smothered" {
  (gap, has_fallen) = (Spot { x: each(299, 301), y: each(10..=12) }, each(true, false))
  expect fate_by_gap(gap, gap.y + 1, has_fallen) is none
  expect fate_by_gap(gap, gap.y, has_fallen) == if has_fallen { :stranded } else { :smothered }
  expect fate_by_gap(none, 56, has_fallen) == :smothered
}

test "a colony that's already dead keeps its cause when it's buried" {
  var reef = dome_closed_in(none)
  reef.end_colony(0, :crowded)
  reef.end_buried_colonies(each(true, false))
  expect reef.colonies[0].fate == :crowded
}

test "looking back gives the very reef that each year ended with" {
  var reef = flat_reef(46), noted = List<Reef>()
  for year in 0..6 {
    match year {
      1 => expect reef.settle(:domed, floor, first) == 0
      2 => expect reef.grow(first, second)
      3 => expect reef.lay_silt(Spot { x: 301, y: 10 })
      4 => reef.end_colony(0, :aged)
      else => reef.move_sea(56 + year)
    }

    reef.supply(year)
    noted.push(reef)
    reef.pass_year()
  }

  for year, was in noted { expect reef.as_of(year, was.sea_level) == was }
}
