// `spots` has the cells that the colony built, counted from its origin.
data Grown { spots: List<(Int, Int)>, segments: List<Segment> }

// Grows one colony to its full size on a flat floor, where the sea has dropped to `room` cells
// deep.
fn grow_alone(kind: Kind, seed: Int, room: Int = 100) -> Grown {
  depth = match kind {
    :branching => 28
    :domed => 46
    :plate => 70
  }

  origin = Spot { x: 300, y: 2 }
  var reef = Reef.new(_ => 2, 2 + depth), rng = random.new(seed), segments = List<Segment>()
  reef.supply(10_000)
  id = reef.settle(kind, Spot { x: 300, y: 1 }, origin) else panic("it should settle")
  reef.move_sea(2 + room)
  var shape = Shape.new(id, kind, origin, up, edit rng)
  while not shape.is_finished() { shape.extend(edit reef, edit segments, edit rng) }

  var spots = List<(Int, Int)>()
  for x in 260..340 {
    for y in 2..50 {
      if not reef.ground.is_open(Spot { x, y }) { spots.push((x - 300, y - 2)) }
    }
  }

  Grown { spots, segments }
}

fn Grown.width(self) -> Int { Set.of(@spots.map(spot => spot.0)).size }
fn Grown.height(self) -> Int { Set.of(@spots.map(spot => spot.1)).size }

// The percentage of the box around the colony that it fills.
fn Grown.density(self) -> Int { 100 * @spots.size / (@width() * @height()) }

test "a dome is a solid half circle" {
  dome = grow_alone(:domed, each(0..4))
  expect dome.density() > 70 and (dome.width() - 2 * dome.height()).abs() <= 3
}

test "a branching coral is a tall, open bush" {
  bush = grow_alone(:branching, each(0..4))
  expect bush.height() >= 11 and bush.spots.size > 50 and bush.density() < 55
}

test "a plate is thin, and wider than it's tall" {
  plate = grow_alone(:plate, each(0..4))
  expect plate.width() >= 19 and 2 * plate.width() > 3 * plate.height() and plate.density() < 40
}

test "every kind stops at the sea's surface" {
  expect grow_alone(each(Kind.all), 1, room: 3).height() == 3
}

test "each segment ends in a cell that its colony built, and each such cell has one" {
  grown = grow_alone(each(Kind.branching, Kind.plate), 1)
  ends = grown.segments.filter_map(segment => spot_under(segment.to))
  expect (ends.map(end => (end.x - 300, end.y - 2)) + [(0, 0)]).sorted() == grown.spots
}
