// Planting, as the page asks it of the timeline.
import random
import shading { vec2 }
import ../page/reading { reading_at }
import ../rules/reef { Colony }
import ./helpers { ice_ages, is_same, quiet }
import ./sea { Trend }
import ./timeline { Timeline }
import ./world { Ocean }
import ./shapes

// A row above the section.
const air = 365

// Year 100, under a held sea with no wild larvae.
fn bare_flank(seed: Int = 1) -> Timeline {
  var timeline = Timeline(seed, quiet)
  timeline.pass_years(100)
  timeline
}

fn colonies(timeline: Timeline) -> List<Colony> { timeline.shown().reef.colonies }

fn lime(timeline: Timeline) -> Int { timeline.shown().reef.lime_in_skeletons() }

test "one colony is planted on the rock below the pointer, and grows alone" {
  var timeline = bare_flank(seed: each(1..=10))
  timeline.plant(:branching, 300, each(128, 135, 200, air))
  expect colonies(timeline)
    == [Colony { kind: :branching, origin: Spot { x: 300, y: 128 }, settled: 101 }]
  expect lime(timeline) == 2 and timeline.present.reef.year == 101
  expect timeline.present.larvae.adrift.is_empty()

  timeline.pass_years(300)
  expect colonies(timeline).map(colony => colony.fate) == [none] and lime(timeline) > 20
}

test "the card names a planted colony at once, and in every year that it grows" {
  (kind, x, depth) =
    each((Kind.branching, 300, "3.0"), (Kind.domed, 360, "9.8"), (Kind.plate, 380, "12.5"))
  var timeline = bare_flank()
  timeline.plant(kind, x, air)
  at = shapes.center_of(colonies(timeline)[0].origin)
  beside = reading_at(timeline.present, at + vec2(1, 1.5)) else panic("there's no card")
  expect beside.title == "{kind.label} coral"
  for _ in 0..150 {
    expect reading_at(timeline.present, at)?.details
      == ["Built in year 101, under {depth} m of water", "Still alive"]
    timeline.pass_years(1)
  }
}

test "a colony can be planted right beside a growing one" {
  var timeline = bare_flank()
  timeline.plant(:domed, 360, air)
  timeline.plant(:domed, each(361, 364), air)
  expect colonies(timeline).map(colony => colony.fate) == [none, none] and lime(timeline) == 6
}

test "a colony is planted on top of a dead one, and each shows only from its own year" {
  var timeline = bare_flank(seed: each(1..=10))
  timeline.plant(:domed, 400, air)
  timeline.pass_years(1000)
  before = lime(timeline)
  timeline.plant(:domed, 400, air)
  [first, second] = colonies(timeline) else panic("two were planted")
  below = Spot { x: 400, y: second.origin.y - 1 }
  expect first.fate == :aged and second.fate is none and second.origin.x == 400
  expect timeline.present.reef.ground.at(below) is :skeleton(0, _, _)
  expect lime(timeline) == before + 3
  expect reading_at(timeline.present, shapes.center_of(second.origin))?.year == 1102

  for (year, count) in [(99, 0), (100, 0), (101, 1), (500, 1)] {
    timeline.look_at(year)
    expect colonies(timeline).map(colony => colony.fate) == List.filled(count, none)
    expect timeline.shown().corals.planted.size == count
  }
}

test "colonies can be stacked higher than a drifting larva would settle" {
  var timeline = bare_flank()
  for _ in 0..28 { timeline.plant(:branching, 352, air) }
  expect not timeline.present.bed.is_firm_at(colonies(timeline)[27].origin)
}

test "a planted colony spawns once wild larvae are on" {
  var timeline = bare_flank()
  timeline.plant(:branching, 300, air)
  timeline.pass_years(100)
  timeline.set_ocean(Ocean {})

  // One stray at most arrives in a year.
  var has_spawned = false
  for _ in 0..500 {
    timeline.pass_years(1)
    crown = shapes.center_of(timeline.present.reef.crown_of(0))
    newest = timeline.present.larvae.adrift.filter(larva => larva.age == 1)
    if newest.size > 1 and newest.any(larva => (larva.at - crown).length() < 5) {
      has_spawned = true
    }
  }

  expect has_spawned
}

test "planting lets go no larvae, even with wild larvae on" {
  var timeline = Timeline(each(1..=10), Ocean {})
  for x in 300..310 { timeline.plant(:branching, x, air) }
  expect colonies(timeline).size == 10 and timeline.present.larvae.adrift.is_empty()
}

test "a colony that's planted after a drag is remembered under the sea that it was planted in" {
  var timeline = bare_flank()
  timeline.move_sea(10.0)
  timeline.plant(:branching, 220, air)
  timeline.pass_years(50)
  origin = colonies(timeline)[0].origin
  timeline.look_at(101)
  expect origin.y > 140 and timeline.shown().sea.meters == 10.0 and lime(timeline) == 2
}

fn refusal_of(edit timeline: Timeline, kind: Kind, x: Int, y: Int) -> Refusal? {
  timeline.plant(kind, x, y) catch refusal { return refusal }
  none
}

test "each refusal has its reason, and changes nothing" {
  var timeline = bare_flank()
  for (kind, x, y, reason) in [
    (Kind.branching, -1, air, Refusal.outside),
    (Kind.branching, 640, 100, Refusal.outside),
    (Kind.branching, 300, -1, Refusal.outside),
    (Kind.branching, 300, 127, Refusal.in_solid),
    (Kind.branching, 100, air, Refusal.dry),
    (Kind.plate, 616, air, Refusal.too_near_edge),
    (Kind.branching, 400, air, Refusal.light(34)),
    (Kind.plate, 300, air, Refusal.light(83)),
    (Kind.domed, 300, air, Refusal.surf(63)),
    (Kind.branching, 358, air, Refusal.surf(33)),
  ] {
    expect (x, refusal_of(edit timeline, kind, x, y)) == (x, some(reason))
  }

  expect is_same(timeline.present, bare_flank().present)
}

test "planting needs lime for one cell, counting what its own year brings" {
  var timeline = Timeline(1, Ocean { lime_per_year: 2 })
  expect refusal_of(edit timeline, :domed, 360, air) == :no_lime
  expect refusal_of(edit timeline, :branching, 300, air) is none
  expect timeline.present.reef.dissolved == 0 and lime(timeline) == 2
}

test "planting goes by the sea of its own year, which may have left the place dry" {
  var timeline = bare_flank()
  timeline.move_sea(-2.75)
  timeline.set_ocean(Ocean { trend: :falling })
  expect timeline.present.reef.is_water(Spot { x: 300, y: 128 })
  expect refusal_of(edit timeline, :branching, 300, air) == :dry
}

test "nothing is planted in the past" {
  var timeline = bare_flank()
  timeline.look_at(50)
  timeline.plant(:branching, 300, air)
  expect is_same(timeline.present, bare_flank().present)
}

test "refusals along the way leave seed 1's ice age as it always was" {
  set_time_limit(3m)
  var timeline = Timeline(1, ice_ages)
  for _ in 0..102 {
    for (x, y) in [(700, air), (300, 50), (5, air), (630, air)] {
      expect refusal_of(edit timeline, :domed, x, y) is not none
    }

    timeline.pass_years(100)
  }

  reef = timeline.present.reef
  expect (reef.year, reef.supplied, reef.dissolved) == (10_200, 62_336, 2998)
}

// Lets a seedling fall a cell at a time.
fn dropped(ground: Ground, from: Spot) -> Spot? {
  if not ground.is_open(from) { return none }
  var spot = from
  while ground.is_open(try section.spot_at(spot.x, spot.y - 1)) { spot.y -= 1 }
  spot
}

test "on a wild reef, each press plants one colony straight below it, or changes nothing" {
  set_time_limit(10m)
  seed = each(0..4)
  var timeline = Timeline(seed, Ocean { trend: Trend.all[seed] }), rng = random.new(seed)
  var under_a_ledge = 0
  timeline.pass_years(1000)
  for _ in 0..200 {
    timeline.pass_years(rng.below(3))
    was = timeline.present.reef
    x = was.ground.fronts[was.sea_level - rng.between(1, 60)] - rng.between(1, 30)
    pointer = Spot { x, y: was.ground.tops[x] + rng.between(-12, 6) }
    kind = Kind.all[rng.below(3)]
    if refusal_of(edit timeline, kind, x, pointer.y) is not none {
      expect timeline.present.reef == was
      continue
    }

    colony = colonies(timeline)[was.colonies.size]
    expect colony.kind == kind and colony.origin == dropped(was.ground, pointer)
    expect kind.tolerates(
      exposure.conditions_at(was.ground, timeline.present.reef.sea_level, colony.origin)
    )
    expect timeline.present.as_of(was.year).reef == was
    if colony.origin.y < was.ground.tops[x] { under_a_ledge += 1 }
  }

  expect timeline.present.corals.planted.size > 10 and under_a_ledge > 0
}
