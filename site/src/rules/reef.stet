// The reef and its rules. Other modules can change a Reef only through these methods, so they may
// ask for anything, and the rules still hold.
import ./exposure
import ./ground { Cell, Ground }
import ./kinds { Conditions, Kind }
import ./section { Level, Spot }

pub type Fate = stranded | darkened | battered | becalmed | crowded | aged | smothered

// All that has grown from one larva since the year it `settled`. It has no fate, and no year in
// which it `died`, for as long as it lives.
pub data Colony { kind: Kind, origin: Spot, settled: Int, fate: Fate? = none, died: Int? = none }

// A colony that had settled by the end of this year, as it was then.
pub fn Colony.as_of(self, year: Int) -> Colony {
  if @died is some(died) and died > year { Colony { ..self, fate: none, died: none } } else { self }
}

// The lime as a year ended, and how many cells had been filled and colonies had settled by then.
data Closing { supplied: Int, dissolved: Int, filled: Size, settled: Size }

// `history` lists the cells that have been filled, in order, and `bodies` those that each colony
// has built, by its id. `closings` has an item for each year before this one, from year 0.
pub type Reef {
  pub readonly ground: Ground,
  pub readonly sea_level: Level,
  pub readonly colonies: List<Colony> = [],
  pub readonly history: List<Spot> = [],
  bodies: List<List<Spot>> = [],
  pub readonly supplied: Int = 0,
  pub readonly dissolved: Int = 0,
  pub readonly year: Int = 0,
  closings: List<Closing> = [],
}
  // Lime supplied equals lime dissolved plus lime in skeletons, and none is ever spent on credit.
  claim @supplied == @dissolved + @ground.lime()
  claim @dissolved >= 0
  claim every method except [supply] { @supplied == old @supplied }
  // Nothing solid ever changes, whether or not it's buried.
  claim every method {
    every spot: Spot {
      (old @ground).is_open(spot) or @ground.at(spot) == (old @ground).at(spot)
    }
  }
  // Settling and growing are the only ways to make skeleton.
  claim every method except [settle, grow] {
    every spot: Spot {
      @ground.at(spot) is not :skeleton(_, _, _) or @ground.at(spot) == (old @ground).at(spot)
    }
  }
  // Nothing is ever built or laid in the air.
  claim every method {
    every spot: Spot {
      spot.y < @sea_level or @ground.at(spot) == (old @ground).at(spot)
    }
  }
  // The history lists each cell of silt or skeleton once, and nothing else. It's only added to.
  claim every spot: Spot {
    @history.has(spot) == (@ground.at(spot) is not :open | :rock)
  }
  claim every later in 0..@history.size {
    every earlier in 0..later { @history[earlier] != @history[later] }
  }
  claim every method {
    @history.size >= old @history.size and @history[..old @history.size] == old @history
  }
  claim every method except [move_sea, pass_year, supply] { @is_built_on(old self) }
  claim every method except [move_sea] { @sea_level == old @sea_level }
  claim every method except [pass_year] { @year == old @year }
  // A colony's record agrees with its first cell, and so does every other cell that it has built.
  claim every id, colony in @colonies {
    @ground.at(colony.origin) == :skeleton(id, colony.kind, colony.settled)
  }
  claim every spot: Spot {
    if @ground.at(spot) is :skeleton(id, kind, year) {
      id < @colonies.size and kind == @colonies[id].kind and @colonies[id].settled <= year <= @year
    }
  }
  // A colony's body has all of its cells, and no others.
  claim @bodies.size == @colonies.size
  claim every id, body in @bodies {
    every spot: Spot { body.has(spot) == @ground.is_built_by(spot, id) }
  }
  // Only settling adds a record, and all that ever changes in one is how and when it died.
  claim every method except [settle, end_colony, end_buried_colonies] { @colonies == old @colonies }
  claim every method {
    every id, was in old @colonies {
      @colonies.get(id) is some(now) and now == Colony { ..was, fate: now.fate, died: now.died }
    }
  }
  // Each death bears the date of the year in which it happens.
  claim every colony in @colonies {
    if colony.died is some(year) {
      colony.fate is not none and colony.settled <= year <= @year
    } else {
      colony.fate is none
    }
  }
  claim every method {
    every id, colony in @colonies {
      colony.died is none or colony.died == @year or (old @colonies).get(id) == colony
    }
  }
  // The dead stay dead.
  claim every method {
    every id, colony in old @colonies { colony.fate is none or @colonies.get(id) == colony }
  }
  // The lime adds up in every past year too.
  claim @closings.size == @year
  claim every year, closing in @closings {
    closing.supplied == closing.dissolved + @ground.lime_by(year) and closing.dissolved >= 0
  }
  // What had been filled and had settled by then comes first in its list.
  claim every year, closing in @closings {
    closing.filled <= @history.size and every k, spot in @history {
      (k < closing.filled) == (@ground.at(spot).as_of(year) is not :open)
    }
  }
  claim every year, closing in @closings {
    closing.settled <= @colonies.size
      and every id, colony in @colonies { (id < closing.settled) == (colony.settled <= year) }
  }
  claim every later, closing in @closings {
    every earlier in 0..later {
      @closings[earlier].filled <= closing.filled and @closings[earlier].settled <= closing.settled
    }
  }
  // Nothing bears a date that's still to come.
  claim every cell in @ground.cells { cell.as_of(@year) == cell }
  // Nothing changes how a past year is remembered.
  claim every method {
    every earlier: Reef {
      if (old self).remembers(earlier) { @remembers(earlier) }
    }
  }

// Whether `earlier` has the cells, the colonies and the lime that this reef's records give for its
// year. Each reef is remembered as its year ends, and `as_of` gives one that's remembered too.
pub spec fn Reef.remembers(self, earlier: Reef) -> Bool {
  year = earlier.year
  0 <= year < @closings.size
    and earlier.supplied == @closings[year].supplied
    and earlier.dissolved == @closings[year].dissolved
    and earlier.colonies.size == @closings[year].settled
    and (every id, colony in earlier.colonies { colony == @colonies[id].as_of(year) })
    and every spot: Spot { earlier.ground.at(spot) == @ground.at(spot).as_of(year) }
}

// So looking back shows every cell, every life and death, and the ledger, exactly as they were.
pub proof fn a_year_is_remembered_one_way(present: Reef, was: Reef, shown: Reef) {
  require present.remembers(was) and present.remembers(shown) and was.year == shown.year

  claim every spot: Spot { shown.ground.at(spot) == was.ground.at(spot) }
  claim shown.colonies == was.colonies
  claim shown.supplied == was.supplied and shown.dissolved == was.dissolved
}

pub proof fn past_deaths_stand(present: Reef, was: Reef) {
  require present.remembers(was)

  claim every id, colony in present.colonies {
    if colony.died is some(year) and year <= was.year { was.colonies.get(id) == colony }
  }
}

// Whether this is `earlier` with nothing done to it but building, under the same sea and in the
// same year. The simulation's parts claim this, and the world's claims follow from it.
pub spec fn Reef.is_built_on(self, earlier: Reef) -> Bool {
  (@sea_level, @year, @supplied) == (earlier.sea_level, earlier.year, earlier.supplied)
    and @ground.adds_to(earlier.ground, @sea_level, @year)
    and every past: Reef {
      if earlier.remembers(past) { @remembers(past) }
    }
}

// Whether each colony that was left dry is one of `earlier`'s, and had been left dry by then.
pub spec fn Reef.strands_none_since(self, earlier: Reef) -> Bool {
  every id, colony in @colonies {
    colony.fate != :stranded or earlier.colonies.get(id) == colony
  }
}

pub fn Reef.new(bedrock: fn(section.Column) -> Level, sea_level: Level) -> Reef {
  claim result.sea_level == sea_level

  Reef { ground: Ground.new(bedrock), sea_level }
}

pub fn Reef.conditions_at(self, spot: Spot) -> Conditions {
  exposure.conditions_at(@ground, @sea_level, spot)
}

pub fn Reef.is_water(self, spot: Spot) -> Bool {
  // A cell is water just if it's empty, and its top is no higher than the sea.
  claim result == (@ground.at(spot) is :open and spot.y + 1 <= @sea_level)

  spot.y < @sea_level and @ground.is_open(spot)
}

// Whether any cell of this colony touches water, which may be walled in.
pub spec fn Reef.touches_water(self, id: Int) -> Bool {
  any cell: Spot {
    @ground.is_built_by(cell, id) and any other: Spot { cell.touches(other) and @is_water(other) }
  }
}

pub spec fn Reef.touches_air(self, id: Int) -> Bool {
  any cell: Spot {
    @ground.is_built_by(cell, id) and any other: Spot {
      cell.touches(other) and @ground.is_open(other) and other.y >= @sea_level
    }
  }
}

// Living or dead.
pub fn Reef.has_skeleton(self) -> Bool {
  claim result == any spot: Spot { @ground.at(spot) is :skeleton(_, _, _) }

  not @colonies.is_empty()
}

// This gives the same answer as counting every cell, without the work.
pub fn Reef.lime_in_skeletons(self) -> Int {
  claim result == @ground.lime()

  @supplied - @dissolved
}

// The reef as an earlier year ended, when the sea stood at `sea_level`.
pub fn Reef.as_of(self, year: Size, sea_level: Level) -> Reef {
  require year < @year

  claim @remembers(result) and result.year == year and result.sea_level == sea_level

  closing = @closings[year]
  ground = @ground.as_of(year)
  colonies = @colonies[..closing.settled].map(colony => colony.as_of(year))
  history = @history[..closing.filled]
  bodies = @bodies[..closing.settled].map(body => body.filter(spot => not ground.is_open(spot)))
  prove every id, body in bodies {
    every spot: Spot { body.has(spot) == ground.is_built_by(spot, id) }
  }

  Reef {
    sea_level,
    colonies,
    history,
    bodies,
    ground,
    supplied: closing.supplied,
    dissolved: closing.dissolved,
    year,
    closings: @closings[..year],
  }
}

pub fn Reef.pass_year(edit self) {
  claim identical(self, Reef { ..old self, year: @year, closings: @closings })
  claim @year == old @year + 1 and @remembers(old self)

  @closings.push(Closing {
    supplied: @supplied,
    dissolved: @dissolved,
    filled: @history.size,
    settled: @colonies.size,
  })

  @year += 1
}

pub fn Reef.move_sea(edit self, level: Level) {
  claim identical(self, Reef { ..old self, sea_level: level })

  @sea_level = level
}

pub fn Reef.supply(edit self, lime: Size) {
  claim @supplied == old @supplied + lime

  @supplied += lime
  @dissolved += lime
}

// Starts a colony in the water at `spot`, holding on to `footing`. Returns its id if it settled.
pub fn Reef.settle(edit self, kind: Kind, footing: Spot, spot: Spot) -> Size? {
  spec here = exposure.conditions_at(old @ground, old @sea_level, spot)
  spec is_tolerable =
    kind.light.0 <= here.light <= kind.light.1 and kind.surf.0 <= here.surf <= kind.surf.1
  spec has_place =
    old @is_water(spot) and footing.touches(spot) and not old @ground.is_open(footing)

  claim (result is not none) == (is_tolerable and has_place and old @dissolved >= kind.lime)
  claim if result is some(id) {
    @ground.at(spot) == :skeleton(id, kind, @year)
      and id == old @colonies.size
      and @colonies == old @colonies + [Colony { kind, origin: spot, settled: @year, fate: none }]
  } else {
    identical(self, old self)
  }

  claim every other: Spot {
    other == spot or @ground.at(other) == (old @ground).at(other)
  }

  // No coral ever starts life in the air or in the dark.
  claim result is none or 0 < @sea_level - spot.y <= 20 * section.cells_per_meter

  if not @can_build(kind, footing, spot) or not kind.tolerates(@conditions_at(spot)) { return none }
  id = @colonies.size
  @colonies.push(Colony { kind, origin: spot, settled: @year })
  @ground.fill(spot, :skeleton(id, kind, @year))
  @dissolved -= kind.lime
  @history.push(spot)
  @bodies.push([spot])
  id
}

// Has the coral at `from` build into the cell at `to`. Returns whether it did.
pub fn Reef.grow(edit self, from: Spot, to: Spot) -> Bool {
  spec is_wet_surface =
    max(from.y, to.y) < old @sea_level and from.touches(to) and old @ground.is_open(to)

  claim match old @ground.at(from) {
    :skeleton(id, kind, _) => {
      is_alive = id < @colonies.size and @colonies[id].fate is none
      result == (is_alive and is_wet_surface and old @dissolved >= kind.lime)
        and (not result or @ground.at(to) == :skeleton(id, kind, @year))
    }
    else => not result
  }

  claim result or identical(self, old self)
  claim every other: Spot { other == to or @ground.at(other) == (old @ground).at(other) }

  :skeleton(id, kind, _) = @ground.at(from) else return false
  if not @is_alive(id) or from.y >= @sea_level or not @can_build(kind, from, to) { return false }
  @ground.fill(to, :skeleton(id, kind, @year))
  @dissolved -= kind.lime
  @history.push(to)
  @bodies[id].push(to)
  true
}

fn Reef.can_build(self, kind: Kind, footing: Spot, spot: Spot) -> Bool {
  @is_water(spot)
    and footing.touches(spot)
    and not @ground.is_open(footing)
    and @dissolved >= kind.lime
}

pub fn Reef.is_alive(self, id: Size) -> Bool {
  claim result == (id < @colonies.size and @colonies[id].fate is none)

  @colonies.get(id) is some(colony) and colony.fate is none
}

// The first of a colony's highest cells.
pub fn Reef.crown_of(self, id: Size) -> Spot {
  @bodies[id].max_by(cell => cell.y) else panic("a colony has its first cell")
}

// Its skeleton stays where it is.
pub fn Reef.end_colony(edit self, id: Size, fate: Fate) {
  claim if old @is_alive(id) { @colonies[id].fate == fate }
  claim @colonies.size == old @colonies.size
  claim every other, was in old @colonies { other == id or @colonies[other] == was }

  if @is_alive(id) {
    @colonies[id] = Colony { ..@colonies[id], fate, died: @year }
  }
}

// Only a reef's surface lives, so this ends each colony that has no water left around it. One can
// be walled in and still touch air, so it was left dry only if the sea has fallen since last year.
pub fn Reef.end_buried_colonies(edit self, has_sea_fallen: Bool) {
  claim identical(self, Reef { ..old self, colonies: @colonies })
  claim @colonies.size == old @colonies.size
  claim every id, colony in @colonies {
    colony.fate == (old self).fate_by_burial(id, has_sea_fallen)
  }

  for id in 0..@colonies.size {
    invariant every other, colony in @colonies {
      colony.fate
        == if other < id {
          (old self).fate_by_burial(other, has_sea_fallen)
        } else {
          (old @colonies)[other].fate
        }
    }

    if not @is_alive(id) or @has_gap_below(id, @sea_level) { continue }
    is_left_dry = has_sea_fallen and @has_gap_below(id, section.height)
    @end_colony(id, if is_left_dry { :stranded } else { :smothered })
  }
}

// One that's already dead keeps its cause.
spec fn Reef.fate_by_burial(self, id: Int, has_sea_fallen: Bool) -> Fate? {
  fate = @colonies[id].fate
  if fate is not none or @touches_water(id) { return fate }
  if has_sea_fallen and @touches_air(id) { :stranded } else { :smothered }
}

// Whether a colony touches an open cell under this level. Its newest cells are the likeliest to.
fn Reef.has_gap_below(self, id: Size, level: Level) -> Bool {
  @bodies[id].find_last_where(cell => @ground.has_gap_beside(cell, level)) is not none
}

// Silt is washed off the island, and has no lime in it.
pub fn Reef.lay_silt(edit self, spot: Spot) -> Bool {
  claim result == old @is_water(spot)
  claim if result { @ground.at(spot) == :silt(@year) } else { identical(self, old self) }
  claim every other: Spot {
    other == spot or @ground.at(other) == (old @ground).at(other)
  }

  if not @is_water(spot) { return false }
  @ground.fill(spot, :silt(@year))
  @history.push(spot)
  true
}
