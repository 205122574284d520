// The whole simulation, which moves a year at a time.
import random { Rng }
import shading { Vec2, vec2 }
import ../rules/ground
import ../rules/kinds { Kind }
import ../rules/reef { Reef }
import ../rules/section { Level }
import ./corals { Corals }
import ./island
import ./larvae { Larvae }
import ./planting { Prospect, Seedling }
import ./room
import ./sea { Sea, Trend }
import ./shapes
import ./silt { Seabed }
import ./stands { Stands }

// A colony is grown enough to spawn once it has spread by this many cells, which is a meter.
const spawning_size = 4

// Its chance of letting go a larva in any year, which comes to about one in 60 years.
const spawning_chance = 0.016

// Strays arrive less than this many cells down. Larvae sink, and none settles below 20 m, or 80
// cells, so there's no use in starting one much deeper.
const stray_depth = 85

// What comes in from outside the section. Without `spawning`, the only larvae are those that
// someone scatters.
pub data Ocean { trend: Trend = :steady, lime_per_year: Size = 30, spawning: Bool = true }

// `seas` has the sea that each year was built under, from year 0 to this one.
pub type World {
  pub readonly reef: Reef,
  pub readonly sea: Sea,
  pub readonly seas: List<Sea>,
  pub readonly stands: Stands,
  pub readonly bed: Seabed,
  pub readonly corals: Corals,
  pub readonly larvae: Larvae,
  rng: Rng,
  full_at: Level? = none,
}
  // The reef's rules go by the sea that the page shows.
  claim @reef.sea_level == @sea.level()
  // Nothing solid ever changes. What's new is under that sea, and bears this year's date.
  claim every method {
    @reef.ground.adds_to(old @reef.ground, @sea.level(), @reef.year)
  }
  // The sea is measured once a year, and nothing is built between years.
  claim @stands.heights.size == @reef.year and @seas.size == @reef.year + 1
  claim every method except [pass_year] { identical(@seas, old @seas) }
  // Nor does anything die between years, or any lime come or go.
  claim every method except [pass_year] {
    @reef.colonies == old @reef.colonies
      and (@reef.supplied, @reef.dissolved) == (old @reef.supplied, old @reef.dissolved)
  }
  claim every method except [pass_year] {
    identical(@stands, old @stands) and identical(@reef.ground, old @reef.ground)
  }
  // No colony is called left dry unless the sea fell in the year that it died. See `pass_year`.
  claim every colony in @reef.colonies {
    if colony.fate == :stranded {
      colony.died is some(year) and year > 0 and @seas[year].level() < @seas[year - 1].level()
    }
  }
  // Each segment that's drawn lies on skeleton of its own colony, and never changes.
  claim @corals.lie_on(@reef.ground)
  claim every method { @corals.keeps_segments_of(old @corals) }
  // A full reef stays full for as long as the sea stays in the same row.
  claim every method {
    if old @is_full() and @sea.level() == old @sea.level() { @is_full() }
  }
  // After any year or move of the sea, it's full just if it has run out of room, or was already
  // full at this level. Nothing is remembered of any other level.
  claim every pub method except [scatter] {
    has_run_out = room.has_run_out(@reef, @bed, @corals.living.size > 0)
    if has_run_out or old @full_at == @sea.level() { @is_full() } else { @full_at is none }
  }
  claim every method except [move_sea, pass_year, judge_room] { @full_at == old @full_at }
  claim if @full_at is some(level) { room.is_within_18_m(@reef.ground, level) }

// Whether `earlier` has the reef and the sea that this world's records give for its year, and knows
// of no later sea.
pub spec fn World.remembers(self, earlier: World) -> Bool {
  year = earlier.reef.year
  @reef.remembers(earlier.reef)
    and identical(earlier.sea, @seas[year])
    and identical(earlier.seas[..], @seas[..year + 1])
    and earlier.stands.heights == @stands.heights[..year]
}

pub fn World.new(seed: Int) -> World {
  claim result.seas[0].meters == 0.0 and result.had_no_dry_crown()

  sea = Sea()
  reef = Reef.new(island.bedrock, sea.level())
  World {
    bed: Seabed(reef),
    reef,
    seas: [sea],
    sea,
    stands: Stands(),
    corals: Corals(),
    larvae: Larvae(),
    rng: random.new(seed),
  }
}

// The world as an earlier year ended, to be shown and not run. It has no larvae, and isn't full.
pub fn World.as_of(self, year: Size) -> World {
  require year < @reef.year

  claim @remembers(result) and result.reef.year == year
  claim result.larvae.adrift.is_empty() and not result.is_full()

  sea = @seas[year]
  reef = @reef.as_of(year, sea.level())
  World {
    corals: @corals.as_of(reef),
    reef,
    sea,
    seas: @seas[..year + 1],
    stands: @stands.as_of(year),
    bed: @bed.as_of(year),
    larvae: Larvae(),
    rng: @rng,
  }
}

pub fn World.move_sea(edit self, meters: F64) {
  claim if sea.lowest <= meters <= sea.highest { @sea.meters == meters }

  @sea.move_to(meters)
  @reef.move_sea(@sea.level())
  @judge_room()
}

// Lets go a puff of larvae, of all kinds if `kind` is none.
pub fn World.scatter(edit self, at: Vec2, kind: Kind?, count: Int) {
  for _ in 0..count {
    (across, upward) = @rng.normal32_pair()
    @larvae.release(kind else any_kind(edit @rng), at + vec2(across, upward) * 2, 0.6, edit @rng)
  }
}

fn any_kind(edit rng: Rng) -> Kind { Kind.all[rng.below(Kind.all.size)] }

// Whether the reef has grown as far out to sea as the section allows, and has run out of room since
// the sea came to its present level.
pub fn World.is_full(self) -> Bool {
  // The edge message never shows while the reef's front is far from the edge.
  claim not result or room.is_within_18_m(@reef.ground, @sea.level())

  @full_at == @sea.level()
}

// Ledges come and go on a full reef, so it's judged afresh only when the sea's level changes.
fn World.judge_room(edit self) {
  claim identical(self, World { ..old self, full_at: @full_at })
  claim if old @is_full() or room.has_run_out(@reef, @bed, @corals.living.size > 0) {
    @is_full()
  } else {
    @full_at is none
  }

  if @is_full() { return }
  has_run_out = room.has_run_out(@reef, @bed, not @corals.living.is_empty())
  @full_at = if has_run_out { @sea.level() } else { none }
}

// The sea and the lime that the next year will begin with.
pub fn World.prospect(self, ocean: Ocean) -> Prospect {
  var next = @sea
  next.pass_year(ocean.trend)
  Prospect { sea_level: next.level(), dissolved: @reef.dissolved + @lime_due(ocean) }
}

fn World.lime_due(self, ocean: Ocean) -> Size {
  (corals.saturation - @reef.dissolved).clamp(0, ocean.lime_per_year)
}

// Whether each living crown is under the sea that the latest year was built under.
pub spec fn World.had_no_dry_crown(self) -> Bool { @corals.are_under(@seas[@reef.year].level()) }

pub spec fn World.colonies_and_larvae(self) -> Int { @reef.colonies.size + @larvae.adrift.size }

// A seedling is planted before anything else is built, and no wild larvae come in its year.
//
// This is why a colony is left dry only in a year when the sea falls, as World claims:
// 1. Last year ended with every living crown under its sea, which is `had_no_dry_crown`. A drag
//    doesn't change that record, so Timeline can keep it true from one year to the next.
// 2. So unless the sea has fallen, the crowns `are_under` this year's sea too. Larvae and seedlings
//    keep them so, since they settle only in water.
// 3. Just two steps can leave a colony dry. `Corals.pass_year` needs a crown above the sea, and
//    `end_buried` has to be told of a fall. Otherwise every step `strands_none_since` it began.
// 4. `Corals.pass_year` ends each colony whose crown is dry, which gives next year its step 1.
pub fn World.pass_year(edit self, ocean: Ocean, seedling: Seedling? = none) {
  proved require @had_no_dry_crown()
  proved require if seedling is some(chosen) {
    chosen.stands_on(@reef.ground)
      and @prospect(ocean).suits(chosen.kind, chosen.spot, @reef.ground, @bed)
  }

  claim if seedling is some(chosen) {
    @reef.ground.at(chosen.spot) == :skeleton(old @reef.colonies.size, chosen.kind, @reef.year)
      and @larvae.adrift.size <= old @larvae.adrift.size
      and @colonies_and_larvae() <= old @colonies_and_larvae() + 1
  }

  claim @stands.heights == old @stands.heights + [@sea.height()]
  claim identical(@seas, old @seas + [@sea])
  claim @reef.remembers(old @reef) and @had_no_dry_crown()
  claim 0 <= @reef.supplied - old @reef.supplied <= ocean.lime_per_year

  // No year ends with a living colony that touches no water.
  claim every id, colony in @reef.colonies { colony.fate is not none or @reef.touches_water(id) }

  // The sea moves, and lime comes in. The sea may have been dragged since last year, so whether it
  // has fallen goes by the record.
  lime = @lime_due(ocean)
  @reef.pass_year()
  @sea.pass_year(ocean.trend)
  @reef.move_sea(@sea.level())
  has_sea_fallen = @sea.level() < @seas[@reef.year - 1].level()
  @seas.push(@sea)
  @stands.pass_year(@sea.height())
  @reef.supply(lime)

  // New colonies settle.
  if seedling is some(chosen) {
    @corals.plant(edit @reef, chosen, edit @rng)
  } else if ocean.spawning {
    @spawn()
  }

  @larvae.pass_year(edit @reef, edit @corals, @bed, edit @rng)

  // Living colonies grow or die, and then silt gathers.
  @corals.pass_year(edit @reef, edit @rng)
  spec before_silt = @reef
  @bed.pass_year(edit @reef, @corals.is_stalling())
  proof corals.building_keeps_them_there(@corals, before_silt, @reef)

  // Burial comes after all the building, since silt or coral may have taken a colony's last water.
  @corals.end_buried(edit @reef, has_sea_fallen)

  // This is where the argument above ends, and the deaths of earlier years stand as they were.
  prove has_sea_fallen or @reef.strands_none_since(old @reef)
  proof reef.past_deaths_stand(@reef, old @reef)

  // Last, the reef is judged for room.
  proof ground.fronts_only_advance(old @reef.ground, @reef.ground, @reef.sea_level, @reef.year)
  @judge_room()
}

// Grown colonies release larvae of their own kind, and a few strays arrive from other reefs.
fn World.spawn(edit self) {
  for coral in @corals.living {
    if coral.shape.size < spawning_size or not @rng.chance(spawning_chance) { continue }
    @larvae.release(
      coral.shape.kind,
      shapes.center_of(coral.shape.crown) + vec2(0, 1),
      1.2,
      edit @rng,
    )
  }

  at = @place_for_stray()
  if F32(@reef.sea_level - stray_depth) < at.y < F32(@reef.sea_level) {
    @larvae.release(any_kind(edit @rng), at, 0.2, edit @rng)
  }
}

// Somewhere just above the ground, or just off its seaward face.
fn World.place_for_stray(edit self) -> Vec2 {
  if @rng.chance(0.5) {
    x = @rng.below(section.width)
    vec2(F32(x), F32(room.stray_row(@reef, x)))
  } else {
    y = @rng.below(section.height)
    vec2(F32(@reef.ground.fronts[y] + 4), F32(y))
  }
}
