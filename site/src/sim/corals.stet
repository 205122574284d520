// The colonies that are alive: how fast each one builds, and what it dies of.
import random { Rng }
import shading { Vec2 }
import ../rules/exposure
import ../rules/ground { Ground }
import ../rules/kinds { Conditions, Kind }
import ../rules/reef { Fate, Reef }
import ../rules/section { Spot }
import ./planting { Seedling }
import ./shapes { Segment, Shape }
import ./tally { Tally }

// The water takes up no more lime than this. The less it holds, the slower corals build.
pub const saturation = 3000

const lifespan_years = 700

// A grown colony puts up with this much more than a larva of its kind would.
const hardiness = 18

// `effort` is how near the colony is to its next cell of growth, from 0 to 1.
pub data Coral { shape: Shape, age: Int = 0, effort: F32 = 0 }

// `segments` has every branch and plate that has ever grown, oldest first. `sizes` says how far
// each colony spread, living or dead, by its id. `planted` has the ids of those that someone
// planted.
pub type Corals {
  pub readonly sizes: List<Tally> = [],
  pub readonly living: List<Coral> = [],
  pub readonly segments: List<Segment> = [],
  pub readonly planted: List<Size> = [],
}
  // A segment never changes, and is never removed.
  claim every method { @keeps_segments_of(old self) }

pub spec fn Corals.keeps_segments_of(self, earlier: Corals) -> Bool {
  @segments.size >= earlier.segments.size
    and identical(@segments[..earlier.segments.size], earlier.segments[..])
}

// Whether each segment and each growing tip lies on skeleton that its own colony built.
pub spec fn Corals.lie_on(self, ground: Ground) -> Bool {
  (every segment in @segments { segment.lies_on(ground) })
    and every coral in @living { coral.shape.lies_on(ground) }
}

// Whether the crown of each living colony is under a sea at this level. The claims that name this
// or `strands_none_since` are steps of the argument above `World.pass_year`.
pub spec fn Corals.are_under(self, level: Int) -> Bool {
  every coral in @living { coral.shape.crown.y < level }
}

pub proof fn building_keeps_them_there(corals: Corals, earlier: Reef, later: Reef) {
  require corals.lie_on(earlier.ground) and later.is_built_on(earlier)

  claim corals.lie_on(later.ground)
}

pub fn Corals.new() -> Corals { Corals {} }

// The corals of `earlier`, which is this reef as some past year ended.
pub fn Corals.as_of(self, earlier: Reef) -> Corals {
  claim every ground: Ground {
    is_cut_back = every spot: Spot {
      earlier.ground.at(spot) == ground.at(spot).as_of(earlier.year)
    }

    if @lie_on(ground) and is_cut_back { result.lie_on(earlier.ground) }
  }

  year = earlier.year
  sizes = @sizes[..earlier.colonies.size].map(size => size.as_of(year))
  var living = List<Coral>()
  for id, size in sizes {
    if earlier.is_alive(id) {
      living.push(Coral { shape: Shape.at_rest(earlier, id, size.count()) })
    }
  }

  Corals {
    sizes,
    living,
    segments: @segments.filter(segment => segment.year <= year),
    planted: @planted.filter(id => id < sizes.size),
  }
}

// A growing colony stings any larva that lands too close to it.
pub fn Corals.has_room_at(self, at: Vec2) -> Bool {
  @living.all(coral => {
    shape = coral.shape
    shape.is_finished()
      or (at - shape.origin).length() > F32(max(shape.size + 2, shape.full_size * 3 / 4))
  })
}

// Whether building has all but stopped. Colonies live on for centuries after they've finished
// growing, so this is true well before the reef would die out.
pub fn Corals.is_stalling(self) -> Bool {
  @living.count(coral => not coral.shape.is_finished()) <= 1
}

pub fn Corals.settle(
  edit self,
  edit reef: Reef,
  kind: Kind,
  footing: Spot,
  spot: Spot,
  edit rng: Rng,
) -> Bool {
  proved require @lie_on(reef.ground)
  claim reef.is_built_on(old reef) and @lie_on(reef.ground) and reef.strands_none_since(old reef)
  claim if old @are_under(reef.sea_level) { @are_under(reef.sea_level) }

  id = reef.settle(kind, footing, spot) else return false
  @sizes.push(Tally())
  @living.push(Coral { shape: Shape.new(id, kind, spot, lean_at(reef, spot), edit rng) })
  true
}

pub fn Corals.plant(edit self, edit reef: Reef, seedling: Seedling, edit rng: Rng) {
  proved require @lie_on(reef.ground)
  proved require seedling.stands_on(reef.ground) and seedling.spot.y < reef.sea_level
  proved require seedling.kind.tolerates(reef.conditions_at(seedling.spot))
    and reef.dissolved >= seedling.kind.lime
  claim reef.is_built_on(old reef) and @lie_on(reef.ground)
  claim reef.ground.at(seedling.spot) == :skeleton(old reef.colonies.size, seedling.kind, reef.year)
  claim reef.colonies.size == old reef.colonies.size + 1

  @planted.push(reef.colonies.size)
  has_settled = @settle(edit reef, seedling.kind, seedling.footing(), seedling.spot, edit rng)
  prove has_settled
}

// The angle that points away from the reef's slope.
fn lean_at(reef: Reef, spot: Spot) -> F32 {
  tops = reef.ground.tops
  rise = tops[min(spot.x + 10, section.width - 1)] - tops[max(spot.x - 10, 0)]
  F32(30).atan2(F32(-rise.clamp(-40, 40)))
}

pub fn Corals.pass_year(edit self, edit reef: Reef, edit rng: Rng) {
  proved require @lie_on(reef.ground)
  claim reef.is_built_on(old reef) and @lie_on(reef.ground)

  // No living crown is left above the sea, so it takes a lower sea to leave another one dry.
  claim @are_under(reef.sea_level)
  claim if old @are_under(reef.sea_level) { reef.strands_none_since(old reef) }

  for k, edit coral in @living {
    invariant reef.is_built_on(old reef) and @lie_on(reef.ground) and @keeps_segments_of(old self)
    invariant every tended in @living[..k] {
      tended.shape.crown.y < reef.sea_level or not reef.is_alive(tended.shape.id)
    }

    coral.age += 1
    conditions = reef.conditions_at(coral.shape.crown)
    if coral.fate(conditions, reef.sea_level) is some(fate) {
      reef.end_colony(coral.shape.id, fate)
      continue
    }

    if coral.shape.is_finished() { continue }
    coral.effort += pace(coral.shape.kind, conditions) * richness(reef.dissolved)
    if coral.effort >= 1 {
      coral.effort = 0
      coral.shape.extend(edit reef, edit @segments, edit rng)
      @sizes[coral.shape.id].add_one(reef.year)
    }
  }

  @living.retain(coral => reef.is_alive(coral.shape.id))
}

pub fn Corals.end_buried(edit self, edit reef: Reef, has_sea_fallen: Bool) {
  proved require @lie_on(reef.ground)
  claim @lie_on(reef.ground)
  claim every id, colony in reef.colonies { colony.fate is not none or reef.touches_water(id) }
  claim has_sea_fallen or reef.strands_none_since(old reef)
  claim if old @are_under(reef.sea_level) { @are_under(reef.sea_level) }

  reef.end_buried_colonies(has_sea_fallen)
  @living.retain(coral => reef.is_alive(coral.shape.id))
}

// Cells a year. Light feeds the algae in a coral, and surf brings it food, which is why a reef's
// edge outgrows the lagoon behind it.
fn pace(kind: Kind, conditions: Conditions) -> F32 {
  (light, surf) = (F32(conditions.light) / 100, F32(conditions.surf) / 100)
  match kind {
    :branching => light * 0.06 + surf * 0.1
    :domed => 0.006 + light * 0.006 + surf * 0.08
    :plate => 0.03 + light * 0.02 + surf * 0.16
  }
}

// Building all but stops while there's still enough lime left to finish a layer.
fn richness(dissolved: Int) -> F32 { shading.smoothstep(200, F32(saturation), F32(dissolved)) }

// What the colony dies of this year, if anything, given the conditions at its crown.
fn Coral.fate(self, conditions: Conditions, sea_level: Int) -> Fate? {
  (kind, depth) = (@shape.kind, sea_level - 1 - @shape.crown.y)
  if depth < 0 { return :stranded }
  if exposure.sunlight(depth) < kind.light.0 * 3 / 4 { return :darkened }
  if conditions.light < kind.light.0 / 4 { return :crowded }
  if conditions.surf > kind.surf.1 + hardiness { return :battered }
  if conditions.surf < kind.surf.0 - hardiness { return :becalmed }
  if @age > lifespan_years { return :aged }
  none
}
