// How much light and surf reach a spot. The sun is overhead, and the waves come from the right, so
// whatever is built shades what's below it and shelters what's on its left.
import ./ground { Ground, lies_within_outline }
import ./kinds { Conditions, Percent }
import ./section { Column, Level, Row, Spot }

part proofs/exposure

// These are all in cells. No light gets below `dark_depth`, and no surf below `calm_depth`.
pub const dark_depth = 128
pub const calm_depth = 56

// A wave is carried by this many rows of water, and each loses its part of the wave over
// `breaking_distance` once it has met something solid.
const wave_rows = 28
const breaking_distance = 44

// Light comes down through this many columns on each side of a spot.
const sky_reach = 4

pub fn conditions_at(ground: Ground, sea_level: Level, spot: Spot) -> Conditions {
  depth = max(sea_level - 1 - spot.y, 0)
  Conditions {
    light: sunlight(depth) * max(open_sky(ground, spot), side_light(ground, spot)) / 100,
    surf: swell(depth) * open_sea(ground, sea_level, spot.x) / 100,
  }
}

// The light at this depth where nothing casts a shadow.
pub fn sunlight(depth: Size) -> Percent {
  left = max(dark_depth - depth, 0)
  100 * left * left / (dark_depth * dark_depth)
}

// The surf at this depth where nothing gives shelter.
fn swell(depth: Size) -> Percent { 100 * max(calm_depth - depth, 0) / calm_depth }

// The share of the sky that a spot sees. Light slants in too, so a column has to be taller to cast
// a shadow from farther away. It can't slant in through a roof, however thin that is.
fn open_sky(ground: Ground, spot: Spot) -> Percent {
  claim result == 100 * range_list(-4, 5).sum(offset => sky_through(ground, spot, offset)) / 9

  slant = if ground.tops[spot.x] > spot.y + 1 { 0 } else { 3 }
  var open = 0
  for offset in -sky_reach..=sky_reach {
    top = ground.tops.get(spot.x + offset) else 0
    if top <= spot.y + 1 + slant * offset.abs() { open += 1 }
  }

  100 * open / (2 * sky_reach + 1)
}

// Open water scatters light sideways, so the face of a cliff is lit even under an overhang.
fn side_light(ground: Ground, spot: Spot) -> Percent {
  claim result == 16 * rows_open_to_sea(ground, spot)

  var open = 0
  for offset in 0..=sky_reach {
    front = ground.fronts.get(spot.y + offset) else 0
    if front > spot.x + 4 + 4 * offset { break }
    open += 1
  }

  80 * open / (sky_reach + 1)
}

// The share of a wave that gets as far as this column.
pub fn open_sea(ground: Ground, sea_level: Level, x: Column) -> Percent {
  claim result
    == 100 * range_list(0, 28).sum(depth => wave_in(ground, sea_level - 1 - depth, x)) / (28 * 44)

  var carried = 0
  for depth in 0..wave_rows {
    invariant carried == range_list(0, depth).sum(done => wave_in(ground, sea_level - 1 - done, x))

    front = ground.fronts.get(sea_level - 1 - depth) else section.width
    carried += breaking_distance - (front - x).clamp(0, breaking_distance)
  }

  100 * carried / (wave_rows * breaking_distance)
}

// ## What's proved of shade and shelter

// This is 1 if light gets to a spot through the column that's `offset` from it, and otherwise 0.
spec fn sky_through(ground: Ground, spot: Spot, offset: Int) -> Int {
  is_roofed = ground.tops[spot.x] > spot.y + 1
  headroom = if is_roofed { 0 } else { 3 * offset.abs() }
  x = spot.x + offset
  if 0 <= x < section.width and ground.tops[x] > spot.y + 1 + headroom { 0 } else { 1 }
}

// How many of the five rows from a spot upward let light in, up to the first that doesn't.
spec fn rows_open_to_sea(ground: Ground, spot: Spot) -> Int {
  range_list(0, 5).find_where(up => blocks_side(ground, spot, up)) else 5
}

spec fn blocks_side(ground: Ground, spot: Spot, up: Int) -> Bool {
  0 <= spot.y + up < section.height and ground.fronts[spot.y + up] > spot.x + 4 * (up + 1)
}

// What's left of one row's part of a wave at a column, in 44ths. A row under the floor is solid.
spec fn wave_in(ground: Ground, y: Int, x: Int) -> Int {
  front = if 0 <= y < section.height { ground.fronts[y] } else { section.width }
  (44 - (front - x)).clamp(0, 44)
}

// Building never adds light or surf anywhere.
pub proof fn building_only_shades_and_shelters(
  before: Ground,
  after: Ground,
  sea_level: Level,
  spot: Spot,
) {
  require every other: Spot { before.is_open(other) or not after.is_open(other) }

  claim conditions_at(after, sea_level, spot).light <= conditions_at(before, sea_level, spot).light
  claim conditions_at(after, sea_level, spot).surf <= conditions_at(before, sea_level, spot).surf

  more_above_is_darker(before, after, sea_level, spot)
  more_to_seaward_is_calmer(before, after, sea_level, spot)
}

// Nothing below a spot shades it.
pub proof fn shade_comes_from_above(a: Ground, b: Ground, sea_level: Level, spot: Spot) {
  require every other: Spot { other.y < spot.y or a.is_open(other) == b.is_open(other) }

  claim conditions_at(a, sea_level, spot).light == conditions_at(b, sea_level, spot).light

  more_above_is_darker(a, b, sea_level, spot)
  more_above_is_darker(b, a, sea_level, spot)
}

// A spot is sheltered only by what's in its own column or to seaward, in the top 7 m of water.
pub proof fn shelter_comes_from_seaward(a: Ground, b: Ground, sea_level: Level, spot: Spot) {
  require every other: Spot {
    if other.x >= spot.x and sea_level - 28 <= other.y < sea_level {
      a.is_open(other) == b.is_open(other)
    }
  }

  claim conditions_at(a, sea_level, spot).surf == conditions_at(b, sea_level, spot).surf

  more_to_seaward_is_calmer(a, b, sea_level, spot)
  more_to_seaward_is_calmer(b, a, sea_level, spot)
}

// A spot gets all the light that there is at its depth if nothing within 1 m to either side is
// above it, and all the surf if the top 7 m of water are clear from there out to sea.
pub proof fn open_water_is_exposed(ground: Ground, sea_level: Level, spot: Spot) {
  require 28 <= sea_level and spot.y < sea_level

  spec depth = sea_level - 1 - spot.y
  claim if every x: Column { (x - spot.x).abs() > 4 or ground.tops[x] <= spot.y + 1 } {
    conditions_at(ground, sea_level, spot).light == sunlight(depth)
  }

  claim if every y in sea_level - 28..sea_level { ground.fronts[y] <= spot.x } {
    conditions_at(ground, sea_level, spot).surf == swell(depth)
  }
}

// No surf gets 11 m past a barrier that fills the top 7 m of water.
pub proof fn a_barrier_stops_the_surf(ground: Ground, sea_level: Level, spot: Spot) {
  require 28 <= sea_level
  require every y in sea_level - 28..sea_level { ground.fronts[y] >= spot.x + 44 }

  claim conditions_at(ground, sea_level, spot).surf == 0
}

// Three quarters of a wave can only be stopped by something that comes within 1.5 m of the surface.
pub proof fn calm_needs_a_barrier(ground: Ground, sea_level: Level, x: Column) {
  require 7 <= sea_level and open_sea(ground, sea_level, x) < 25

  claim any y in sea_level - 7..sea_level { ground.fronts[y] > x }

  if every y in sea_level - 7..sea_level { ground.fronts[y] <= x } {
    sum_bounds(range_list(0, 7), depth => wave_in(ground, sea_level - 1 - depth, x), 44, 44)
    sum_bounds(range_list(7, 28), depth => wave_in(ground, sea_level - 1 - depth, x), 0, 44)
  }
}

// No light gets under a roof that reaches 1 m to each side, if a wall in the spot's own row reaches
// 1 m or more to seaward. A wall that ends nearer than that lets light through.
pub proof fn a_roof_stops_the_light(ground: Ground, sea_level: Level, spot: Spot) {
  require 4 <= spot.x < section.width - 4 and ground.fronts[spot.y] > spot.x + 4
  require every x in spot.x - 4..=spot.x + 4 { ground.tops[x] > spot.y + 1 }

  claim conditions_at(ground, sea_level, spot).light == 0
}

// Raising the sea never brings a spot more light.
pub proof fn deeper_is_darker(ground: Ground, low: Level, high: Level, spot: Spot) {
  require low <= high

  claim conditions_at(ground, high, spot).light <= conditions_at(ground, low, spot).light
}
