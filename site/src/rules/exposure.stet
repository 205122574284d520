// How much light and surf reach a spot. The sun is overhead, and the waves come from the right, so
// whatever is built shades what's below it and shelters what's on its left.
import ./ground { Ground }
import ./kinds { Conditions, Percent }
import ./section { Column, Level, Spot }

// These are all in cells. No light gets below `dark_depth`, and no surf below `calm_depth`.
pub const dark_depth = 128
pub const calm_depth = 56

// A wave is carried by this many rows of water, and each loses its part of the wave over
// `breaking_distance` once it has met something solid.
const wave_rows = 28
const breaking_distance = 44

// Light comes down through this many columns on each side of a spot.
const sky_reach = 4

pub fn conditions_at(ground: Ground, sea_level: Level, spot: Spot) -> Conditions {
  depth = max(sea_level - 1 - spot.y, 0)
  Conditions {
    light: sunlight(depth) * max(open_sky(ground, spot), side_light(ground, spot)) / 100,
    surf: swell(depth) * open_sea(ground, sea_level, spot.x) / 100,
  }
}

// The light at this depth where nothing casts a shadow.
pub fn sunlight(depth: Size) -> Percent {
  left = max(dark_depth - depth, 0)
  100 * left * left / (dark_depth * dark_depth)
}

// The surf at this depth where nothing gives shelter.
fn swell(depth: Size) -> Percent { 100 * max(calm_depth - depth, 0) / calm_depth }

// The share of the sky that a spot sees. Light slants in too, so a column has to be taller to cast
// a shadow from farther away. It can't slant in through a roof, however thin that is.
fn open_sky(ground: Ground, spot: Spot) -> Percent {
  slant = if ground.tops[spot.x] > spot.y + 1 { 0 } else { 3 }
  var open = 0
  for offset in -sky_reach..=sky_reach {
    top = ground.tops.get(spot.x + offset) else 0
    if top <= spot.y + 1 + slant * offset.abs() { open += 1 }
  }

  100 * open / (2 * sky_reach + 1)
}

// Open water scatters light sideways, so the face of a cliff is lit even under an overhang.
fn side_light(ground: Ground, spot: Spot) -> Percent {
  var open = 0
  for offset in 0..=sky_reach {
    front = ground.fronts.get(spot.y + offset) else 0
    if front > spot.x + 4 + 4 * offset { break }
    open += 1
  }

  80 * open / (sky_reach + 1)
}

// The share of a wave that gets as far as this column.
pub fn open_sea(ground: Ground, sea_level: Level, x: Column) -> Percent {
  var carried = 0
  for depth in 0..wave_rows {
    front = ground.fronts.get(sea_level - 1 - depth) else section.width
    carried += breaking_distance - (front - x).clamp(0, breaking_distance)
  }

  100 * carried / (wave_rows * breaking_distance)
}
