// Whether the reef has run out of room at the section's seaward edge, with the sea where it is now.
import ../rules/ground { Ground }
import ../rules/kinds { Kind }
import ../rules/reef { Reef }
import ../rules/section { Column, Level, Spot, spot_at }
import ./silt { Seabed }

// The reef's front is its most seaward point down to this depth, in cells. That leaves out a low
// sea's bare floor, which is sunlit all the way to the edge.
const front_depth = 5 * section.cells_per_meter

// About how many cells one colony spreads over. A dying reef always has a few ledges left that
// larvae seldom find, so less than this counts as no room.
const colony_span = 24

// Strays arrive this far above the ground, where the water is deep enough.
const stray_height = 8

pub fn has_run_out(reef: Reef, bed: Seabed, is_alive: Bool) -> Bool {
  claim not result or is_within_18_m(reef.ground, reef.sea_level)
  claim never panics

  is_at_edge(reef, bed) and places_left(reef, bed, is_alive) < colony_span
}

// Whether the reef's front, in the top 5 m of water, is no more than 18 m from the edge.
pub spec fn is_within_18_m(ground: Ground, sea_level: Level) -> Bool {
  any y in max(sea_level - 20, 0)..sea_level {
    section.width - ground.fronts[y] <= 18 * section.cells_per_meter
  }
}

fn is_at_edge(reef: Reef, bed: Seabed) -> Bool {
  any y in max(reef.sea_level - front_depth, 0)..reef.sea_level {
    bed.is_too_near_edge(reef.ground.fronts[y] + colony_span, y)
  }
}

// Counts the places on the reef's face and top where a larva could settle. Those in shallow pools
// count only while there's a living colony to spawn into them.
fn places_left(reef: Reef, bed: Seabed, is_alive: Bool) -> Int {
  var places = 0
  for y, front in reef.ground.fronts {
    if spot_at(front, y) is some(spot) and suits_larvae(reef, bed, spot) { places += 1 }
  }

  for x, top in reef.ground.tops {
    spot = spot_at(x, top) else continue
    is_in_reach = is_alive or stray_row(reef, x) < reef.sea_level
    if is_in_reach and suits_larvae(reef, bed, spot) { places += 1 }
  }

  places
}

// A place that's frail today is still room, so long as the bank can come out to it.
fn suits_larvae(reef: Reef, bed: Seabed, spot: Spot) -> Bool {
  if not reef.is_water(spot) or bed.is_too_near_edge(spot.x, spot.y) { return false }
  here = reef.conditions_at(spot)
  Kind.all.any(kind => kind.tolerates(here))
}

// The row in which strays arrive over this column. They wash into any shallows that are open to the
// sea, but over a shallow pool that's walled off from it, this is out of the water.
pub fn stray_row(reef: Reef, x: Column) -> Int {
  (row, surface) = (reef.ground.tops[x] + stray_height, reef.sea_level - 1)
  is_walled_off = x < reef.ground.fronts[surface]
  if is_walled_off { row } else { min(row, surface) }
}
