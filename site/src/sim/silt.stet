// Silt washes off the island and sifts down between the skeletons, which turns a thicket into
// solid ground. The bed is the height in each column up to which everything is solid.
import ../rules/exposure
import ../rules/reef { Reef }
import ../rules/section { Column, Level, Spot, width }

// The top of the reef is swept clean to this depth, in cells.
const swept_depth = 7

// The steepest bank that silt can stand in, in rows for each column.
const steepest = 6

// Nothing settles in this many columns at the seaward edge, so that no colony is cut off by it.
const margin = 24

// Footing is firm this far above the bed, and this far out from a bank.
const firm_height = 20
const firm_reach = 9

const years_between_layers = 7
const years_between_lagoon_layers = years_between_layers * 32

pub type Seabed { pub readonly levels: List<Level> } where levels.size == width

pub fn Seabed.new(reef: Reef) -> Seabed { Seabed { levels: reef.ground.tops } }

// Past either side of the section, this is the nearest column's level.
pub fn Seabed.level(self, x: Int) -> Level { @levels[x.clamp(0, width - 1)] }

// Skeleton that stands far above the bed, or far out from a bank, is too frail to settle on.
pub fn Seabed.is_firm_at(self, spot: Spot) -> Bool {
  if spot.x >= width - margin { return false }
  spot.y
    <= max(@level(spot.x - firm_reach), max(@level(spot.x), @level(spot.x + firm_reach)))
      + firm_height
}

// Whether the seaward edge keeps this place from ever being firm. A bank has to slope down to the
// last column, so a high reef stops short of the margin.
pub fn Seabed.is_too_near_edge(self, x: Int, y: Int) -> Bool {
  highest_bank = @levels[width - 1] + steepest * (width - 1 - (x - firm_reach))
  x >= width - margin or y > highest_bank + firm_height
}

pub fn Seabed.pass_year(edit self, edit reef: Reef) {
  if reef.year % years_between_layers != 0 { return }

  // The last column gets none, so the bank always ends inside the section.
  rising = List.filled_by(width - 1, x => @gathers_silt(reef, x))
  for x, is_rising in rising {
    if not is_rising { continue }

    // The cell may already hold skeleton, and then the bed just rises past it.
    _ = reef.lay_silt(Spot { x, y: @levels[x] })
    @levels[x] += 1
  }
}

fn Seabed.gathers_silt(self, reef: Reef, x: Column) -> Bool {
  (level, left, right) = (@levels[x], @level(x - 1), @level(x + 1))
  if level >= reef.sea_level or level >= min(left, right) + steepest { return false }

  // This is positive in a hollow, and negative on a mound. A sharp hollow always fills.
  hollowness = left + right + @level(x - 4) + @level(x + 4) - 4 * level
  if hollowness > 12 { return true }

  // Under cover, silt stays wherever the waves can't reach it, and even heaps up in a thicket.
  is_covered = reef.ground.tops[x] - level > swept_depth
  if is_covered and reef.sea_level - level > exposure.calm_depth { return true }
  if is_covered and hollowness > -24 and is_in_thicket(reef, x, level) { return true }

  // In other calm water, an even layer settles once in a long while.
  if reef.year % years_between_lagoon_layers != 0 or hollowness <= -3 { return false }
  is_covered or exposure.open_sea(reef.ground, reef.sea_level, x) < 50
}

// Whether there's skeleton close above this level.
fn is_in_thicket(reef: Reef, x: Column, level: Level) -> Bool {
  any y in level..min(level + 12, section.height) { not reef.ground.is_open(Spot { x, y }) }
}
