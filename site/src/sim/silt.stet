// Silt washes off the island and sifts down between the skeletons, which turns a thicket into
// solid ground. The bed is the height in each column up to which everything is solid.
import ../rules/exposure
import ../rules/reef { Reef }
import ../rules/section { Column, Level, Spot, width }

// The top of the reef is swept clean to this depth, in cells.
const swept_depth = 9

// The steepest bank that silt can stand in, in rows for each column.
const steepest = 3

const years_between_layers = 7
const years_between_lagoon_layers = years_between_layers * 32

pub type Seabed { pub readonly levels: List<Level> } where levels.size == width

pub fn Seabed.new(reef: Reef) -> Seabed { Seabed { levels: reef.ground.tops } }

// Past either side of the section, this is the nearest column's level.
pub fn Seabed.level(self, x: Int) -> Level { @levels[x.clamp(0, width - 1)] }

pub fn Seabed.pass_year(edit self, edit reef: Reef) {
  if reef.year % years_between_layers != 0 { return }

  // The last column gets none, so the bank always ends inside the section.
  rising = List.filled_by(width - 1, x => @gathers_silt(reef, x))
  for x, is_rising in rising {
    if not is_rising { continue }

    // The cell may already hold skeleton, and then the bed just rises past it.
    _ = reef.lay_silt(Spot { x, y: @levels[x] })
    @levels[x] += 1
  }
}

fn Seabed.gathers_silt(self, reef: Reef, x: Column) -> Bool {
  (level, left, right) = (@levels[x], @level(x - 1), @level(x + 1))
  if level >= reef.sea_level or level >= min(left, right) + steepest { return false }

  // This is positive in a hollow, and negative on a mound.
  hollowness = left + right + @level(x - 4) + @level(x + 4) - 4 * level
  is_among_skeletons = reef.ground.tops[x] - level > swept_depth and hollowness > -7
  is_below_bank = max(left, right) - level >= steepest and hollowness >= 0
  is_among_skeletons or is_below_bank or hollowness > 3 or (hollowness > -3 and is_still(reef, x))
}

// Whether a layer settles out of calm water here this year.
fn is_still(reef: Reef, x: Column) -> Bool {
  reef.year % years_between_lagoon_layers == 0
    and exposure.open_sea(reef.ground, reef.sea_level, x) < 50
}
