// Silt washes off the island and sifts down between the skeletons, which turns a thicket into
// solid ground. The bed is the height in each column up to which everything is solid.
import ../rules/exposure
import ../rules/reef { Reef }
import ../rules/section { Column, Level, Spot, width }
import ./tally { Tally }

// The top of the reef is swept clean to this depth, in cells.
const swept_depth = 7

// The steepest bank that silt can stand in, in rows for each column.
const steepest = 6

// Nothing settles in this many columns at the seaward edge, so that no colony is cut off by it.
const margin = 24

// Footing is firm this far above the bed, and this far out from a bank.
const firm_height = 20
const firm_reach = 9

// Nothing settles deeper than this, in cells.
const lit_depth = 20 * section.cells_per_meter

const years_between_layers = 7
const years_between_slides = years_between_layers * 5
const years_between_lagoon_layers = years_between_layers * 32

// `rises` counts the rows that each column has risen by.
pub type Seabed { pub readonly levels: List<Level>, rises: List<Tally> }
  where levels.size == width and rises.size == width

pub fn Seabed.new(reef: Reef) -> Seabed {
  Seabed { levels: reef.ground.tops, rises: List.filled(width, Tally()) }
}

// The bed as this year ended.
pub fn Seabed.as_of(self, year: Int) -> Seabed {
  rises = @rises.map(tally => tally.as_of(year))
  levels = List.filled_by(width, x => Level(@levels[x] - @rises[x].count() + rises[x].count()))
  Seabed { levels, rises }
}

// Past either side of the section, this is the nearest column's level.
pub fn Seabed.level(self, x: Int) -> Level { @levels[x.clamp(0, width - 1)] }

// Skeleton that stands far above the bed, or far out from a bank, is too frail to settle on.
pub fn Seabed.is_firm_at(self, spot: Spot) -> Bool {
  if spot.x >= width - margin { return false }
  spot.y
    <= max(@level(spot.x - firm_reach), max(@level(spot.x), @level(spot.x + firm_reach)))
      + firm_height
}

// Whether the seaward edge keeps this place from ever being firm. A bank has to slope down to the
// last column, so a high reef stops short of the margin.
pub fn Seabed.is_too_near_edge(self, x: Int, y: Int) -> Bool {
  highest_bank = @levels[width - 1] + steepest * (width - 1 - (x - firm_reach))
  x >= width - margin or y > highest_bank + firm_height
}

// A reef that `is_stalling` no longer binds its silt, which then slides with every layer. So the
// bank keeps pace with the reef's need of new footing.
pub fn Seabed.pass_year(edit self, edit reef: Reef, is_stalling: Bool) {
  claim reef.is_built_on(old reef) and reef.colonies == old reef.colonies

  if reef.year % years_between_layers != 0 { return }

  // The last column gets none, so the bank always ends inside the section.
  rising = List.filled_by(width - 1, x => @gathers_silt(reef, x))
  for x, is_rising in rising {
    if is_rising { @raise(edit reef, x) }
  }

  if is_stalling or reef.year % years_between_slides == 0 { @slide(edit reef) }
}

fn Seabed.raise(edit self, edit reef: Reef, x: Column) {
  // The cell may already hold skeleton, and then the bed just rises past it.
  _ = reef.lay_silt(Spot { x, y: @levels[x] })
  @levels[x] += 1
  @rises[x].add_one(reef.year)
}

fn Seabed.can_rise(self, reef: Reef, x: Column) -> Bool {
  @levels[x] < reef.sea_level and @levels[x] < min(@level(x - 1), @level(x + 1)) + steepest
}

// A bank that's as steep as it can be rises only if its foot does, and a tall one's foot lies out
// beyond any cover. So silt slides down from under the reef's sunlit brink, and coats the whole
// slope. That brings firm footing out to the face, and ends when the bank has caught up with it.
fn Seabed.slide(edit self, edit reef: Reef) {
  claim reef.is_built_on(old reef) and reef.colonies == old reef.colonies

  sunlit_fronts = reef.ground.fronts[max(reef.sea_level - lit_depth, 0)..reef.sea_level]
  front = sunlit_fronts.max() else return
  brink = Column.of(front - 1) else return
  if not @is_covered(reef, brink) { return }

  var foot: Int = brink
  while foot + 1 < width - 1 and @level(foot) >= @level(foot + 1) + steepest { foot += 1 }
  for x in reverse brink + 1..=foot {
    if @can_rise(reef, x) { @raise(edit reef, x) }
  }
}

fn Seabed.is_covered(self, reef: Reef, x: Column) -> Bool {
  reef.ground.tops[x] - @levels[x] > swept_depth
}

fn Seabed.gathers_silt(self, reef: Reef, x: Column) -> Bool {
  if not @can_rise(reef, x) { return false }
  (level, left, right) = (@levels[x], @level(x - 1), @level(x + 1))

  // This is positive in a hollow, and negative on a mound. A sharp hollow always fills.
  hollowness = left + right + @level(x - 4) + @level(x + 4) - 4 * level
  if hollowness > 12 { return true }

  // Under cover, silt stays wherever the waves can't reach it, and even heaps up in a thicket.
  is_covered = @is_covered(reef, x)
  if is_covered and reef.sea_level - level > exposure.calm_depth { return true }
  if is_covered and hollowness > -24 and is_in_thicket(reef, x, level) { return true }

  // In other calm water, an even layer settles once in a long while.
  if reef.year % years_between_lagoon_layers != 0 or hollowness <= -3 { return false }
  is_covered or exposure.open_sea(reef.ground, reef.sea_level, x) < 50
}

// Whether there's skeleton close above this level.
fn is_in_thicket(reef: Reef, x: Column, level: Level) -> Bool {
  any y in level..min(level + 12, section.height) { not reef.ground.is_open(Spot { x, y }) }
}
