// Where the sea stands, and how it moves by itself. Heights here are in meters above where it
// began.
import ../rules/section { Level }
import ./stands { Height }

pub const lowest = -15.0
pub const highest = 45.0

const starting_level = 140

pub table Trend | label: Str | description: Str {
  ice_ages      | "Ice ages" | "A slow rise, a sudden flood, and then a fall in steps"
  rising        | "Rise"     | "Up by 6 mm a year"
  steady        | "Hold"     | "The sea stays where you put it"
  falling       | "Fall"     | "Down by 6 mm a year"
}

// A reef's edge can just keep up with this many meters a year.
const gentle_rate = 0.006

// One cycle of the ice ages, as years and heights. The sea rises slowly enough to make a lagoon,
// and then so fast that the reef drowns. It falls in steps, and leaves a terrace at each.
const ice_age: List<(Int, F64)> = [
  (0, 0.0), (1000, 1.0), (3900, 18.0), (4400, 18.0),
  (4730, 44.0), (6000, 44.0),
  (6150, 35.0), (7400, 35.0),
  (7550, 24.0), (8800, 24.0),
  (9000, 12.0), (10_000, 12.0),
  (10_200, 0.0),
]

pub const cycle_years = 10_200

// `cycle_year` counts only the years that were spent in the ice ages.
pub type Sea { pub readonly meters: F64 = 0.0, cycle_year: Int = 0 }
  claim lowest <= @meters <= highest

pub fn Sea.new() -> Sea { Sea {} }

pub fn to_cells(meters: F64) -> F64 { F64(starting_level) + meters * F64(section.cells_per_meter) }

pub fn to_meters(cells: F64) -> F64 { (cells - F64(starting_level)) / F64(section.cells_per_meter) }

pub fn Sea.level(self) -> Level { to_cells(@meters).to_int_clamped(0, section.height) }

// Finer than its level, which is in whole cells.
pub fn Sea.height(self) -> Height {
  claim never panics

  Height(
    (to_cells(@meters) * F64(stands.cell_height)).round().to_int() else panic("the sea has limits")
  )
}

// The gauge shows `meters`, and the surface is drawn at `to_cells(meters)`. The level counts the
// rows that lie wholly under that, and the height is right to the nearest millimeter.
pub proof fn measures_agree(sea: Sea) {
  claim (to_cells(sea.meters) - (35.0 + sea.meters) * 4.0).abs() <= 1e-9
  claim F64(sea.level()) <= to_cells(sea.meters) < F64(sea.level() + 1)
  claim (F64(sea.height()) - (35.0 + sea.meters) * 1000.0).abs() <= 0.51
}

// A NaN would get past `clamp`, and leave the sea nowhere.
pub fn Sea.move_to(edit self, meters: F64) {
  if not meters.is_nan() { @meters = meters.clamp(lowest, highest) }
}

pub fn Sea.pass_year(edit self, trend: Trend) {
  match trend {
    :rising => @move_to(@meters + gentle_rate)
    :falling => @move_to(@meters - gentle_rate)
    :steady => {}
    :ice_ages => {
      // A sea that was dragged elsewhere glides back to the cycle.
      @cycle_year = (@cycle_year + 1) % cycle_years
      @move_to(ice_age_height(@cycle_year).clamp(@meters - 0.08, @meters + 0.08))
    }
  }
}

fn ice_age_height(year: Int) -> F64 {
  next = ice_age.partition_point(stage => stage.0 <= year)
  ((start, from), (end, to)) = (ice_age[next - 1], ice_age[next])
  from + (to - from) * F64(year - start) / F64(end - start)
}
