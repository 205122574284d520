// Where things go on the chart of the sea's history.
import ../sim/sea { Sea }

// The history is cut into at most this many stretches, each about as wide as the curve's line.
const most_stretches = 300

const end_pixels = 2.0

// The years that the curve passes through, in order. However long the history is, they include the
// highest and the lowest sea of each stretch, so no spike is lost.
pub fn turning_years(seas: [Sea]) -> List<Int> {
  spec reach = seas.size / 300
  claim every year, sea in seas {
    any near in result {
      0 <= near < seas.size and (near - year).abs() <= reach and seas[near].meters >= sea.meters
    }
  }

  claim every year, sea in seas {
    any near in result {
      0 <= near < seas.size and (near - year).abs() <= reach and seas[near].meters <= sea.meters
    }
  }

  stretch = seas.size / most_stretches + 1
  var years = List<Int>()
  for first in 0..seas.size by stretch {
    last = min(first + stretch, seas.size) - 1
    (low, high) = extremes(seas, first, last)
    for year in [first, min(low, high), max(low, high), last] {
      if years.last() != year { years.push(year) }
    }
  }

  years
}

// The years of the lowest and the highest sea.
fn extremes(seas: [Sea], first: Int, last: Int) -> (Int, Int) {
  require 0 <= first <= last < seas.size

  claim first <= result.0 <= last and first <= result.1 <= last
  claim every year in first..=last {
    seas[result.0].meters <= seas[year].meters <= seas[result.1].meters
  }

  var low = first, high = first
  for year in first..=last {
    if seas[year].meters < seas[low].meters { low = year }
    if seas[year].meters > seas[high].meters { high = year }
  }

  (low, high)
}

// The round years that the scale names. There are at most six.
pub fn round_years(present: Size) -> List<Int> {
  var power = 1
  while present >= 30 * power { power *= 10 }
  step = power * if present < 6 * power { 1 } else if present < 12 * power { 2 } else { 5 }
  List.filled_by(present / step + 1, k => k * step)
}

// How far across the chart a year is, in percent.
pub fn across(year: Int, present: Size) -> F64 { 100.0 * F64(year) / F64(max(present, 1)) }

// The year at `x` pixels across a chart of this width. One pixel can be a century, so the last few
// all count as the present, and the first few as year 0.
pub fn year_at(x: F64, width: F64, present: Size) -> Int {
  if x >= width - end_pixels { return present }
  if x <= end_pixels { return 0 }
  (x / width * F64(present)).round().to_int_clamped(0, present)
}

// How far down the chart a height is, in percent.
pub fn down(meters: F64) -> F64 { 100.0 * (sea.highest - meters) / (sea.highest - sea.lowest) }
