// When the sea stood still. A stand is 300 years or more in which it stays within a band half a
// meter high, however it got there.
import ../rules/section

const least_years = 300

// Heights here are in millimeters above the section's floor.
pub type Height = u32
pub const cell_height = 1000 / section.cells_per_meter
const band = 500

// Both lists have an item for each year that has passed, so year 1 is at index 0.
pub type Stands { pub readonly heights: List<Height> = [], has_stood: List<Bool> = [] }
  where heights.size == has_stood.size
  // `has_stood` says whether a year was the last of 300 still ones, which no later year can change.
  claim every k in 0..@heights.size { @has_stood[k] == begins_stand(@heights, k - 299) }

// A year is in a stand just if it is one of 300 in a row whose heights differ by at most half a
// meter.
spec fn is_in_stand(heights: [Height], k: Int) -> Bool {
  any first in k - 299..=k { begins_stand(heights, first) }
}

spec fn begins_stand(heights: [Height], first: Int) -> Bool {
  0 <= first <= heights.size - 300 and every a in first..first + 300 {
    every b in first..first + 300 { heights[a] - heights[b] <= 500 }
  }
}

pub fn Stands.new() -> Stands { Stands {} }

pub fn Stands.pass_year(edit self, height: Height) {
  claim @heights == old @heights + [height]

  @heights.push(height)
  first = @heights.size - least_years
  @has_stood.push(first >= 0 and is_within_band(@heights[first..]))

  // The only stand that this year can add is the one that ends with it.
  prove begins_stand(@heights, first) == (first >= 0 and is_within_band(@heights[first..]))
}

// What was known when this year ended. A stand that was under 300 years old wasn't one yet.
pub fn Stands.as_of(self, year: Size) -> Stands {
  require year <= @heights.size

  claim result.heights == @heights[..year]

  Stands { heights: @heights[..year], has_stood: @has_stood[..year] }
}

fn is_within_band(heights: [Height]) -> Bool {
  lowest = heights.min() else return true
  heights.all(height => height - lowest <= band)
}

// Where the sea was in this year, or none if it wasn't at a stand. A stand's first years count
// too, once it has lasted long enough.
pub fn Stands.height_in(self, year: Int) -> Height? {
  claim result == if is_in_stand(@heights, year - 1) { some(@heights[year - 1]) } else { none }

  if not 1 <= year <= @heights.size { return none }
  is_standing = any k in year - 1..min(year - 1 + least_years, @heights.size) { @has_stood[k] }
  if is_standing { @heights[year - 1] } else { none }
}

// The first and last years of a stand.
pub data Span { first: Int, last: Int }

// Stands that overlap are joined, as they do under a sea that creeps.
pub fn Stands.spans(self) -> List<Span> {
  var spans = List<Span>()
  for k, has_stood in @has_stood {
    if not has_stood { continue }
    last = k + 1
    first = last - least_years + 1
    if edit spans.last() is some(span) and span.last >= first {
      span.last = last
    } else {
      spans.push(Span { first, last })
    }
  }

  spans
}
