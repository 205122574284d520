// Finds the shapes in the reef that a geologist would name.
import ../rules/exposure
import ../rules/reef { Reef }
import ../rules/section { Column, Spot, width }

// A landform has to be `least_width` columns wide to be worth naming.
pub table Landform | label: Str     | least_width: Int {
  lagoon           | "Lagoon"       | 50
  drowned_reef     | "Drowned reef" | 30
  terrace          | "Terrace"      | 18
}

// `x` is its middle, and `y` is the top of the ground there.
pub data Sighting { landform: Landform, x: Column, y: Int }

pub fn survey(reef: Reef) -> List<Sighting> {
  peaks = List.filled_by(width, x => peak_near(reef, x))
  var sightings = List<Sighting>(), start = 0
  while start < width {
    found = landform_at(reef, peaks[start])
    var end = start + 1
    while end < width and landform_at(reef, peaks[end]) == found {
      if found == :terrace and (peaks[end].y - peaks[start].y).abs() > 1 { break }
      end += 1
    }

    if found is some(landform) and end - start >= landform.least_width {
      x = (start + end) / 2
      sightings.push(Sighting { landform, x, y: peaks[x].y + 1 })
    }

    start = end
  }

  sightings
}

// The highest solid cell within a few columns, which bridges the gaps between branches.
fn peak_near(reef: Reef, x: Column) -> Spot {
  var highest = x
  for other in max(x - 3, 0)..min(x + 4, width) {
    if reef.ground.tops[other] > reef.ground.tops[highest] { highest = other }
  }

  Spot { x: highest, y: max(reef.ground.tops[highest] - 1, 0) }
}

fn landform_at(reef: Reef, peak: Spot) -> Landform? {
  depth = reef.sea_level - 1 - peak.y
  if depth >= 8 and exposure.open_sea(reef.ground, reef.sea_level, peak.x) < 25 { return :lagoon }
  :skeleton(colony, _, _) = reef.ground.at(peak) else return none
  if depth < -8 { return :terrace }
  if depth >= 72 and not reef.is_alive(colony) { :drowned_reef } else { none }
}
