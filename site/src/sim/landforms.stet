// Finds the shapes in the reef that a geologist would name.
import ../rules/exposure
import ../rules/reef { Reef }
import ../rules/section { Column, Spot, width }
import ./stands { Stands, cell_height }

// A landform has to be `least_width` columns wide to be worth naming.
pub table Landform | label: Str     | least_width: Int {
  lagoon           | "Lagoon"       | 50
  drowned_reef     | "Drowned reef" | 30
  terrace          | "Terrace"      | 18
}

// `x` is its middle, and `y` is the top of the ground there.
pub data Sighting { landform: Landform, x: Column, y: Int }

data Flat { terrace: Sighting, columns: Int }

pub fn survey(reef: Reef, stands: Stands) -> List<Sighting> {
  // No label calls something a terrace unless the sea stood there.
  claim every sighting in result {
    sighting.landform != :terrace or sea_stood_at(stands, sighting.y)
  }

  peaks = List.filled_by(width, x => peak_near(reef, x))
  var sightings = List<Sighting>(), flats = List<Flat>(), start = 0
  while start < width {
    invariant every flat in flats { sea_stood_at(stands, flat.terrace.y) }

    found = landform_at(reef, stands, peaks[start])
    var end = start + 1
    while end < width and landform_at(reef, stands, peaks[end]) == found {
      invariant every x in start..end { landform_at(reef, stands, peaks[x]) == found }

      if found == :terrace and (peaks[end].y - peaks[start].y).abs() > 1 { break }
      end += 1
    }

    if found is some(landform) and end - start >= landform.least_width {
      x = (start + end) / 2
      sighting = Sighting { landform, x, y: peaks[x].y + 1 }
      if landform == :terrace {
        flats.push(Flat { terrace: sighting, columns: end - start })
      } else {
        sightings.push(sighting)
      }
    }

    start = end
  }

  sightings + widest_at_each_height(flats)
}

// Whether the sea has been at a stand no more than 1 m above this level.
spec fn sea_stood_at(stands: Stands, level: Int) -> Bool {
  any year: Int {
    stands.height_in(year) is some(sea) and 0 <= sea - level * 250 <= 1000
  }
}

// Terraces within 1 m of the same height share a label.
fn widest_at_each_height(flats: [Flat]) -> List<Sighting> {
  claim every terrace in result { flats.any(flat => flat.terrace == terrace) }
  claim every i in 0..result.size {
    every j in 0..i { (result[i].y - result[j].y).abs() > 4 }
  }

  var labeled = List<Sighting>()
  for flat in flats.sorted_by(flat => -flat.columns) {
    if labeled.all(wider => (wider.y - flat.terrace.y).abs() > section.cells_per_meter) {
      labeled.push(flat.terrace)
    }
  }

  labeled
}

// The highest solid cell within a few columns, which bridges the gaps between branches.
fn peak_near(reef: Reef, x: Column) -> Spot {
  var highest = x
  for other in max(x - 3, 0)..min(x + 4, width) {
    if reef.ground.tops[other] > reef.ground.tops[highest] { highest = other }
  }

  Spot { x: highest, y: max(reef.ground.tops[highest] - 1, 0) }
}

fn landform_at(reef: Reef, stands: Stands, peak: Spot) -> Landform? {
  depth = reef.sea_level - 1 - peak.y
  if depth >= 8 and exposure.open_sea(reef.ground, reef.sea_level, peak.x) < 25 { return :lagoon }
  :skeleton(colony, _, year) = reef.ground.at(peak) else return none
  if depth < -8 and was_at_a_stand(stands, peak, year) { return :terrace }
  if depth >= 72 and not reef.is_alive(colony) { :drowned_reef } else { none }
}

// Whether the sea was at a stand in this year, with its surface within 1 m of this cell's top.
fn was_at_a_stand(stands: Stands, spot: Spot, year: Int) -> Bool {
  surface = stands.height_in(year) else return false
  0 <= Int(surface) - (spot.y + 1) * cell_height <= 1000
}
