// Finds the shapes in the reef that a geologist would name.
import ../rules/exposure
import ../rules/reef { Reef }
import ../rules/section { Column, Spot, width }
import ./stands { Stands, cell_height }

part proofs/landforms

// A landform has to be `least_width` columns wide to be worth naming.
pub table Landform | label: Str     | least_width: Int {
  lagoon           | "Lagoon"       | 50
  drowned_reef     | "Drowned reef" | 30
  terrace          | "Terrace"      | 18
}

// `x` is its middle, and `y` is the top of the ground there.
pub data Sighting { landform: Landform, x: Column, y: Int }

data Flat { terrace: Sighting, columns: Int }

pub fn survey(reef: Reef, stands: Stands) -> List<Sighting> {
  // No label calls something a terrace unless the sea stood there.
  claim every sighting in result {
    sighting.landform != :terrace or sea_stood_at(stands, sighting.y)
  }

  // No label calls a reef drowned unless the sea has risen.
  claim every sighting in result {
    sighting.landform != :drowned_reef or sea_has_risen(reef, stands)
  }

  // Each label is true, and no two terraces' are within 1 m of the same height.
  claim every sighting in result { sighting.is_true_of(reef, stands) }
  claim every i, a in result {
    every b in result[..i] {
      a.landform != :terrace or b.landform != :terrace or (a.y - b.y).abs() > 4
    }
  }

  claim misses_none(reef, stands, result)

  peaks = List.filled_by(width, x => peak_near(reef, x))
  var sightings = List<Sighting>(), flats = List<Flat>(), start = 0
  while start < width {
    invariant every flat in flats { flat.terrace.is_true_of(reef, stands) }
    invariant every other in sightings {
      other.landform != :terrace and other.is_true_of(reef, stands)
    }

    // Nothing to landward has been missed.
    invariant has_stretches_before(start, reef, stands, sightings)
      and has_flats_before(start, reef, stands, flats)

    found = landform_at(reef, stands, peaks[start])
    var end = start + 1
    while end < width and landform_at(reef, stands, peaks[end]) == found {
      invariant every x in start..end { landform_at(reef, stands, peaks[x]) == found }

      if found == :terrace and (peaks[end].y - peaks[start].y).abs() > 1 { break }
      end += 1
    }

    // A flat goes by the height of its landward end, so one that begins in this one may outrun it.
    next = if found == :terrace { start + 1 } else { end }

    // Anything wide enough that begins before the next start ends in this stretch.
    prove every landform: Landform {
      every first in start..next {
        if landform.stretches_from(reef, stands, first) {
          found == landform and end >= first + 2 * landform.half_width()
        }
      }
    }

    if found is some(landform) and end - start >= landform.least_width {
      x = (start + end) / 2
      sighting = Sighting { landform, x, y: peaks[x].y + 1 }
      prove sighting.is_true_of(reef, stands)
      if landform == :terrace {
        flats.push(Flat { terrace: sighting, columns: end - start })
      } else {
        sightings.push(sighting)
      }
    }

    start = next
  }

  terraces = widest_at_each_height(flats)
  proof sharing_labels_loses_none(reef, stands, sightings, flats, terraces)
  sightings + terraces
}

// Whether the sea has been at a stand no more than 1 m above this level.
spec fn sea_stood_at(stands: Stands, level: Int) -> Bool {
  any year: Int {
    stands.height_in(year) is some(sea) and 0 <= sea - level * 250 <= 1000
  }
}

// Whether the sea is at least 2 m higher than it was in some earlier year.
spec fn sea_has_risen(reef: Reef, stands: Stands) -> Bool {
  any height in stands.heights { reef.sea_level * 250 - height >= 2000 }
}

// Terraces within 1 m of the same height share a label.
fn widest_at_each_height(flats: [Flat]) -> List<Sighting> {
  claim every terrace in result { flats.any(flat => flat.terrace == terrace) }
  claim every i in 0..result.size {
    every j in 0..i { (result[i].y - result[j].y).abs() > 4 }
  }

  // A flat only loses its label to one that's at least as wide.
  claim every flat in flats { is_covered(flat, flats, result) }

  widest_first = flats.sorted_by(flat => -flat.columns)
  var labeled = List<Sighting>()
  for at, flat in widest_first {
    invariant every label in labeled {
      any done in widest_first[..at] { done.terrace == label }
    }

    invariant every done in widest_first[..at] { is_covered(done, flats, labeled) }

    if labeled.all(wider => (wider.y - flat.terrace.y).abs() > section.cells_per_meter) {
      labeled.push(flat.terrace)
    }
  }

  labeled
}

spec fn is_covered(flat: Flat, flats: [Flat], labeled: [Sighting]) -> Bool {
  any wider in flats {
    labeled.has(wider.terrace)
      and wider.columns >= flat.columns
      and (wider.terrace.y - flat.terrace.y).abs() <= 4
  }
}

// The highest solid cell within a few columns, which bridges the gaps between branches.
fn peak_near(reef: Reef, x: Column) -> Spot {
  spec tops = reef.ground.tops
  claim (result.x - x).abs() <= 3 and result.y + 1 == max(tops[result.x], 1)
  claim every other: Column { (other - x).abs() > 3 or tops[other] <= tops[result.x] }
  claim never panics

  var highest = x
  for other in max(x - 3, 0)..min(x + 4, width) {
    if reef.ground.tops[other] > reef.ground.tops[highest] { highest = other }
  }

  Spot { x: highest, y: max(reef.ground.tops[highest] - 1, 0) }
}

fn landform_at(reef: Reef, stands: Stands, peak: Spot) -> Landform? {
  claim (result == :lagoon) == is_lagoon_floor(reef, peak)
  claim (result == :drowned_reef) == is_drowned(reef, stands, peak)
  claim (result == :terrace) == is_terrace_top(reef, stands, peak)

  depth = reef.sea_level - 1 - peak.y
  if depth >= 8 and exposure.open_sea(reef.ground, reef.sea_level, peak.x) < 25 { return :lagoon }
  :skeleton(colony, _, year) = reef.ground.at(peak) else return none
  if depth < -8 and was_at_a_stand(stands, peak, year) { return :terrace }
  is_lost = depth >= 72 and not reef.is_alive(colony)
  if is_lost and was_flooded(reef, stands, peak) { :drowned_reef } else { none }
}

// Plates settle as deep as a drowned reef lies, so depth alone doesn't show that the sea rose. Nor
// does the top cell's year, since they may have settled on an older reef after its flood.
fn was_flooded(reef: Reef, stands: Stands, peak: Spot) -> Bool {
  any y in 0..=peak.y {
    reef.ground.at(Spot { x: peak.x, y }) is :skeleton(_, _, year)
      and stands.heights.get(year - 1) is some(surface)
      and reef.sea_level * cell_height - Int(surface) >= 2000
  }
}

// Whether the sea was at a stand in this year, with its surface within 1 m of this cell's top.
fn was_at_a_stand(stands: Stands, spot: Spot, year: Int) -> Bool {
  surface = stands.height_in(year) else return false
  0 <= Int(surface) - (spot.y + 1) * cell_height <= 1000
}

// ## What each label means

// It lies 2 m or more down, where less than a quarter of each wave arrives.
spec fn is_lagoon_floor(reef: Reef, peak: Spot) -> Bool {
  peak.y + 1 <= reef.sea_level - 2 * 4
    and exposure.open_sea(reef.ground, reef.sea_level, peak.x) < 25
}

// It's dead coral, 18 m or more down, and not in a lagoon. The sea is at least 2 m higher than when
// it, or some coral under it, was built.
spec fn is_drowned(reef: Reef, stands: Stands, peak: Spot) -> Bool {
  reef.ground.at(peak) is :skeleton(id, _, _)
    and id < reef.colonies.size
    and reef.colonies[id].fate is not none
    and peak.y + 1 <= reef.sea_level - 18 * 4
    and not is_lagoon_floor(reef, peak)
    and any y in 0..=peak.y {
      reef.ground.at(Spot { x: peak.x, y }) is :skeleton(_, _, year)
        and 1 <= year <= stands.heights.size
        and stands.heights[year - 1] + 2000 <= reef.sea_level * 250
    }
}

// It's coral more than 2 m above the sea, built in a year of a stand and within 1 m of the surface.
spec fn is_terrace_top(reef: Reef, stands: Stands, peak: Spot) -> Bool {
  reef.ground.at(peak) is :skeleton(_, _, year)
    and peak.y + 1 > reef.sea_level + 2 * 4
    and stands.height_in(year) is some(sea)
    and 0 <= sea - (peak.y + 1) * 250 <= 1000
}

spec fn Landform.lies_at(self, reef: Reef, stands: Stands, x: Int) -> Bool {
  0 <= x < width and match self {
    :lagoon => is_lagoon_floor(reef, peak_near(reef, x))
    :drowned_reef => is_drowned(reef, stands, peak_near(reef, x))
    :terrace => is_terrace_top(reef, stands, peak_near(reef, x))
  }
}

// A lagoon is at least 12.5 m wide, a drowned reef 7.5 m and a terrace 4.5 m.
spec fn Landform.half_width(self) -> Int {
  match self {
    :lagoon => 25
    :drowned_reef => 15
    :terrace => 9
  }
}

// The label stands on the ground, in the middle of enough of what it names. All that much of a
// terrace is within half a meter of its label's height.
spec fn Sighting.is_true_of(self, reef: Reef, stands: Stands) -> Bool {
  @y == peak_near(reef, @x).y + 1
    and every x in @x - @landform.half_width()..@x + @landform.half_width() {
      @landform.lies_at(reef, stands, x)
        and (@landform != :terrace or (peak_near(reef, x).y + 1 - @y).abs() <= 2)
    }
}

// Whatever is wide enough to name has a label.
spec fn misses_none(reef: Reef, stands: Stands, labels: [Sighting]) -> Bool {
  every landform: Landform {
    every first in 0..width {
      if landform.stretches_from(reef, stands, first) {
        any label in labels {
          label.landform == landform and label.names(reef, stands, first)
        }
      }
    }
  }
}

// Whether there's enough of it to name, from this column on. A terrace has to stay within 25 cm
// of the height that it has there.
spec fn Landform.stretches_from(self, reef: Reef, stands: Stands, first: Column) -> Bool {
  every x in first..first + 2 * @half_width() {
    @lies_at(reef, stands, x)
      and (self != :terrace or (peak_near(reef, x).y - peak_near(reef, first).y).abs() <= 1)
  }
}

// Whether this label is on the same stretch as a column. A terrace's may be on another, whose
// height is within 1.5 m.
spec fn Sighting.names(self, reef: Reef, stands: Stands, column: Column) -> Bool {
  if @landform == :terrace { return (peak_near(reef, column).y + 1 - @y).abs() <= 6 }
  every x in min(@x, column)..=max(@x, column) { @landform.lies_at(reef, stands, x) }
}

// Open sea is never called a lagoon. Something to seaward comes within 1.5 m of the surface.
pub proof fn a_lagoon_lies_behind_a_barrier(reef: Reef, stands: Stands, label: Sighting) {
  require label.landform == :lagoon and label.is_true_of(reef, stands)

  claim any x in label.x + 1..width { reef.ground.tops[x] >= reef.sea_level - 6 }

  peak = peak_near(reef, label.x)
  exposure.calm_needs_a_barrier(reef.ground, reef.sea_level, peak.x)
  prove every y in reef.sea_level - 7..reef.sea_level {
    front = reef.ground.fronts[y]
    if front > peak.x { reef.ground.tops[front - 1] > y }
  }
}
