// How the survey is shown to miss nothing.
part of landforms

// Each lagoon and drowned reef that begins before this column has its label.
spec fn has_stretches_before(column: Int, reef: Reef, stands: Stands, labels: [Sighting]) -> Bool {
  every landform: Landform {
    every first in 0..min(column, width) {
      if landform != :terrace and landform.stretches_from(reef, stands, first) {
        any label in labels {
          label.landform == landform and label.names(reef, stands, first)
        }
      }
    }
  }
}

// Each terrace that begins before this column has a flat within half a meter of its height.
spec fn has_flats_before(column: Int, reef: Reef, stands: Stands, flats: [Flat]) -> Bool {
  every first in 0..min(column, width) {
    if Landform.terrace.stretches_from(reef, stands, first) {
      any flat in flats { (flat.terrace.y - peak_near(reef, first).y - 1).abs() <= 2 }
    }
  }
}

proof fn sharing_labels_loses_none(
  reef: Reef,
  stands: Stands,
  others: [Sighting],
  flats: [Flat],
  terraces: [Sighting],
) {
  require has_stretches_before(width, reef, stands, others)
  require has_flats_before(width, reef, stands, flats)
  require every flat in flats {
    flat.terrace.landform == :terrace and is_covered(flat, flats, terraces)
  }

  claim misses_none(reef, stands, others + terraces)

  prove every first in 0..width {
    if Landform.terrace.stretches_from(reef, stands, first) {
      any label in terraces {
        label.landform == :terrace and label.names(reef, stands, first)
      }
    }
  }
}
