// The two lemmas behind the rules of shade and shelter.
part of exposure

proof fn more_above_is_darker(less: Ground, more: Ground, sea_level: Level, spot: Spot) {
  require every other: Spot {
    other.y < spot.y or less.is_open(other) or not more.is_open(other)
  }

  claim conditions_at(more, sea_level, spot).light <= conditions_at(less, sea_level, spot).light

  prove every x: Column {
    if less.tops[x] > spot.y { more.tops[x] >= less.tops[x] }
  } by {
    prove not more.is_open(Spot { x, y: less.tops[x] - 1 })
  }

  prove every y: Row {
    if y >= spot.y and less.fronts[y] > 0 { more.fronts[y] >= less.fronts[y] }
  } by {
    lies_within_outline(more, Spot { x: less.fronts[y] - 1, y })
  }

  sum_le(
    range_list(-4, 5),
    offset => sky_through(more, spot, offset),
    offset => sky_through(less, spot, offset),
  )
}

proof fn more_to_seaward_is_calmer(less: Ground, more: Ground, sea_level: Level, spot: Spot) {
  require every other: Spot {
    if other.x >= spot.x and sea_level - 28 <= other.y < sea_level {
      less.is_open(other) or not more.is_open(other)
    }
  }

  claim conditions_at(more, sea_level, spot).surf <= conditions_at(less, sea_level, spot).surf

  prove every y: Row {
    if sea_level - 28 <= y < sea_level and less.fronts[y] > spot.x {
      more.fronts[y] >= less.fronts[y]
    }
  } by {
    lies_within_outline(more, Spot { x: less.fronts[y] - 1, y })
  }

  sum_le(
    range_list(0, 28),
    depth => wave_in(more, sea_level - 1 - depth, spot.x),
    depth => wave_in(less, sea_level - 1 - depth, spot.x),
  )
}
