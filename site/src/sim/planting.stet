// Where a coral that someone plants would go, and why it can't. Nothing here changes the world, so
// a refusal leaves no trace.
import ../rules/exposure
import ../rules/ground { Ground }
import ../rules/kinds { Kind, Percent }
import ../rules/section { Level, Row, Spot }
import ./silt { Seabed }

// `light` and `surf` hold what the place gets.
pub type Refusal =
  | outside
  | in_solid
  | dry
  | too_near_edge
  | light(Percent)
  | surf(Percent)
  | no_lime

// It goes in `spot`, and stands on the cell below.
pub data Seedling { kind: Kind, spot: Spot } where spot.y > 0

pub fn Seedling.footing(self) -> Spot { Spot { x: @spot.x, y: @spot.y - 1 } }

pub spec fn Seedling.stands_on(self, ground: Ground) -> Bool {
  ground.is_open(@spot) and not ground.is_open(@footing())
}

// Whether a spot is the last open cell straight below a pointer, which may be above the section.
pub spec fn is_landing(ground: Ground, x: Int, y: Int, spot: Spot) -> Bool {
  spot.x == x
    and 0 < spot.y <= y
    and not ground.is_open(Spot { x: spot.x, y: spot.y - 1 })
    and every row: Row {
      if spot.y <= row <= y { ground.is_open(Spot { x: spot.x, y: row }) }
    }
}

pub fn landing(ground: Ground, x: Int, y: Int) -> Spot {
  claim if succeeds { is_landing(ground, x, y, result) }
  claim if fails {
    every spot: Spot { not is_landing(ground, x, y, spot) }
  }

  start = section.spot_at(x, min(y, section.height - 1)) else fail Refusal.outside
  if not ground.is_open(start) { fail Refusal.in_solid }
  for row in reverse 0..start.y {
    if not ground.is_open(Spot { ..start, y: row }) { return Spot { ..start, y: row + 1 } }
  }

  // Nothing solid lies below, as far as the section goes.
  fail Refusal.outside
}

// What a seedling would meet in the year of its planting.
pub data Prospect { sea_level: Level, dissolved: Int }

pub spec fn Prospect.suits(self, kind: Kind, spot: Spot, ground: Ground, bed: Seabed) -> Bool {
  spot.y < @sea_level
    and kind.tolerates(exposure.conditions_at(ground, @sea_level, spot))
    and @dissolved >= kind.lime
    and not bed.is_too_near_edge(spot.x, spot.y)
}

// Unlike a drifting larva, a seedling doesn't mind a growing neighbor or frail footing.
pub fn Prospect.check(self, kind: Kind, spot: Spot, ground: Ground, bed: Seabed) {
  claim succeeds == @suits(kind, spot, ground, bed)

  here = exposure.conditions_at(ground, @sea_level, spot)
  if spot.y >= @sea_level { fail Refusal.dry }
  if bed.is_too_near_edge(spot.x, spot.y) { fail Refusal.too_near_edge }
  if not (kind.light.0 <= here.light <= kind.light.1) { fail Refusal.light(here.light) }
  if not (kind.surf.0 <= here.surf <= kind.surf.1) { fail Refusal.surf(here.surf) }
  if @dissolved < kind.lime { fail Refusal.no_lime }
}
