// Which cell the picture shows at a place. A coral is drawn smoother and thicker than its cells, so
// that often isn't the cell that lies there.
import shading { Vec2, vec2 }
import ../draw/skeletons
import ../rules/ground { Cell, Ground }
import ../rules/section { Spot }
import ../sim/shapes { center_of, spot_under }
import ../sim/world { World }

// Every part of a coral is drawn within this many cells of one that it built.
const reach = 5

// Returns none outside the section, unless a coral hangs over its edge there.
pub fn spot_seen_at(world: World, at: Vec2) -> Spot? {
  seen = skeletons.colony_at(world, at)
  under = spot_under(at)
  builder = under.map(spot => builder_of(world.reef.ground.at(spot))) else none
  if builder == seen { return under }
  nearest_built_by(world.reef.ground, seen, at) else under
}

fn builder_of(cell: Cell) -> Size? {
  if cell is :skeleton(colony, _, _) { colony } else { none }
}

// With no colony, this finds the nearest cell that isn't skeleton.
fn nearest_built_by(ground: Ground, colony: Size?, at: Vec2) -> Spot? {
  var found = List<Spot>()
  for dx in -reach..=reach {
    for dy in -reach..=reach {
      spot = spot_under(at + vec2(F32(dx), F32(dy))) else continue
      if builder_of(ground.at(spot)) == colony { found.push(spot) }
    }
  }

  found.min_by(spot => (center_of(spot) - at).length_squared())
}
