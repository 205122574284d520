// The shapes that corals grow into. They only propose where to build next, and the reef's rules
// decide. Lengths are in cells, and angles are in radians from pointing out to sea.
import math { pi }
import random { Rng }
import shading { Vec2, direction, sin, vec2 }
import ../rules/ground { Ground }
import ../rules/kinds { Kind }
import ../rules/reef { Reef }
import ../rules/section { Spot }

const up = F32(pi) / 2

// One cell's worth of a branch or a plate. It remembers the exact path that the coral took through
// the grid, so that it can be drawn smoothly. `reach` is how far along its limb it is, from 0 to 1.
pub data Segment { colony: u32, from: Vec2, to: Vec2, reach: F32, year: u32 }

// Whether its ends are in two cells that touch, both of which its own colony had built by its year.
pub spec fn Segment.lies_on(self, ground: Ground) -> Bool {
  spot_under(@from) is some(start)
    and spot_under(@to) is some(end)
    and start.touches(end)
    and ground.is_built_by(start, @colony)
    and ground.is_built_by(end, @colony)
    and ground.at(start).as_of(@year) == ground.at(start)
    and ground.at(end).as_of(@year) == ground.at(end)
}

// The growing end of a branch or a plate. It has grown `length` of the `full_length` that it may.
type Tip { spot: Spot, at: Vec2, heading: F32, length: Int = 0, full_length: Int, fork_in: Int }
  claim spot_under(@at) == @spot

// A colony's growing parts. `size` is how far it has spread from its origin. A dome grows from
// the cells of its `rim`, and the other kinds from their `tips`.
pub type Shape {
  pub readonly id: Size,
  pub readonly kind: Kind,
  pub readonly origin: Vec2,
  lean: F32,
  pub readonly size: Int = 0,
  pub readonly full_size: Int,
  pub readonly crown: Spot,
  tips: List<Tip>,
  rim: List<Spot>,
}

// Whether each of its tips is in a cell that this colony built.
pub spec fn Shape.lies_on(self, ground: Ground) -> Bool {
  every tip in @tips { ground.is_built_by(tip.spot, @id) }
}

pub fn center_of(spot: Spot) -> Vec2 { vec2(F32(spot.x), F32(spot.y)) + 0.5 }

pub fn spot_under(at: Vec2) -> Spot? {
  section.spot_at(try at.x.floor().to_int(), try at.y.floor().to_int())
}

// `lean` points away from the surface that the larva settled on.
pub fn Shape.new(id: Size, kind: Kind, spot: Spot, lean: F32, edit rng: Rng) -> Shape {
  claim result.id == id and result.crown == spot
  claim every tip in result.tips { tip.spot == spot }

  origin = center_of(spot)
  (full_size, headings): (Int, List<F32>) = match kind {
    :branching => (rng.between(11, 20), [lean - 0.8, lean, lean + 0.8])
    :domed => (rng.between(5, 8) + rng.below(3) * rng.below(4), [])
    :plate => (rng.between(11, 21), [up - 0.9, up + 0.9])
  }

  tips =
    headings.map(heading => Tip { spot, at: origin, heading, full_length: full_size, fork_in: 3 })
  rim: List<Spot> = if kind == :domed { [spot] } else { [] }
  Shape { id, kind, origin, lean, full_size, crown: spot, tips, rim }
}

// How a colony looked in the past. It has nothing to grow from.
pub fn Shape.at_rest(reef: Reef, id: Size, size: Int) -> Shape {
  claim result.tips.is_empty()

  (kind, origin) = (reef.colonies[id].kind, center_of(reef.colonies[id].origin))
  Shape {
    id,
    kind,
    origin,
    lean: up,
    size,
    full_size: size,
    crown: reef.crown_of(id),
    tips: [],
    rim: [],
  }
}

pub fn Shape.is_finished(self) -> Bool { @tips.is_empty() and @rim.is_empty() }

// Builds outward by one cell, wherever the reef allows it.
pub fn Shape.extend(edit self, edit reef: Reef, edit segments: List<Segment>, edit rng: Rng) {
  proved require @lies_on(reef.ground)
  claim reef.is_built_on(old reef) and @lies_on(reef.ground)
  claim segments.size >= old segments.size
    and identical(segments[..old segments.size], (old segments)[..])
  claim every k in old segments.size..segments.size { segments[k].lies_on(reef.ground) }
  claim reef.colonies == old reef.colonies and (@crown == old @crown or @crown.y < reef.sea_level)

  if @is_finished() { return }
  @size += 1
  if @kind == :domed { @add_layer(edit reef) }
  for tip in replace(edit @tips, []) {
    invariant every k in old segments.size..segments.size { segments[k].lies_on(reef.ground) }

    moved = @advance(tip, edit reef) else continue
    prove reef.ground.is_built_by(tip.spot, @id)
    reach = F32(moved.length) / F32(moved.full_length)
    segments.push(Segment {
      colony: u32(@id),
      from: tip.at,
      to: moved.at,
      reach,
      year: u32(reef.year),
    })

    prove segments[segments.size - 1].lies_on(reef.ground)
    if moved.length >= moved.full_length { continue }
    @tips.append(
      if @kind == :plate {
        spread_plate(moved, edit rng)
      } else {
        spread_branch(moved, @lean, edit rng)
      }
    )
  }
}

fn Shape.build(edit self, edit reef: Reef, from: Spot, to: Spot) -> Bool {
  if not reef.grow(from, to) { return false }
  if to.y > @crown.y { @crown = to }
  true
}

// ## Branches and plates

// Moves a tip into the next cell along its heading. Returns none if it can't build there.
fn Shape.advance(edit self, tip: Tip, edit reef: Reef) -> Tip? {
  proved require reef.ground.is_built_by(tip.spot, @id)
  claim reef.is_built_on(old reef) and @id == old @id and identical(@tips, old @tips)
  claim reef.colonies == old reef.colonies and (@crown == old @crown or @crown.y < reef.sea_level)
  claim if result is some(moved) {
    tip.spot.touches(moved.spot) and reef.ground.is_built_by(moved.spot, @id)
  }

  forward = direction(tip.heading)
  at = tip.at + forward / forward.max_abs_component()
  spot = try spot_under(at)
  if not @build(edit reef, tip.spot, spot) { return none }
  Tip { ..tip, spot, at, length: tip.length + 1, fork_in: tip.fork_in - 1 }
}

// A branch wanders toward open water and the light, and forks every few cells.
fn spread_branch(tip: Tip, lean: F32, edit rng: Rng) -> List<Tip> {
  claim every next in result { next.spot == tip.spot }

  heading = shading.mix(tip.heading, (lean + up) / 2, 0.09) + F32(rng.normal()) * 0.08
  if tip.fork_in > 0 { return [Tip { ..tip, heading }] }
  [
    Tip { ..tip, heading: heading - 0.5, fork_in: rng.between(3, 6) },
    Tip { ..tip, heading: heading + 0.5, fork_in: rng.between(3, 6) },
  ]
}

// A plate flattens out to catch the light, and now and then starts another tier above itself.
fn spread_plate(tip: Tip, edit rng: Rng) -> List<Tip> {
  claim every next in result { next.spot == tip.spot }

  side = shading.sign(tip.heading - up)
  flattening: F32 = if tip.length < 3 { 0.1 } else { 0.7 }
  heading = shading.mix(tip.heading, up + side * 1.5, flattening) + F32(rng.normal()) * 0.03
  if tip.fork_in != 0 { return [Tip { ..tip, heading }] }
  fork_in = if rng.chance(0.35) { 4 } else { -1 }
  tier = Tip {
    ..tip,
    heading: up + side * 0.1,
    length: 1,
    full_length: tip.full_length - 2,
    fork_in,
  }

  [Tip { ..tip, heading }, tier]
}

// ## Domes

// Which layer of a dome lies at this offset from its origin. Each colony has lobes of its own.
pub fn dome_layer(offset: Vec2, origin: Vec2) -> F32 {
  angle = offset.y.atan2(offset.x + 0.0001)
  offset.length() * (1 + sin(angle * 3 + origin.x) * 0.05 + sin(angle * 7 + origin.y) * 0.025)
}

fn Shape.add_layer(edit self, edit reef: Reef) {
  claim reef.is_built_on(old reef)
  claim @id == old @id and identical(@tips, old @tips)
  claim reef.colonies == old reef.colonies and (@crown == old @crown or @crown.y < reef.sea_level)

  var unvisited = replace(edit @rim, [])
  while unvisited.pop() is some(from) {
    invariant reef.is_built_on(old reef)

    var has_room = false
    for to in from.neighbors() {
      is_in_layer = dome_layer(center_of(to) - @origin, @origin) <= F32(@size) + 0.5
      if is_in_layer and @build(edit reef, from, to) { unvisited.push(to) }
      if reef.is_water(to) { has_room = true }
    }

    if has_room and @size < @full_size { @rim.push(from) }
  }
}
