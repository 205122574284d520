// Larvae, which sink through the water and try each surface that they meet.
import random { Rng }
import shading { Vec2, sin, vec2 }
import ../rules/kinds { Kind }
import ../rules/reef { Reef }
import ../rules/section { Spot }
import ./corals { Corals }
import ./shapes { spot_under }
import ./silt { Seabed }

// A real larva drifts for days. These last as many of the world's years, so that they can be seen.
pub const lifetime = 260
const most_larvae = 1500

// `whim` is a number from 0 to 1 that makes each one swim in its own way.
pub data Larva { kind: Kind, at: Vec2, velocity: Vec2, whim: F32, age: Int = 0 }

pub type Larvae { pub readonly adrift: List<Larva> = [] }

pub fn Larvae.new() -> Larvae { Larvae {} }

// Does nothing if the water is already full of larvae.
pub fn Larvae.release(edit self, kind: Kind, at: Vec2, speed: F32, edit rng: Rng) {
  if @adrift.size >= most_larvae { return }
  (across, upward) = rng.normal32_pair()
  @adrift.push(Larva { kind, at, velocity: vec2(across, upward) * speed, whim: F32(rng.float()) })
}

pub fn Larvae.pass_year(
  edit self,
  edit reef: Reef,
  edit corals: Corals,
  bed: Seabed,
  edit rng: Rng,
) {
  proved require corals.lie_on(reef.ground)
  claim reef.is_built_on(old reef) and corals.lie_on(reef.ground)
  claim corals.keeps_segments_of(old corals)

  // Settling leaves no colony dry, and no crown above the sea, as `World.pass_year` needs.
  claim reef.strands_none_since(old reef)
  claim if (old corals).are_under(reef.sea_level) { corals.are_under(reef.sea_level) }

  // Each new colony uses up a larva.
  claim @adrift.size <= old @adrift.size
  claim reef.colonies.size + @adrift.size <= old reef.colonies.size + old @adrift.size

  for k, edit larva in @adrift {
    invariant reef.colonies.size + @adrift[..k].count(other => other.age < lifetime)
      <= old reef.colonies.size + k

    larva.swim(reef.sea_level)
    (spot, footing) = larva.move(reef) else continue
    is_free = bed.is_firm_at(spot) and corals.has_room_at(larva.at)
    has_settled = is_free and corals.settle(edit reef, larva.kind, footing, spot, edit rng)

    // One that's turned away swims off to try again, unless it's buried or on dry land.
    if has_settled or not reef.is_water(spot) {
      larva.age = lifetime
    } else {
      larva.velocity = vec2(F32(rng.normal()) * 0.35, 0.6)
    }
  }

  @adrift.retain(larva => larva.age < lifetime)
}

// One that was let go in the air falls into the sea.
fn Larva.swim(edit self, sea_level: Int) {
  @age += 1
  wander = sin(F32(@age) * (0.03 + @whim * 0.05) + @whim * 40) * 0.22
  wanted = if @at.y > F32(sea_level) {
    vec2(0, -3)
  } else {
    vec2(wander - 0.18, -0.3 - @whim * 0.25)
  }

  @velocity = @velocity.mix(wanted, 0.07)
}

// Moves in short hops, so as not to pass through a thin plate. If something solid stops it, this
// returns the cell that it's in and the one that it touched.
fn Larva.move(edit self, reef: Reef) -> (Spot, Spot)? {
  hops = @velocity.max_abs_component().to_int_clamped(0, 8) + 1
  for _ in 0..hops {
    ahead = @at + @velocity / F32(hops)
    if spot_under(ahead) is some(next) and not reef.ground.is_open(next) {
      return (spot_under(@at) else next, next)
    }

    @at = ahead
  }

  none
}
