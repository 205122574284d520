// To sow is to plant one coral or to scatter larvae, whichever the Plant switch says.
import shading { Vec2, vec2 }
import ../rules/kinds { Kind }
import ../rules/section
import ./planting_refusals
import ./presses { Press }
import ./session

// How many larvae a press lets go at first, and then at a time.
const puff_size = 24
const trickle_size = 3

// The kind of larva that a touch scatters, or none for all three.
pub var larva_kind: Kind? = none

// Whether a touch plants one colony of that kind instead.
pub var is_planting = false

pub fn set_larva_kind(kind: Kind?) {
  @larva_kind = kind
  if kind is none { @is_planting = false }
}

pub fn set_planting(is_on: Bool) {
  @is_planting = is_on
  if is_on and @larva_kind is none { @larva_kind = :branching }
}

// A key's repeat may not plant, and a press that began with Plant on may not scatter.
pub fn sow(at: Vec2, press: Press, may_plant: Bool = true, may_scatter: Bool = true) {
  if @is_planting {
    if may_plant { plant(at, press) }
  } else if may_scatter {
    session.scatter(at, @larva_kind, puff_size, press)
  }
}

fn plant(at: Vec2, press: Press) {
  kind = @larva_kind else panic("Plant is on only while one kind is chosen")
  has_planted = session.plant(kind, cell_of(at.x), cell_of(at.y), press) catch refusal {
    planting_refusals.explain(kind, refusal)
    return
  }

  if has_planted { planting_refusals.explain.stop() }
}

fn cell_of(place: F32) -> Int {
  place.floor().to_int() else panic("the pointer is in the window")
}

pub fn trickle(at: Vec2, press: Press) { session.scatter(at, @larva_kind, trickle_size, press) }

pub fn scatter_everywhere(press: Press) {
  sea_level = session.timeline.present.reef.sea_level
  for x in 0..section.width by 8 {
    if session.timeline.present.reef.ground.tops[x] < sea_level {
      trickle(vec2(F32(x), F32(sea_level)), press)
    }
  }
}
