// To sow is to plant one coral or to scatter larvae, whichever the Plant switch says.
import shading { Vec2 }
import ./presses { Press }
import ./session

// How many larvae a press lets go at first, and then at a time.
const puff_size = 24
const trickle_size = 3

// A key's repeat may not plant, and a press that began with Plant on may not scatter.
pub fn sow(at: Vec2, press: Press, may_plant: Bool = true, may_scatter: Bool = true) {
  if session.is_planting {
    if may_plant { session.plant(at, press) }
  } else if may_scatter {
    session.scatter(at, puff_size, press)
  }
}

pub fn trickle(at: Vec2, press: Press) { session.scatter(at, trickle_size, press) }
