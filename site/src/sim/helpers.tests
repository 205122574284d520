// Steps that the tests of the simulation share.
import ../rules/reef { Reef }
import ./world { Ocean, World }

pub const ice_ages = Ocean { trend: :ice_ages }

// A held sea with no wild larvae.
pub const quiet = Ocean { spawning: false }

// Unless it's told otherwise, the sea is held, and there are wild larvae and the usual lime.
pub fn run_for(edit world: World, years: Int, ocean: Ocean = Ocean {}) {
  for _ in 0..years { world.pass_year(ocean) }
}

pub fn grown(seed: Int, years: Int, ocean: Ocean = Ocean {}) -> World {
  var world = World(seed)
  run_for(edit world, years, ocean: ocean)
  world
}

pub fn is_same(a: World, b: World) -> Bool {
  a.reef == b.reef and a.sea == b.sea and a.corals == b.corals and a.larvae == b.larvae
}

// The lime that's been supplied, that's dissolved and that's in skeletons.
pub fn ledger(reef: Reef) -> [Int; 3] { [reef.supplied, reef.dissolved, reef.lime_in_skeletons()] }

// How many colonies have died, and how many of those were left dry and smothered.
pub fn toll(reef: Reef) -> [Int; 3] {
  [
    reef.colonies.count(colony => colony.fate is not none),
    reef.colonies.count(colony => colony.fate == :stranded),
    reef.colonies.count(colony => colony.fate == :smothered),
  ]
}
