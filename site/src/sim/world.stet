// The whole simulation, which moves a year at a time.
import ../rules/reef { Reef }
import ./island

pub type World { pub readonly reef: Reef }

pub fn World.new() -> World { World { reef: Reef.new(island.bedrock, 160) } }
