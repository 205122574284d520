// What the pointer does to the picture.
import shading { Vec2, vec2 }
import ../camera { Camera }
import ../sim/sea
import ./session

// A press this many pixels from the sea's surface takes hold of it.
const sea_grip: F32 = 9

pub type Tool = scatter | move_sea

pub var camera = Camera()

// Where the pointer is in the window, while it's over the picture.
pub var pointer: Vec2? = none
pub var held: Tool? = none

// The tool that's in use, or else the one that a press would pick up.
pub live tool = @held else tool_at(@pointer else Vec2.zero())

pub live sea_y = @camera.to_window(vec2(0, F32(sea.to_cells(session.world.sea.meters)))).y

fn tool_at(pixel: Vec2) -> Tool {
  if (pixel.y - @sea_y).abs() < sea_grip { :move_sea } else { :scatter }
}

fn place_of(event: PointerEvent) -> Vec2 { vec2(F32(event.x), F32(event.y)) }

pub fn resize(window: Vec2) { @camera.resize(window) }

pub fn press(event: PointerEvent) {
  @pointer = place_of(event)
  @held = tool_at(place_of(event))
  if @held == :scatter { session.scatter(@camera.to_section(place_of(event)), 24) }
}

pub fn move(event: PointerEvent) {
  @pointer = place_of(event)
  if @held == :move_sea { drag_sea_to(F32(event.y)) }
}

pub fn lift() { @held = none }

pub fn drag_sea_to(y: F32) {
  session.move_sea(sea.to_meters(@camera.to_section(vec2(0, y)).y))
}

task keep_scattering {
  run while @held == :scatter

  loop {
    await sleep(40ms)
    if @pointer is some(pixel) { session.scatter(@camera.to_section(pixel), 3) }
  }
}
