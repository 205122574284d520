// Draws a world. It holds nothing that it can't get from the world again, so losing the GPU loses
// none of the reef.
import browser
import graphics { Frame }
import shading
import ../camera { Camera }
import ../sim/world { World }
import ./backdrop { Backdrop }
import ./scene { Scene }

pub type Painter { backdrop: Backdrop }

pub fn Painter.new() -> Painter { Painter { backdrop: Backdrop() } }

pub fn Painter.draw(edit self, canvas: HTMLCanvasElement, world: World, camera: Camera, time: F32) {
  @backdrop.update(world)

  frame = Frame.new(canvas)
  shown = camera.for_drawing()
  scene = Scene {
    time,
    sea_level: F32(world.reef.sea_level),
    pixel: shown.size.x / F32(frame.width),
  }

  frame.render_to_screen(shading.black, (edit pass) => {
    pass.camera = shown
    pass.fill(pixel => @backdrop.color_at(scene, pixel.position_2d()))
  })
}
