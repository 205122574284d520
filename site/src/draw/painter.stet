// Draws a world. It holds nothing that it can't get from the world again, so losing the GPU loses
// none of the reef.
import browser
import graphics { Frame, RenderPass }
import shading
import ../camera { Camera }
import ../sim/sea
import ../sim/world { World }
import ./backdrop { Backdrop }
import ./fish { Shoal }
import ./greenery { Greenery }
import ./lenses { AgeScale, Lens, TintMap }
import ./scene { Scene }
import ./skeletons { Skeletons }
import ./specks
import ./spray { Spray }
import ./tiles { Tiles }
import ./whale

pub type Painter {
  backdrop: Backdrop,
  tiles: Tiles,
  skeletons: Skeletons,
  tints: TintMap,
  greenery: Greenery,
  shoal: Shoal,
  spray: Spray,
  time: F64 = 0.0,
}

pub fn Painter.new(world: World) -> Painter {
  Painter {
    backdrop: Backdrop(),
    tiles: Tiles(),
    skeletons: Skeletons(),
    tints: TintMap(),
    greenery: Greenery(world),
    shoal: Shoal(),
    spray: Spray(),
  }
}

// Has to come before `update` whenever the world has skipped to another year, so that nothing of
// the last one lingers.
pub fn Painter.jump_to(edit self, world: World) {
  @skeletons.jump_to(world)
  @tints.forget()
  @greenery = Greenery(world)
  @shoal = Shoal()
}

// Catches up with the world, after `seconds` have passed on the viewer's clock.
pub fn Painter.update(edit self, world: World, lens: Lens, seconds: F32) {
  @time += seconds
  @backdrop.update(world)
  @tiles.update(world.reef)
  @tints.update(world.reef, lens, seconds)
  @skeletons.update(world, seconds)
  @greenery.update(world, seconds)
  @shoal.update(world, seconds)
}

pub fn Painter.draw(
  self,
  canvas: HTMLCanvasElement,
  world: World,
  lens: Lens,
  ages: AgeScale,
  camera: Camera,
) {
  frame = Frame.new(canvas)
  shown = camera.for_drawing()
  scene = Scene {
    time: F32(@time),
    sea_level: F32(sea.to_cells(world.sea.meters)),
    pixel: shown.size.x / F32(frame.width),
  }

  frame.render_to_screen(shading.black, (edit pass) => {
    pass.camera = shown
    pass.fill(pixel => @backdrop.color_at(scene, @tiles, pixel.position_2d()))
    whale.draw(edit pass, scene, @backdrop)
    @shoal.draw(edit pass, scene, @backdrop)
    if lens.tints_water() { @tint_water(edit pass, scene) }
    @greenery.draw(edit pass, scene, @backdrop)
    @skeletons.draw(edit pass, world, lens, ages, scene, @tiles)
    specks.draw(edit pass, scene, world.larvae.adrift)
    specks.draw_arrivals(edit pass, world.reef, world.corals.planted)
    @spray.draw(edit pass, scene, @backdrop)
  })
}

fn Painter.tint_water(self, edit pass: RenderPass, scene: Scene) {
  pass.fill_with_alpha(:alpha, pixel => {
    at = pixel.position_2d()
    @tints.color_at(at).with_alpha(@backdrop.open_water(scene, at) * 0.96)
  })
}
