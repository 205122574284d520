// The page.
import browser
import gpu
import graphics
import shading { vec2 }
import ./camera { Camera }
import ./draw/painter { Painter }
import ./sim/world { Ocean, World }

var screen: HTMLCanvasElement? = none
var has_gpu: Bool? = none

// A browser may take its GPU away, as after a long sleep, and then have none for a while.
task find_gpu {
  loop {
    @has_gpu = await gpu.start()
    if @has_gpu == true {
      await gpu.lost()
      @has_gpu = none
    }

    await sleep(2s)
  }
}

task play {
  run while @has_gpu == true and @screen is some(canvas)

  var last_frame = await Window.next_frame()
  var world = World(1), painter = Painter(), camera = Camera()
  loop {
    now = await Window.next_frame()
    graphics.resize_to_display(canvas)
    camera.resize(vec2(F32(canvas.client_width), F32(canvas.client_height)))
    while F64(world.reef.year) < now * 0.04 { world.pass_year(Ocean { trend: :ice_ages }) }
    painter.update(world, F32((now - last_frame) / 1000.0))
    last_frame = now
    painter.draw(canvas, world, camera)
  }
}

view Page() {
  <main>
    <canvas
      role="img"
      aria-label="A cutaway of an island's flank and the reef that grows on it."
      on.mount={@screen = element}
    ></canvas>
    if @has_gpu == false { <p>"This page needs WebGPU."</p> }
  </main>
}
