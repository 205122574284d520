// The canvas, and the task that runs the world and draws it on each frame.
import browser
import gpu
import graphics
import shading { vec2 }
import ../draw/painter { Painter }
import ./clock
import ./hand
import ./pointer
import ./session
import ./viewport

var screen: HTMLCanvasElement? = none
var has_gpu: Bool? = none

// A browser may take its GPU away, as after a long sleep, and then have none for a while.
task find_gpu {
  loop {
    @has_gpu = await gpu.start()
    if @has_gpu == true {
      await gpu.lost()
      @has_gpu = none
    }

    await sleep(2s)
  }
}

task play {
  run while @has_gpu == true and @screen is some(canvas)
  restart on session.restarts

  var painter = Painter(session.timeline.shown()), jumps_drawn = session.jumps
  var last_frame = await Window.next_frame()
  loop {
    // A hidden tab gets no frames, so the gap is limited.
    now = await Window.next_frame()
    seconds = min((now - last_frame) / 1000.0, 0.25)
    last_frame = now
    clock.pass_time(seconds)

    graphics.resize_to_display(canvas, most_pixels: 3_000_000)
    viewport.resize(vec2(F32(canvas.client_width), F32(canvas.client_height)))
    if jumps_drawn != session.jumps { painter.jump_to(session.timeline.shown()) }
    jumps_drawn = session.jumps
    painter.update(session.timeline.shown(), session.lens, F32(seconds))
    painter.draw(canvas, session.timeline.shown(), session.lens, session.ages, viewport.camera)
  }
}

pub view Picture() {
  <canvas
    class={if hand.tool is some(tool) { "tool-{tool.name}" } else { "" }}
    role="img"
    aria-label="A cutaway of an island's flank and the reef that grows on it."
    on.mount={@screen = element}
    on.pointerdown={hand.pointer_down(event)}
    on.pointermove={hand.pointer_move(event)}
    on.pointerup={hand.pointer_up(event)}
    on.pointercancel={hand.pointer_cancel(event)}
    on.pointerleave={pointer.leave(event)}
    on.wheel.prevent={viewport.turn_wheel(event)}
  ></canvas>
  if @has_gpu == false { <p class="alert no-gpu">"This page needs WebGPU."</p> }
}
