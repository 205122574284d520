// A card beside the pointer that says what's under it.
import ./hand
import ./reading { reading_at }
import ./session

pub view Probe() {
  pixel = hand.pointer else return
  found = reading_at(session.world, hand.camera.to_section(pixel)) else return

  if hand.held is none {
    <div
      class="probe"
      class.on-left={pixel.x > hand.camera.window.x / 2}
      class.below={pixel.y < 110}
      style.left="{F64(pixel.x)}px"
      style.top="{F64(pixel.y)}px"
    >
      <b>{found.title}</b>
      for i, detail in found.details key i { <span>{detail}</span> }
    </div>
  }
}
