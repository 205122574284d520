// A card beside the pointer that says what's under it, and a mark where the keys have put it.
import widgets/floating
import ./hand
import ./reading { Reading, reading_at }
import ./session

pub live card: Reading? = if hand.pointer is some(pixel)
    and hand.camera.shows(pixel)
    and hand.held is none {
  reading_at(session.timeline.shown(), hand.camera.to_section(pixel))
} else {
  none
}

pub view Probe() {
  pixel = hand.pointer else return

  if not hand.camera.shows(pixel) { return }

  <i
    id="spot"
    class.crosshair={hand.is_on_keys}
    style.left="{F64(pixel.x)}px"
    style.top="{F64(pixel.y)}px"
  ></i>
  if @card is some(found) {
    <floating.Panel
      id="probe"
      anchor={:element("#spot")}
      placement={floating.Placement { side: :top, align: :center, gap: 22 }}
      popup_class="bare"
    >
      <div class="probe">
        <b>{found.title}</b>
        for i, detail in found.details key i { <span>{detail}</span> }
      </div>
    </floating.Panel>
  }
}
