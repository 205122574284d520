// A card beside the pointer that says what's under it, and a mark where the keys have put it.
import widgets/floating
import ./hand
import ./pointer
import ./reading { Reading, reading_at }
import ./session
import ./viewport

pub live card: Reading? = if pointer.pixel is some(pixel)
    and viewport.camera.shows(pixel)
    and hand.hold is none {
  reading_at(session.timeline.shown(), viewport.camera.to_section(pixel))
} else {
  none
}

pub view Probe() {
  pixel = pointer.pixel else return

  if not viewport.camera.shows(pixel) { return }

  <i
    id="spot"
    class.crosshair={pointer.is_on_keys}
    style.left="{F64(pixel.x)}px"
    style.top="{F64(pixel.y)}px"
  ></i>
  if @card is some(found) {
    <floating.Panel
      id="probe"
      anchor={:element("#spot")}
      placement={floating.Placement { side: :top, align: :center, gap: 22 }}
      popup_class="bare"
    >
      <div class="probe">
        <b>{found.title}</b>
        for i, detail in found.details key i { <span>{detail}</span> }
      </div>
    </floating.Panel>
  }
}
