// A card beside the pointer that says what's under it.
import widgets/floating
import ./hand
import ./reading { reading_at }
import ./session

pub view Probe() {
  pixel = hand.pointer else return

  if not hand.camera.shows(pixel) { return }

  found = reading_at(session.world, hand.camera.to_section(pixel)) else return

  if hand.held is none {
    <i class="spot" style.left="{F64(pixel.x)}px" style.top="{F64(pixel.y)}px"></i>
    <floating.Panel
      id="probe"
      anchor={floating.element_before("probe")}
      placement={floating.Placement { side: :top, align: :center, gap: 22 }}
      popup_class="bare"
    >
      <div class="probe">
        <b>{found.title}</b>
        for i, detail in found.details key i { <span>{detail}</span> }
      </div>
    </floating.Panel>
  }
}
