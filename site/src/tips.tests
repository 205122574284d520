// A tip may cover other controls, but mustn't take their clicks.
import test_tabs { BrowserTab, css, role, wait }
import ./helpers { open_reef }

with test_tabs

fn open_paused(width: Int, height: Int) -> BrowserTab {
  tab = open_reef()
  tab.resize(width, height)
  tab.click("Pause")
  wait(500ms)
  tab
}

fn show_tip(tab: BrowserTab, control: Str) {
  tab.point_at(css("main"), 1.0, 1.0)
  tab.hover(control)
  wait(1s)
  expect tab.count(role(:tooltip)) == 1
}

// The mouse goes there in one step, whatever is in the way.
fn click_at(tab: BrowserTab, x: F64, y: F64) {
  tab.point_at(css("html"), x, y)
  tab.pointer_down()
  tab.pointer_up()
}

test "one click turns on Plant, though the tip of Mixed or Branching was showing" {
  set_time_limit(5m)
  (width, height) = each((1280, 720), (640, 1000))
  tab = open_paused(width, height)
  for kind in ["Mixed", "Branching"] {
    show_tip(tab, kind)
    plant = tab.bounding_box("Plant")
    click_at(tab, plant.x + plant.width / 2.0, plant.y + plant.height / 2.0)
    expect tab.is_checked("Plant")
    tab.click("Plant")
  }
}
