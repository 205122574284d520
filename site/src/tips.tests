// The controls' tips. One may cover other controls, but mustn't take their clicks.
import test_tabs { BrowserTab, css, role, wait }
import ./helpers { Press, open_reef }

with test_tabs

fn open_paused(width: Int, height: Int) -> BrowserTab {
  tab = open_reef()
  tab.resize(width, height)
  tab.click("Pause")
  wait(500ms)
  tab
}

fn show_tip(tab: BrowserTab, control: Str) {
  tab.point_at(css("main"), 1.0, 1.0)
  tab.hover(control)
  wait(1s)
  expect tab.count(role(:tooltip)) == 1
}

// The mouse goes there in one step, whatever is in the way.
fn click_at(tab: BrowserTab, x: F64, y: F64) { Press.mouse(css("html"), x, y).make(tab) }

test "one click turns on Plant, though the tip of Mixed or Branching was showing" {
  set_time_limit(5m)
  (width, height) = each((1280, 720), (640, 1000))
  tab = open_paused(width, height)
  for kind in ["Mixed", "Branching"] {
    show_tip(tab, kind)
    plant = tab.bounding_box("Plant")
    click_at(tab, plant.x + plant.width / 2.0, plant.y + plant.height / 2.0)
    expect tab.is_checked("Plant")
    tab.click("Plant")
  }
}

// The buttons with words are read from the page, so that any new one is tried too.
fn controls(tab: BrowserTab) -> List<Text> {
  icons: List<Text> = ["Pause", "Play", "Fast", "Start over", "Help"]
  buttons = icons + tab.texts(css(".setting button"))
  found = buttons.map(name => role(:button, name))
    + ["Plant", "Wild larvae"].map(name => role(:switch, name))
    + [css("[type=range]"), css(".plot")]
  expect found.size == tab.count(css(":not(label)[data-tip]"))
  found
}

test "whichever tip is showing, a click reaches each control that lies under it" {
  set_time_limit(20m)
  (width, height) = each((1280, 720), (640, 1000))
  tab = open_paused(width, height)
  places = controls(tab).map(control => (control, tab.bounding_box(control)))
  var clicks = 0
  for (owner, _) in places {
    show_tip(tab, owner)
    tip = tab.bounding_box(role(:tooltip))
    for (control, box) in places {
      (left, right) = (max(box.x, tip.x), min(box.x + box.width, tip.x + tip.width))
      (top, bottom) = (max(box.y, tip.y), min(box.y + box.height, tip.y + tip.height))
      if right - left < 6.0 or bottom - top < 6.0 { continue }
      show_tip(tab, owner)
      click_at(tab, (left + right) / 2.0, (top + bottom) / 2.0)
      expect (owner, control, tab.is_focused(control)) == (owner, control, true)
      expect tab.attribute(control, "aria-pressed") != "false"
      clicks += 1

      // A click on the curve looks back, which would lock some of the others.
      tab.press_in("Year shown", "end")
    }
  }

  expect clicks > 20
}

test "the Age view's tip says that a colony has the color of the year it settled" {
  set_time_limit(5m)
  tab = open_reef()
  tab.hover("Age")
  wait(1s)
  expect tab.has_text(role(:tooltip), "One color for each colony, by the year it settled")
}

test "each control in the panel shows its tip when Tab comes to it" {
  set_time_limit(5m)
  tab = open_reef()
  tab.focus("Sea level")
  for _ in 0..tab.count(css(".panel :is(button, input)")) {
    tab.press("tab")
    wait(500ms)
    expect tab.count(role(:tooltip)) == 1
  }
}
