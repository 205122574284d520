// What someone can do with only a keyboard.
import test_tabs { BrowserTab, css, wait }
import ./helpers { lime_in_skeletons, open_bare_reef, open_reef, point }

with test_tabs

test "the down arrow on the lime slider rations the lime, and leaves the sea alone" {
  set_time_limit(5m)
  tab = open_reef()
  tab.press_in("Lime supply", "down")
  expect tab.value("Lime supply") == "29" and tab.texts(css(".handle")) == ["0.0 m"]

  tab.press_in("Sea level", "down")
  expect tab.value("Lime supply") == "29" and tab.texts(css(".handle")) == ["−0.5 m"]
}

test "no shortcut takes a key from the lime slider" {
  set_time_limit(5m)
  tab = open_reef()
  for (key, lime) in [
    ("up", "16"), ("right", "16"), ("pageup", "18"), ("end", "30"),
    ("down", "14"), ("left", "14"), ("pagedown", "12"), ("home", "0"),
  ] {
    tab.type("Lime supply", "15")
    tab.press_in("Lime supply", key)
    expect (key, tab.value("Lime supply")) == (key, lime)
    expect tab.attribute("Ice ages", "aria-pressed") == "true"
  }
}

fn press_times(tab: BrowserTab, key: Str, times: Int) {
  for _ in 0..times { tab.press(key) }
}

// The keys' pointer begins in the middle of the picture, at (320, 185), and steps by 10 pixels.
test "the keys point at a place, read its card and scatter larvae there" {
  set_time_limit(5m)
  tab = open_bare_reef()
  tab.click("Hold")
  tab.click("Plate")
  press_times(tab, "shift+right", 11)
  press_times(tab, "shift+down", 10)
  expect tab.texts(css(".probe *"))
    == ["13.8 m deep", "Light 33%, surf 3%", "Suits domed and plate larvae"]
  tab.press("s")
  wait(5s)
  expect lime_in_skeletons(tab) > 0 and tab.texts(css(".handle")) == ["0.0 m"]

  expect tab.is_visible(css(".crosshair"))
  tab.press("escape")
  expect tab.count(css(".crosshair")) == 0 and tab.count(css(".probe")) == 0
}

test "the keys take over the mouse's pointer, and give it back" {
  set_time_limit(5m)
  tab = open_reef()
  point(tab, 560, 300)
  tab.press("shift+up")
  expect tab.texts(css(".probe b")) == ["15.0 m deep"] and tab.count(css(".crosshair")) == 1
  point(tab, 560, 270)
  expect tab.texts(css(".probe b")) == ["10.0 m deep"] and tab.count(css(".crosshair")) == 0
}

// Zoomed in by half, the sea is 160 pixels down when the view is at the section's floor, and 345
// when it's at the top.
test "zoomed in, the keys reach all four sides of the section" {
  set_time_limit(10m)
  tab = open_bare_reef()
  tab.click("Pause")
  tab.press("=")
  for (key, sea_y) in [("shift+up", 345.0), ("shift+down", 160.0)] {
    press_times(tab, key, 56)
    handle = tab.bounding_box(css(".handle"))
    expect (handle.y + handle.height / 2.0).round() == sea_y
  }

  press_times(tab, "shift+up", 10)
  press_times(tab, "shift+right", 48)
  expect tab.texts(css(".probe span")).last() == "Nothing can settle this near the edge"

  // Just under the highest sea, there is rock only within a few steps of the left side.
  press_times(tab, "up", 90)
  press_times(tab, "shift+up", 46)
  press_times(tab, "shift+down", 8)
  press_times(tab, "shift+left", 96)
  expect tab.count(css(".probe")) == 0
  press_times(tab, "shift+right", 8)
  expect tab.count(css(".probe")) == 1
}

test "in a small window, the help opens at its top" {
  set_time_limit(5m)
  tab = open_reef()
  tab.resize(390, 600)
  tab.press("?")
  wait(500ms)
  expect tab.bounding_box(css(".help h2")).y > 0.0
  expect tab.bounding_box(css(".help")).width <= 390.0
}

test "the keyboard moves the sea, scatters larvae, pauses and shows the help" {
  set_time_limit(5m)
  tab = open_bare_reef()
  for key in ["up", "up", "up", "down", "l"] { tab.press(key) }
  wait(8s)
  expect tab.texts(css(".handle")) == ["+1.0 m"] and lime_in_skeletons(tab) > 0
  tab.press("p")
  expect tab.attribute("Pause", "aria-pressed") == "true"
  tab.press("?")
  expect tab.is_visible("Things to try")
}
