// What someone can do with only a keyboard.
import test_tabs { css }
import ./helpers { open_reef }

with test_tabs

test "the down arrow on the lime slider rations the lime, and leaves the sea alone" {
  set_time_limit(5m)
  tab = open_reef()
  tab.press_in("Lime supply", "down")
  expect tab.value("Lime supply") == "29" and tab.texts(css(".handle")) == ["0.0 m"]

  tab.press_in("Sea level", "down")
  expect tab.value("Lime supply") == "29" and tab.texts(css(".handle")) == ["−0.5 m"]
}

test "no shortcut takes a key from the lime slider" {
  set_time_limit(5m)
  tab = open_reef()
  for (key, lime) in [
    ("up", "16"), ("right", "16"), ("pageup", "18"), ("end", "30"),
    ("down", "14"), ("left", "14"), ("pagedown", "12"), ("home", "0"),
  ] {
    tab.type("Lime supply", "15")
    tab.press_in("Lime supply", key)
    expect (key, tab.value("Lime supply")) == (key, lime)
    expect tab.attribute("Ice ages", "aria-pressed") == "true"
  }
}
