// The card has to agree with the picture, so these read a pixel and then point at it.
import test_tabs { BrowserTab, css, wait }
import ./helpers { color, draw, is_pink, is_violet, open_reef, point }

with test_tabs

fn reef_of_year_1455() -> BrowserTab {
  tab = open_reef()
  wait(48s)
  tab.click("Pause")
  wait(3s)
  tab
}

fn card(tab: BrowserTab, x: Int, y: Int) -> List<Text> {
  point(tab, x, y)
  tab.texts(css(".probe *"))
}

test "a branch and a plate that are drawn over silt read as coral" {
  set_time_limit(20m)
  tab = reef_of_year_1455()
  draw(tab)
  expect is_pink(color(tab, 350, 238)) and is_violet(color(tab, 406, 278))
  expect card(tab, 350, 238)[0] == "Branching coral"
  expect card(tab, 406, 278)[0] == "Plate coral"
}
