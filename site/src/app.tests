// What the picture shows.
import test_tabs { BrowserTab, TestColor, css, open_tab, wait }
import ./helpers {
  brightness, color, colors, drag_handle_to, drag_surface_to, draw, is_gold, is_pink, is_rock,
  is_silt, is_sky, is_violet, is_water, open_reef, run_to,
}

with test_tabs

test "the first screen shows sky, sea and bare rock, and the sea follows a drag" {
  set_time_limit(20m)
  tab = open_reef()
  draw(tab)
  expect is_sky(color(tab, 500, 222)) and is_water(color(tab, 500, 238))
  expect is_water(color(tab, 400, 268)) and is_rock(color(tab, 400, 290))

  drag_surface_to(tab, 20.0)
  draw(tab)
  expect is_sky(color(tab, 500, 142)) and is_water(color(tab, 500, 158))
  expect tab.texts(css(".handle")) == ["+20.0 m"]
}

test "left alone, the slope grows branching, domed and plate corals, from the top down" {
  set_time_limit(20m)
  tab = open_reef()
  wait(30s)
  draw(tab)
  expect colors(tab, (260, 230), (340, 250), 5).count(is_pink) > 8
  expect colors(tab, (340, 245), (410, 275), 5).count(is_gold) > 4
  expect colors(tab, (390, 270), (460, 300), 4).count(is_violet) > 4

  // By age, the first corals in the shallows turn blue or violet.
  expect not colors(tab, (260, 230), (320, 245), 5).any(is_violet)
  tab.click("Age")
  draw(tab)
  expect colors(tab, (260, 230), (320, 245), 5).any(is_violet)
}

test "a browser with no GPU is told so" {
  expect open_tab("/").is_visible("This page needs WebGPU.")
}

test "the lenses show light, surf and habitat at each depth" {
  set_time_limit(20m)
  tab = open_reef()
  tab.click("Light")
  draw(tab)
  expect is_gold(color(tab, 600, 245)) and color(tab, 600, 352).g < 30
  tab.click("Surf")
  draw(tab)
  expect color(tab, 600, 236).r > 210 and color(tab, 600, 290).g < 50
  tab.click("Habitat")
  draw(tab)
  expect is_pink(color(tab, 600, 245)) and is_violet(color(tab, 600, 298))
  expect is_sky(color(tab, 500, 222)) and is_rock(color(tab, 400, 290))
}

fn shows_living_branches(tab: BrowserTab) -> Bool {
  colors(tab, (345, 228), (405, 252), 3).any(c => is_pink(c) and c.r > 245)
}

// The sea is out of the way, so that nothing in these places moves.
test "a stranded reef dulls, and keeps its skeletons and silt, even if the GPU is lost" {
  set_time_limit(20m)
  tab = open_reef()
  wait(30s)
  draw(tab)
  expect shows_living_branches(tab)
  tab.set_gpu_drawing(false)
  drag_handle_to(tab, -15.0)
  wait(1s)
  tab.click("Pause")
  wait(12s)
  draw(tab)
  before = colors(tab, (320, 238), (360, 250), 2)
  expect before.count(is_pink) > 10 and before.count(is_silt) > 10
  expect not shows_living_branches(tab)

  tab.lose_gpu(missing_for: 1s)
  wait(2500ms)
  draw(tab)
  for k, after in colors(tab, (320, 238), (360, 250), 2) { expect after == before[k] }
}

fn mean_brightness(found: [TestColor]) -> Int { found.sum(brightness) / found.size }

test "zoomed out, a living reef is plainly brighter than a drowned one, which keeps its colors" {
  set_time_limit(20m)
  tab = open_reef()
  run_to(tab, 5190)
  wait(5s)
  draw(tab)
  living = colors(tab, (30, 60), (95, 85), 2).filter(c => is_pink(c) and c.r > 245)
  domes = colors(tab, (220, 200), (400, 215), 5).filter(c => c.g > c.b + 25)
  branches = colors(tab, (400, 195), (490, 245), 4).filter(c => c.r > c.g + 55 and c.b > c.g)
  plates = colors(tab, (400, 255), (490, 300), 3).filter(c => c.b > 140 and c.b > c.r + 50)
  expect living.size > 20 and domes.size > 40 and branches.size > 40 and plates.size > 40
  for drowned in [domes, branches, plates] {
    expect mean_brightness(living) > mean_brightness(drowned) * 3 / 2
  }
}
