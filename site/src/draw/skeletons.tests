import ../sim/helpers { run_for }
import ../sim/world { Ocean }

// A reef that lies bare, then grows, and then gets no more larvae, each for so many years.
fn reef_after(bare: Int, growing: Int, idle: Int) -> World {
  var world = World(1)
  for (years, spawning) in [(bare, false), (growing, true), (idle, false)] {
    run_for(edit world, years, ocean: Ocean { spawning })
  }

  world
}

// Each colony's color in the Age view, oldest first.
fn colors_by_age(world: World) -> List<Rgb> {
  ages = AgeScale(world.reef)
  List.filled_by(world.reef.colonies.size, id => Look(world, id).colored_by_age(world, ages).color)
}

fn is_blue(color: Rgb) -> Bool { color.b > 0.8 and color.r < 0.2 and color.g < 0.2 }

test "the oldest coral is blue in the Age view, though the reef began late" {
  expect is_blue(colors_by_age(reef_after(4500, 1000, 0))[0])
}

fn is_pale_yellow(color: Rgb) -> Bool { color.r > 0.9 and color.g > 0.9 and color.b < 0.4 }

test "whenever a reef grew, the Age view goes in order from blue to pale yellow" {
  set_time_limit(3m)
  colors = colors_by_age(reef_after(each(0, 4500), each(300, 2000), each(0, 20_000)))
  expect is_blue(colors[0]) and is_pale_yellow(colors[colors.size - 1])
  for k in 1..colors.size { expect colors[k].g >= colors[k - 1].g }
}
