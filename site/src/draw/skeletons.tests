import ../sim/world { Ocean }

// A reef that lies bare, then grows, and then gets no more larvae, each for so many years.
fn reef_after(bare: Int, growing: Int, idle: Int) -> World {
  var world = World(1)
  for (years, spawning) in [(bare, false), (growing, true), (idle, false)] {
    for _ in 0..years { world.pass_year(Ocean { spawning }) }
  }

  world
}

// Each colony's color in the Age view, oldest first.
fn colors_by_age(world: World) -> List<Rgb> {
  List.filled_by(world.reef.colonies.size, id => Look(world, id).colored_by_age(world).color)
}

fn is_blue(color: Rgb) -> Bool { color.b > 0.8 and color.r < 0.2 and color.g < 0.2 }

test "the oldest coral is blue in the Age view, though the reef began late" {
  expect is_blue(colors_by_age(reef_after(4500, 1000, 0))[0])
}
