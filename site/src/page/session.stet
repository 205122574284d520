// The world that the page is showing, and the settings that it runs under.
import shading { Vec2 }
import ../sim/world { Ocean, World }

pub table Speed | label: Str | years_a_second: F64 {
  paused        | "Pause"    | 0.0
  normal        | "Play"     | 30.0
  fast          | "Fast"     | 180.0
}

pub var world = World(1)
pub var ocean = Ocean { trend: :ice_ages }
pub var speed = Speed.normal

// The part of a year that has passed since the world last moved.
pub var year_fraction = 0.0

pub fn pass_time(seconds: F64) {
  @year_fraction += seconds * @speed.years_a_second
  while @year_fraction >= 1.0 {
    @world.pass_year(@ocean)
    @year_fraction -= 1.0
  }
}

// The sea stays where it's put.
pub fn move_sea(meters: F64) {
  @ocean.trend = :steady
  @world.move_sea(meters)
}

pub fn scatter(at: Vec2, count: Int) { @world.scatter(at, none, count) }
