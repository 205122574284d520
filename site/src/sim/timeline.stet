// The world, and the year of it that's being shown. The page reaches the world only through this.
import shading { Vec2 }
import ../rules/kinds { Kind }
import ../rules/section { Spot }
import ./planting { Seedling }
import ./world { Ocean, World }

pub type Timeline { pub readonly present: World, pub readonly ocean: Ocean, past: World? = none }
  // `World.pass_year` needs this of the present, and says why. The past is never run on.
  claim @present.had_no_dry_crown()
  // The past that shows is this world's own.
  claim if @past is some(world) { @present.remembers(world) }
  // While the past shows, nothing changes the present, or what it runs under.
  claim every method {
    if old @is_looking_back() { identical(@present, old @present) and @ocean == old @ocean }
  }

pub fn Timeline.new(seed: Int, ocean: Ocean) -> Timeline {
  Timeline { present: World(seed), ocean }
}

pub fn Timeline.is_looking_back(self) -> Bool { @past is not none }

pub fn Timeline.shown(self) -> read World {
  if @past is some(world) { world } else { @present }
}

// This year, or any later one, shows the present.
pub fn Timeline.look_at(edit self, year: Size) {
  claim identical(@present, old @present) and @ocean == old @ocean
  claim @shown().reef.year == min(year, @present.reef.year)
  claim @is_looking_back() == (year < @present.reef.year)

  @past = if year < @present.reef.year { @present.as_of(year) } else { none }
}

// In the past, this replays them, and stops at the present.
pub fn Timeline.pass_years(edit self, years: Size) {
  spec reached = old @shown().reef.year + years
  claim @shown().reef.year
    == if old @is_looking_back() { min(reached, @present.reef.year) } else { reached }

  if @is_looking_back() {
    if years > 0 { @look_at(@shown().reef.year + years) }
    return
  }

  for _ in 0..years { @present.pass_year(@ocean) }
}

// The sea stays where it's put.
pub fn Timeline.move_sea(edit self, meters: F64) {
  if @is_looking_back() { return }
  @ocean.trend = :steady
  @present.move_sea(meters)
}

pub fn Timeline.scatter(edit self, at: Vec2, kind: Kind?, count: Int) {
  if not @is_looking_back() { @present.scatter(at, kind, count) }
}

// Plants one colony below the cell at (x, y), or fails with a Refusal. It takes a year, since the
// one that's showing has ended, perhaps under another sea.
pub fn Timeline.plant(edit self, kind: Kind, x: Int, y: Int) {
  spec was = old @present
  spec has_place = any spot: Spot {
    planting.is_landing(was.reef.ground, x, y, spot)
      and was.prospect(old @ocean).suits(kind, spot, was.reef.ground, was.bed)
  }

  claim fails == (not old @is_looking_back() and not has_place)
  claim if fails { identical(self, old self) }
  claim @ocean == old @ocean
  claim if succeeds and not old @is_looking_back() {
    @present.reef.year == was.reef.year + 1 and any spot: Spot {
      planting.is_landing(was.reef.ground, x, y, spot)
        and @present.reef.ground.at(spot)
          == :skeleton(was.reef.colonies.size, kind, @present.reef.year)
    }
  }

  // A press lets go no larvae, and any second colony comes of one that was already adrift.
  claim @present.larvae.adrift.size <= was.larvae.adrift.size
  claim @present.colonies_and_larvae() <= was.colonies_and_larvae() + 1

  if @is_looking_back() { return }
  spot = planting.landing(@present.reef.ground, x, y)
  @present.prospect(@ocean).check(kind, spot, @present.reef.ground, @present.bed)
  @present.pass_year(@ocean, seedling: Seedling { kind, spot })
}

pub fn Timeline.set_ocean(edit self, ocean: Ocean) {
  if not @is_looking_back() { @ocean = ocean }
}
