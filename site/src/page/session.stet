// The world that the page is showing, and the settings that it runs and is seen under. Whatever
// changes the world comes through here.
import shading { Vec2 }
import ../draw/lenses { AgeScale, Lens }
import ../rules/kinds { Kind }
import ../sim/sea { Trend }
import ../sim/timeline { Timeline }
import ../sim/world { Ocean }
import ./presses { Press }

pub var timeline = new_timeline(Ocean { trend: :ice_ages })
pub var lens = Lens.natural

// How many times the world has been replaced by a new one.
pub var restarts = 0

// How many times someone has skipped to another year, which the picture has to draw afresh.
pub var jumps = 0

// Whether anyone has scattered or planted, or moved the sea, since the page was opened.
pub var has_sown = false
pub var has_moved_sea = false

pub live is_looking_back = @timeline.is_looking_back()
pub live ages = AgeScale(@timeline.present.reef)

fn new_timeline(ocean: Ocean) -> Timeline { Timeline(Random.below(1_000_000), ocean) }

pub fn start_over() {
  @timeline = new_timeline(@timeline.ocean)
  @restarts += 1
}

pub fn set_lens(chosen: Lens) { @lens = chosen }

pub fn pass_years(years: Size) { @timeline.pass_years(years) }

// A year past either end of the history goes to that end.
pub fn look_at(year: Int) {
  reached = year.clamp(0, @timeline.present.reef.year)
  if reached == @timeline.shown().reef.year { return }
  if not @is_looking_back { presses.spend_all() }
  @timeline.look_at(reached)
  @jumps += 1
}

pub fn set_trend(trend: Trend, press: Press) {
  set_ocean(Ocean { ..@timeline.ocean, trend }, press)
}

pub fn set_lime_supply(lime: Size, press: Press) {
  set_ocean(Ocean { ..@timeline.ocean, lime_per_year: lime }, press)
}

pub fn set_spawning(is_on: Bool, press: Press) {
  set_ocean(Ocean { ..@timeline.ocean, spawning: is_on }, press)
}

fn set_ocean(ocean: Ocean, press: Press) {
  if presses.admit_or_explain(press) { @timeline.set_ocean(ocean) }
}

pub fn move_sea(meters: F64, press: Press) {
  if not presses.admit_or_explain(press) { return }
  @has_moved_sea = true
  @timeline.move_sea(meters)
}

pub fn scatter(at: Vec2, kind: Kind?, count: Int, press: Press) {
  if not presses.admit_or_explain(press) { return }
  @has_sown = true
  @timeline.scatter(at, kind, count)
}

// Returns false if the press may not act, and fails with a Refusal if the place won't do.
pub fn plant(kind: Kind, x: Int, y: Int, press: Press) -> Bool {
  if not presses.admit_or_explain(press) { return false }
  @timeline.plant(kind, x, y)
  @has_sown = true
  true
}
