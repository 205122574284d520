// The world that the page is showing, and the settings that it runs under.
import router
import shading { Vec2 }
import widgets/dialog
import ../draw/lenses { AgeScale, Lens }
import ../rules/kinds { Kind }
import ../rules/section
import ../sim/sea { Trend }
import ../sim/timeline { Timeline }
import ../sim/world { Ocean }
import ./presses { Press }
import ./refusals

pub table Speed | label: Str | years_a_second: F64 {
  paused        | "Pause"    | 0.0
  normal        | "Play"     | 30.0
  fast          | "Fast"     | 180.0
}

pub var timeline = new_timeline(Ocean { trend: :ice_ages })
pub var speed = Speed.normal
pub var lens = Lens.natural

// The kind of larva that a touch scatters, or none for all three.
pub var larva_kind: Kind? = none

// Whether a touch plants one colony of that kind instead.
pub var is_planting = false

// How many times the world has been replaced by a new one.
pub var restarts = 0

// How many times someone has skipped to another year, which the picture has to draw afresh.
pub var jumps = 0

pub live is_looking_back = @timeline.is_looking_back()
pub live ages = AgeScale(@timeline.present.reef)

// The part of a year that has passed since the world last moved.
pub var year_fraction = 0.0

var has_scattered = false
var has_moved_sea = false

pub live hint: Text? = if @is_looking_back {
  none
} else if @timeline.present.is_full() {
  some(edge_hint(@timeline.present.sea.meters))
} else {
  hint_for(@timeline.present.reef.year, @has_scattered, @has_moved_sea, @is_planting)
}

fn edge_hint(sea_meters: F64) -> Text {
  advice = if sea_meters < sea.highest {
    "Raise the sea, or start over."
  } else {
    "Start over for a new one."
  }

  "The reef has run out of room at the edge of the cutaway. {advice}"
}

expect edge_hint(44.5).ends_with("cutaway. Raise the sea, or start over.")
expect edge_hint(45.0).ends_with("cutaway. Start over for a new one.")

// Someone who would rather just watch is soon left in peace.
table hint_for(year: Int, scattered: Bool, moved_sea: Bool, planting: Bool) -> Text? {
  0..=1500 | false | _     | false => "Touch the water above the slope to scatter coral larvae."
  0..=1500 | false | _     | true  => "Touch the water above the slope to plant one coral."
  0..=3000 | true  | false | _     => "Now drag the sea's surface up or down."
  _        | _     | _     | _     => none
}

fn new_timeline(ocean: Ocean) -> Timeline { Timeline(Random.below(1_000_000), ocean) }

// A press that asked for a replay doesn't set the present running.
pub fn set_speed(chosen: Speed, press: Press) {
  if chosen == :paused or @is_looking_back or presses.admit_or_explain(press) { @speed = chosen }
}

pub fn set_lens(chosen: Lens) { @lens = chosen }

pub fn set_trend(trend: Trend, press: Press) {
  set_ocean(Ocean { ..@timeline.ocean, trend }, press)
}

pub fn set_lime_supply(lime: Size, press: Press) {
  set_ocean(Ocean { ..@timeline.ocean, lime_per_year: lime }, press)
}

pub fn set_spawning(is_on: Bool, press: Press) {
  set_ocean(Ocean { ..@timeline.ocean, spawning: is_on }, press)
}

pub fn set_larva_kind(kind: Kind?) {
  @larva_kind = kind
  if kind is none { @is_planting = false }
}

pub fn set_planting(is_on: Bool) {
  @is_planting = is_on
  if is_on and @larva_kind is none { @larva_kind = :branching }
}

fn set_ocean(ocean: Ocean, press: Press) {
  if presses.admit_or_explain(press) { @timeline.set_ocean(ocean) }
}

pub action start_over() {
  skip if running

  detail = "The island's flank will be bare again."
  if await dialog.confirm(
    "Start over?",
    detail: detail,
    accept: "Clear the reef",
    is_destructive: true,
  ) {
    @timeline = new_timeline(@timeline.ocean)
    @restarts += 1
  }
}

// Nothing is saved, so leaving the page loses the reef.
task guard_reef {
  run while @timeline.present.reef.has_skeleton()

  await router.ask_before_leaving("Leave the page? The reef will be lost.")
}

pub fn pass_time(seconds: F64) {
  @year_fraction += seconds * @speed.years_a_second
  years = @year_fraction.to_int() else panic("a frame is short")
  if years <= 0 { return }
  @year_fraction -= F64(years)
  is_replay = @timeline.is_looking_back()
  @timeline.pass_years(years)
  if is_replay and not @timeline.is_looking_back() { @speed = :paused }
}

// A year past either end of the history goes to that end.
pub fn look_at(year: Int) {
  @speed = :paused
  reached = year.clamp(0, @timeline.present.reef.year)
  if reached == @timeline.shown().reef.year { return }
  if not @is_looking_back { presses.spend_all() }
  @timeline.look_at(reached)
  @jumps += 1
}

pub fn back_to_now() { look_at(@timeline.present.reef.year) }

pub fn move_sea(meters: F64, press: Press) {
  if not presses.admit_or_explain(press) { return }
  @has_moved_sea = true
  @timeline.move_sea(meters)
}

pub fn scatter(at: Vec2, count: Int, press: Press) {
  if not presses.admit_or_explain(press) { return }
  @has_scattered = true
  @timeline.scatter(at, @larva_kind, count)
}

pub fn plant(at: Vec2, press: Press) {
  if not presses.admit_or_explain(press) { return }
  kind = @larva_kind else panic("Plant is on only while one kind is chosen")
  @timeline.plant(kind, cell_of(at.x), cell_of(at.y)) catch refusal {
    refusals.explain(kind, refusal)
    return
  }

  refusals.explain.stop()
  @has_scattered = true
}

fn cell_of(place: F32) -> Int {
  place.floor().to_int() else panic("the pointer is in the window")
}

pub fn scatter_everywhere(press: Press) {
  for x in 0..section.width by 8 {
    sea_level = @timeline.present.reef.sea_level
    if @timeline.present.reef.ground.tops[x] < sea_level {
      scatter(shading.vec2(F32(x), F32(sea_level)), 3, press)
    }
  }
}
