// How fast the years pass, and skipping to another.
import ./presses { Press }
import ./session

pub table Speed | label: Str | years_a_second: F64 {
  paused        | "Pause"    | 0.0
  normal        | "Play"     | 30.0
  fast          | "Fast"     | 180.0
}

pub var speed = Speed.normal

// The part of a year that has passed since the world last moved.
var year_fraction = 0.0

// A press that asked for a replay doesn't set the present running.
pub fn set_speed(chosen: Speed, press: Press) {
  if chosen == :paused or session.is_looking_back or presses.may_act(press) { @speed = chosen }
}

// A replay pauses when it reaches the present.
pub fn pass_time(seconds: F64) {
  @year_fraction += seconds * @speed.years_a_second
  years = @year_fraction.to_int() else panic("a frame is short")
  if years <= 0 { return }
  @year_fraction -= F64(years)
  is_replay = session.is_looking_back
  session.pass_years(years)
  if is_replay and not session.is_looking_back { @speed = :paused }
}

pub fn pause_at(year: Int) {
  @speed = :paused
  session.look_at(year)
}

pub fn back_to_now() { pause_at(session.timeline.present.reef.year) }
