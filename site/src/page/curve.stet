// The chart of the sea's history, which is also the way to look back at any year.
import icons { Icon }
import ../draw/lenses
import ../sim/sea { Sea }
import ../sim/stands { Span }
import ./chart { across, down }
import ./clock
import ./gauge { signed }
import ./keys
import ./probe
import ./session
import ./year_bar

live present = Size(session.timeline.present.reef.year)
live shown = session.timeline.shown().reef.year

// Charting reads every year, so while they pass, it waits until there are a thousandth more.
live charted_year = if clock.speed == :paused or session.is_looking_back {
  @present
} else {
  @present - @present % (@present / 1000 + 1)
}

pub view Curve() {
  var is_open = true

  <section class="curve" class.unfolded={@is_open}>
    <header>
      <button class="plain" aria-expanded={@is_open} on.click={@is_open = not @is_open}>
        <Icon name={if @is_open { icons.chevron_down } else { icons.chevron_right }}/>
        "The sea's history"
      </button>
      if @is_open { <span class="legend"><i></i>"Stand: 300+ still years"</span> }
    </header>
    if @is_open { <Plot/> }
  </section>
}

view Plot() {
  var is_held = false
  var line = ""
  var stands = List<Span>()

  task rechart {
    restart on session.restarts, @charted_year

    @line = points(session.timeline.present.seas)
    @stands = session.timeline.present.stands.spans()
  }

  fn follow(event: PointerEvent) {
    if @is_held {
      clock.pause_at(chart.year_at(event.x, event.width, @present))
    }
  }

  <div
    class="plot"
    role="slider"
    tabindex="0"
    aria-label="Year shown"
    aria-valuemin="0"
    aria-valuemax={@present}
    aria-valuenow={@shown}
    aria-valuetext={year_bar.heading}
    data-tip="Click, drag or press ← to look back"
    on.pointerdown={
      @is_held = event.button == 0
      follow(event)
    }
    on.pointermove={follow(event)}
    on.pointerup={@is_held = false}
    on.pointercancel={@is_held = false}
    on.keydown={keys.key_down_on_curve(event)}
  >
    for stand in @stands key stand.first {
      <i
        class="stand"
        style.left="{across(stand.first, @present)}%"
        style.width="{across(stand.last - stand.first, @present)}%"
      ></i>
    }
    for meters in -15..=45 by 15 {
      <span class="height" style.top="{down(F64(meters))}%">{signed(F64(meters), 0)}</span>
    }
    for i, year in chart.round_years(@present) key i {
      <span class="date" style.left="{across(year, @present)}%">
        if year == 0 { "Year 0" } else { {year.with_commas()} }
      </span>
    }
    <svg viewBox="0 0 100 100" preserveAspectRatio="none" aria-hidden="true">
      if session.lens == :age { <AgeColors/> }
      if @present > 0 {
        <polyline points={@line} class.aged={session.lens == :age}/>
      }
    </svg>
    if probe.card?.year is some(year) {
      <i class="built" style.left="{across(year, @present)}%"><b>{year.with_commas()}</b></i>
    }
    <i
      class="cursor"
      class.past={session.is_looking_back}
      style.left="{across(@shown, @present)}%"
    ></i>
  </div>
}

// The Age view's colors don't blend as a gradient's do, so it takes a good many stops.
view AgeColors() {
  <linearGradient
    id="ages"
    gradientUnits="userSpaceOnUse"
    x1={across(session.ages.first, @present)}
    x2={across(session.ages.last, @present)}
  >
    for percent in 0..=100 by 10 {
      color = lenses.age_color(F32(percent) / 100).to_srgb() * 255
      <stop offset="{percent}%" stop-color="rgb({F64(color.r)} {F64(color.g)} {F64(color.b)})"/>
    }
  </linearGradient>
}

fn points(seas: [Sea]) -> Text {
  chart.turning_years(seas)
    .map(year => "{across(year, seas.size - 1).to_fixed(2)},{down(seas[year].meters).to_fixed(2)}")
    .join(" ")
}
