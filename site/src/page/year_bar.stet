// The title, the year and how fast the years pass.
import icons { Icon }
import ../sim/world { World }
import ./clock { Speed }
import ./keys
import ./presses
import ./safeguards
import ./session

pub live heading = if session.is_looking_back {
  "Year {year_of(session.timeline.shown())} of {year_of(session.timeline.present)}"
} else {
  "Year {year_of(session.timeline.present)}"
}

fn year_of(world: World) -> Text { world.reef.year.with_commas() }

pub view YearBar() {
  <header>
    <hgroup>
      <h1>"Reef Under a Rising Sea"</h1>
      <p class="year" class.past={session.is_looking_back}>{@heading}</p>
    </hgroup>
    <div class="segmented" role="group" aria-label="Speed">
      for speed in Speed.all {
        <button
          class="icon"
          aria-label={speed.label}
          data-tip={speed.label}
          aria-pressed={clock.speed == speed}
          on.click={clock.set_speed(speed, presses.on_panel())}
        >
          match speed {
            :paused => <Icon name={icons.pause}/>
            :normal => <Icon name={icons.play}/>
            :fast => <Icon name={icons.fast_forward}/>
          }
        </button>
      }
    </div>
    <button
      class="icon ghost"
      aria-label="Start over"
      data-tip="Start over"
      on.click={safeguards.ask_to_start_over()}
    >
      <Icon name={icons.rotate_ccw}/>
    </button>
    <button
      class="icon ghost"
      aria-label="Help"
      data-tip="Things to try"
      on.click={keys.show_help()}
    >
      <Icon name={icons.circle_question_mark}/>
    </button>
  </header>
}
