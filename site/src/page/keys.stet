// The keyboard's commands, and the help that lists them.
import shading { vec2 }
import widgets/dialog { Dialog }
import widgets/shortcuts { Command }
import ./clock
import ./pointer
import ./presses
import ./session
import ./sowing
import ./viewport

type Action =
  | raise_sea
  | lower_sea
  | step(across: F32, down: F32)
  | hide_pointer
  | sow
  | scatter
  | pause
  | zoom_in
  | zoom_out
  | help

const commands: List<Command<Action>> = [
  Command { id: :raise_sea, label: "Raise the sea", keys: "up" },
  Command { id: :lower_sea, label: "Lower the sea", keys: "down" },
  Command { id: :step(-1, 0), label: "Move the pointer left", keys: "shift+left" },
  Command { id: :step(1, 0), label: "Move the pointer right", keys: "shift+right" },
  Command { id: :step(0, -1), label: "Move the pointer up", keys: "shift+up" },
  Command { id: :step(0, 1), label: "Move the pointer down", keys: "shift+down" },
  Command { id: :hide_pointer, label: "Hide the pointer and its card", keys: "escape" },
  Command { id: :sow, label: "Scatter larvae at the pointer, or plant below it", keys: "s" },
  Command { id: :scatter, label: "Scatter larvae everywhere", keys: "l" },
  Command { id: :pause, label: "Pause or play", keys: "p" },
  Command { id: :zoom_in, label: "Zoom in", keys: "=" },
  Command { id: :zoom_out, label: "Zoom out", keys: "-" },
  Command { id: :help, label: "Show this help", keys: "?" },
]

type Skip = years(Int) | to_start | to_now

// These work while the curve has the focus.
const curve_commands: List<Command<Skip>> = [
  Command { id: :years(-1), label: "Back a year", keys: "left" },
  Command { id: :years(1), label: "Forward a year", keys: "right" },
  Command { id: :years(-10), label: "Back 10 years", keys: "[" },
  Command { id: :years(10), label: "Forward 10 years", keys: "]" },
  Command { id: :years(-100), label: "Back 100 years", keys: "pagedown" },
  Command { id: :years(100), label: "Forward 100 years", keys: "pageup" },
  Command { id: :years(-1000), label: "Back 1,000 years", keys: "shift+pagedown" },
  Command { id: :years(1000), label: "Forward 1,000 years", keys: "shift+pageup" },
  Command { id: :to_start, label: "Go to year 0", keys: "home" },
  Command { id: :to_now, label: "Come back to now", keys: "end" },
]

var listener = shortcuts.Listener()
var curve_listener = shortcuts.Listener()
var shows_help = false

pub fn show_help() { @shows_help = true }

pub fn key_down(event: KeyEvent) {
  press = presses.of_key_down(event)
  chosen = @listener.press(event, commands) else return
  match chosen {
    :raise_sea => session.move_sea(session.timeline.shown().sea.meters + 0.5, press)
    :lower_sea => session.move_sea(session.timeline.shown().sea.meters - 0.5, press)
    :step(across, down) => pointer.step(vec2(across, down))
    :hide_pointer => pointer.hide()
    :sow =>
      sowing.sow(viewport.camera.to_section(pointer.aim()), press, may_plant: not event.repeat)
    :scatter => sowing.scatter_everywhere(press)
    :pause => clock.set_speed(if clock.speed == :paused { :normal } else { :paused }, press)
    :zoom_in => viewport.zoom_by(1.5, pointer.aim())
    :zoom_out => viewport.zoom_by(1 / 1.5, pointer.aim())
    :help => show_help()
  }
}

pub fn key_down_on_curve(event: KeyEvent) {
  chosen = @curve_listener.press(event, curve_commands) else return
  match chosen {
    :years(years) => clock.pause_at(session.timeline.shown().reef.year + years)
    :to_start => clock.pause_at(0)
    :to_now => clock.back_to_now()
  }
}

pub view Help() {
  if @shows_help {
    <Dialog aria-label="Help" class="help" on.close={@shows_help = false}>
      // With the focus on Close, a small window would open scrolled to the end.
      <h2 tabindex="-1" autofocus>"Things to try"</h2>
      <ul>
        <li>
          <b>"Make a lagoon. "</b>
          "Raise the sea slowly. The reef's edge, fed by the surf, keeps up, and the sheltered coral behind it can't."
        </li>
        <li><b>"Drown a reef. "</b>"Raise the sea by 25 m at once, and leave it in the dark."</li>
        <li>
          <b>"Leave terraces. "</b>
          "Hold the sea high for a thousand years, drop it by 10 m, and do that again."
        </li>
        <li>
          <b>"Race three corals. "</b>
          "Pause, turn on Plant, and click above the slope with each kind chosen. Each click plants one colony straight below the pointer, if the light and surf there suit it. Which will grow fastest?"
        </li>
        <li>
          <b>"Look back. "</b>
          "Click or drag on the curve of the sea's history to see the reef as any year ended. Play and Fast replay from there, and the past can't be changed."
        </li>
        <li>
          <b>"Look closer. "</b>
          "Scroll or pinch to zoom, and drag the ground to move around. With the keys, push the pointer against an edge."
        </li>
      </ul>
      <shortcuts.Sheet commands={commands}/>
      <h3>"With the focus on the curve"</h3>
      <shortcuts.Sheet commands={curve_commands}/>
      <footer><button class="primary" on.click={@shows_help = false}>"Close"</button></footer>
    </Dialog>
  }
}
