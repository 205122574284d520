// The keyboard's commands, and the help that lists them.
import shading { vec2 }
import widgets/dialog { Dialog }
import widgets/shortcuts { Command }
import ./hand
import ./session

type Action =
  | raise_sea
  | lower_sea
  | step(across: F32, down: F32)
  | hide_pointer
  | scatter_at_pointer
  | scatter
  | pause
  | zoom_in
  | zoom_out
  | help

const commands: List<Command<Action>> = [
  Command { id: :raise_sea, label: "Raise the sea", keys: "up" },
  Command { id: :lower_sea, label: "Lower the sea", keys: "down" },
  Command { id: :step(-1, 0), label: "Move the pointer left", keys: "shift+left" },
  Command { id: :step(1, 0), label: "Move the pointer right", keys: "shift+right" },
  Command { id: :step(0, -1), label: "Move the pointer up", keys: "shift+up" },
  Command { id: :step(0, 1), label: "Move the pointer down", keys: "shift+down" },
  Command { id: :hide_pointer, label: "Hide the pointer and its card", keys: "escape" },
  Command { id: :scatter_at_pointer, label: "Scatter larvae at the pointer", keys: "s" },
  Command { id: :scatter, label: "Scatter larvae everywhere", keys: "l" },
  Command { id: :pause, label: "Pause or play", keys: "p" },
  Command { id: :zoom_in, label: "Zoom in", keys: "=" },
  Command { id: :zoom_out, label: "Zoom out", keys: "-" },
  Command { id: :help, label: "Show this help", keys: "?" },
]

var listener = shortcuts.Listener()
var shows_help = false

pub fn show_help() { @shows_help = true }

pub fn press(event: KeyEvent) {
  chosen = @listener.press(event, commands) else return
  match chosen {
    :raise_sea => session.move_sea(session.timeline.shown().sea.meters + 0.5)
    :lower_sea => session.move_sea(session.timeline.shown().sea.meters - 0.5)
    :step(across, down) => hand.step(vec2(across, down))
    :hide_pointer => hand.hide_pointer()
    :scatter_at_pointer => hand.scatter_at_pointer()
    :scatter => session.scatter_everywhere()
    :pause => session.set_speed(if session.speed == :paused { :normal } else { :paused })
    :zoom_in => hand.zoom_by(1.5)
    :zoom_out => hand.zoom_by(1 / 1.5)
    :help => show_help()
  }
}

pub view Help() {
  if @shows_help {
    <Dialog aria-label="Help" class="help" on.close={@shows_help = false}>
      // With the focus on Close, a small window would open scrolled to the end.
      <h2 tabindex="-1" autofocus>"Things to try"</h2>
      <ul>
        <li>
          <b>"Make a lagoon. "</b>
          "Raise the sea slowly. The reef's edge, fed by the surf, keeps up, and the sheltered coral behind it can't."
        </li>
        <li><b>"Drown a reef. "</b>"Raise the sea by 25 m at once, and leave it in the dark."</li>
        <li>
          <b>"Leave terraces. "</b>
          "Hold the sea high for a thousand years, drop it by 10 m, and do that again."
        </li>
        <li>
          <b>"Look closer. "</b>
          "Scroll or pinch to zoom, and drag the ground to move around. With the keys, push the pointer against an edge."
        </li>
      </ul>
      <shortcuts.Sheet commands={commands}/>
      <footer><button class="primary" on.click={@shows_help = false}>"Close"</button></footer>
    </Dialog>
  }
}
