// The keys, and the sheet that explains the world.
import widgets/dialog { Dialog }
import widgets/shortcuts { Command, Listener }
import ./hand
import ./logbook
import ./rules/calendar { ticks_per_season }
import ./rules/land { Brush }
import ./session

type Action =
  | toggle_playing
  | skip(ticks: Int)
  | pick_up(brush: Brush?)
  | undo
  | redo
  | journal
  | help

const commands: List<Command<Action>> = [
  Command { id: :toggle_playing, label: "Play or pause", keys: "p" },
  Command { id: :skip(-ticks_per_season), label: "Back a season", keys: "[" },
  Command { id: :skip(ticks_per_season), label: "On a season", keys: "]" },
  Command { id: :pick_up(none), label: "Watch", keys: "1" },
  Command { id: :pick_up(:ferns), label: "Paint ferns", keys: "2" },
  Command { id: :pick_up(:crags), label: "Raise crags", keys: "3" },
  Command { id: :pick_up(:water), label: "Flood", keys: "4" },
  Command { id: :pick_up(:clear), label: "Clear", keys: "5" },
  Command { id: :undo, label: "Undo", keys: "mod+z" },
  Command { id: :redo, label: "Redo", keys: "mod+shift+z" },
  Command { id: :journal, label: "Journal", keys: "j" },
  Command { id: :help, label: "Help", keys: "?" },
]

var listener = Listener()
pub var shows_help = false

pub fn press(event: KeyEvent) {
  chosen = @listener.press(event, commands) else return
  match chosen {
    :toggle_playing => session.toggle_playing()
    :skip(ticks) => session.jump_to(max(session.player.target() + ticks, 0))
    :pick_up(brush) => hand.pick_up(brush)
    :undo => logbook.undo()
    :redo => logbook.redo()
    :journal => logbook.toggle()
    :help => show_help()
  }
}

pub fn show_help() { @shows_help = true }

pub view Help() {
  <Dialog class="help" aria-label="About this world" on.close={@shows_help = false}>
    <h2 tabindex="-1" autofocus>"A long walk, or a lean winter"</h2>
    <p>
      "A hundred million years ago, southern Australia lay near the pole. Each autumn, every plant "
      "eater here weighs its fat, its size, its last winter and its neighbors. Then it "
      <b class="walk">"walks"</b>
      " north to the sun, or "
      <b class="stay">"stays"</b>
      " to live on the fern beds that stand above the snow. The more that leave, the more there is "
      "for those who stay."
    </p>
    <ul>
      <li>"Close a pass with crags, and watch a new road form."</li>
      <li>"Fill the forest with ferns, and see who still leaves next year."</li>
      <li>"Scrub to spring, and try the same year with another winter."</li>
      <li>"Scroll or pinch to zoom, or press Show all. Pick a dinosaur with Watch."</li>
      <li>"Or Tab to the land, aim with the arrows, and press Enter. Hold Shift to draw."</li>
    </ul>
    <p>
      "The "
      <b>"journal"</b>
      " lists each stroke and chosen winter, and the chart marks their years. Pick one to go to "
      "its date, or switch it off to see the world without it. Start over empties the list. Undo "
      "takes back your last change, switch or Start over, and Redo puts it back. The journal is "
      "kept in this browser."
    </p>
    <p>
      "Strokes that touch share a row and its switch, if you make them one after another with one "
      "brush in one season. Undo still takes them back one at a time."
    </p>
    <shortcuts.Sheet commands={commands}/>
    <button class="primary" on.click={@shows_help = false}>"Back to the forest"</button>
  </Dialog>
}
