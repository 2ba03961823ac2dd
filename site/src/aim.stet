// What the keys do while the canvas has the focus. They move a ring over the land, and use the
// hand's tool there.
import ./hand
import ./rules/grid { Cell, Spot }
import ./rules/land { Dab }
import ./session

// The ring starts in the middle of the forest.
var cell: Cell = grid.rows / 2 * grid.columns + land.forest_edge / 2
var is_shown = false

// Where the ring is, while the keys are in use.
pub live spot: Spot? = if @is_shown { grid.center_of(@cell) } else { none }

table step_for(key: Str) -> (Int, Int)? {
  "ArrowLeft"  => (-1, 0)
  "ArrowRight" => (1, 0)
  "ArrowUp"    => (0, -1)
  "ArrowDown"  => (0, 1)
  else         => none
}

pub fn press(event: KeyEvent) {
  if event.ctrl or event.alt or event.meta { return }
  if step_for(event.key) is some((right, down)) {
    if event.shift { paint() }
    @cell = grid.cell_at(grid.column_of(@cell) + right, grid.row_of(@cell) + down) else @cell
    if event.shift { paint() }
    show()
  } else if event.key is "Enter" | " " {
    // The first press only shows where the next one will land.
    if @is_shown { use_tool() } else { show() }
  } else {
    return
  }

  event.prevent_default()
}

pub fn hide() { @is_shown = false }

fn show() {
  @is_shown = true
  session.center_on(grid.center_of(@cell))
}

// Picking an animal hides the ring, so that the view can follow the animal.
fn use_tool() {
  if hand.brush is not none { return paint() }
  session.watch_at(session.place_of(grid.center_of(@cell)))
  if session.watched is not none { hide() }
}

fn paint() {
  if hand.brush is some(brush) { session.paint(Dab { brush, at: grid.center_of(@cell) }) }
}
