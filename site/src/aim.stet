// What the keys do while the canvas has the focus. They move a ring over the land, and use the
// hand's tool there.
import ./hand
import ./rules/grid { Cell, Spot }
import ./rules/land { Brush, Dab }
import ./session

// The ring starts in the middle of the forest.
var cell: Cell = grid.rows / 2 * grid.columns + land.forest_edge / 2
var is_shown = false

// A stroke by the keys lasts while one brush is held in one way, by Shift or else by Enter.
data Grip { brush: Brush, is_shifted: Bool }

var grip: Grip? = none

// Where the ring is, while the keys are in use.
pub live spot: Spot? = if @is_shown { grid.center_of(@cell) } else { none }

table step_for(key: Str) -> (Int, Int)? {
  "ArrowLeft"  => (-1, 0)
  "ArrowRight" => (1, 0)
  "ArrowUp"    => (0, -1)
  "ArrowDown"  => (0, 1)
  else         => none
}

pub fn press(event: KeyEvent) {
  if event.ctrl or event.alt or event.meta { return }
  if step_for(event.key) is some((right, down)) {
    if event.shift { paint(event) }
    @cell = grid.cell_at(grid.column_of(@cell) + right, grid.row_of(@cell) + down) else @cell
    if event.shift { paint(event) }
    show()
  } else if event.key is "Enter" | " " {
    // The first press only shows where the next one will land.
    if @is_shown { use_tool(event) } else { show() }
  } else {
    return
  }

  event.prevent_default()
}

pub fn release(event: KeyEvent) {
  if not (event.shift and @grip?.is_shifted == true) { let_go() }
}

// While the pointer is pressed, what the keys paint is part of its stroke.
pub fn let_go() {
  if @grip.take() is not none and not hand.is_pressing { session.end_stroke() }
}

pub fn hide() { @is_shown = false }

fn show() {
  @is_shown = true
  session.center_on(grid.center_of(@cell))
}

// Picking an animal hides the ring, so that the view can follow the animal.
fn use_tool(event: KeyEvent) {
  if hand.brush is not none { return paint(event) }
  session.watch_at(session.place_of(grid.center_of(@cell)))
  if session.watched is not none { hide() }
}

fn paint(event: KeyEvent) {
  brush = hand.brush else return
  held = Grip { brush, is_shifted: event.shift }
  if @grip != held { let_go() }
  @grip = held
  session.paint(Dab { brush, at: grid.center_of(@cell) })
}
