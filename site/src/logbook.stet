// The journal on the page, with the buttons for Undo and Redo.
import icons { Icon }
import widgets/toasts
import ./hand
import ./session
import ./wording

// A stroke begins at its press, though it may not have put a dab on the land yet.
live is_mid_stroke = hand.is_pressing and hand.brush is not none

pub fn undo() {
  if not @is_mid_stroke and session.undo() is some(act) { say(wording.undone(act)) }
}

pub fn redo() {
  if not @is_mid_stroke and session.redo() is some(act) { say(wording.redone(act)) }
}

fn say(text: Str) { toasts.show(text, duration: 3s) }

pub view JournalButtons() {
  <div class="journal-buttons" role="group" aria-label="Your changes">
    <button
      class="ghost icon"
      aria-label="Undo"
      data-tip="Undo"
      disabled={not session.player.journal.can_undo()}
      on.click={undo()}
    >
      <Icon name={icons.undo_2}/>
    </button>
    <button
      class="ghost icon"
      aria-label="Redo"
      data-tip="Redo"
      disabled={not session.player.journal.can_redo()}
      on.click={redo()}
    >
      <Icon name={icons.redo_2}/>
    </button>
  </div>
}
