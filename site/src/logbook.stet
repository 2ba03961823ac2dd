// The journal on the page, with the buttons for Undo and Redo.
import icons { Icon }
import widgets/toasts
import ./hand
import ./rules/change { Change }
import ./rules/row
import ./session
import ./wording

pub var is_open = false

// A stroke begins at its press, though it may not have put a dab on the land yet.
live is_mid_stroke = hand.is_pressing and hand.brush is not none

pub fn undo() {
  if not @is_mid_stroke and session.undo() is some(act) { say(wording.undone(act)) }
}

pub fn redo() {
  if not @is_mid_stroke and session.redo() is some(act) { say(wording.redone(act)) }
}

fn say(text: Str) { toasts.show(text, duration: 3s) }

pub fn toggle() {
  @is_open = not @is_open
  Window.focus(if @is_open { "journal" } else { "journal-button" })
}

pub view JournalButtons() {
  <div class="journal-buttons" role="group" aria-label="Your changes">
    <button
      class="ghost icon"
      aria-label="Undo"
      data-tip="Undo"
      disabled={not session.player.journal.can_undo()}
      on.click={undo()}
    >
      <Icon name={icons.undo_2}/>
    </button>
    <button
      class="ghost icon"
      aria-label="Redo"
      data-tip="Redo"
      disabled={not session.player.journal.can_redo()}
      on.click={redo()}
    >
      <Icon name={icons.redo_2}/>
    </button>
    <button
      class="ghost"
      id="journal-button"
      aria-label="Journal"
      aria-expanded={@is_open}
      on.click={toggle()}
    >
      <Icon name={icons.notebook_text}/>
      <span>"Journal"</span>
    </button>
  </div>
}

pub view Logbook() {
  changes = session.player.journal.changes()

  <aside
    class="journal"
    id="journal"
    tabindex="-1"
    aria-label="Journal of your changes"
    on.keydown.escape={toggle()}
  >
    <header>
      <h2>"Your changes"</h2>
      <button class="ghost small" on.click={session.start_over()}>"Start over"</button>
      <button class="ghost icon small" aria-label="Close the journal" on.click={toggle()}>
        <Icon name={icons.x}/>
      </button>
    </header>
    if changes.is_empty() {
      <p>"Nothing yet. Paint the land, or choose another winter."</p>
    } else {
      <ul>
        for listed in row.listed(changes) row_height 32 {
          <JournalRow place={listed.last} made={changes[listed.last]} count={listed.size()}/>
        }
      </ul>
    }
  </aside>
}

// `made` is the row's last change, which is at `place`.
view JournalRow(place: Size, made: Frozen<Change>, count: Int) {
  live title = wording.title_of(made.value, count: count)

  <li class="change" class.off={not made.is_on}>
    <button class="plain" on.click={session.scrub_to(made.date())}>{@title}</button>
    <label>
      <input
        type="checkbox"
        role="switch"
        aria-label="Include {@title}"
        checked={made.is_on}
        on.change={session.switch(place)}
      />
    </label>
  </li>
}
