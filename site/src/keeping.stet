// Keeps the journal in the browser's storage, which all of its tabs share.
import ./rules/change { Change, Changes }
import ./rules/row
import ./rules/saved

pub const key = "journal"

pub table Trouble | notice: Str {
  unsaved         | "Your latest changes couldn't be saved."
  unreadable      | "The saved journal couldn't be read."
}

pub var trouble: Trouble? = none

// What was in storage when this tab last read or wrote it. An empty journal takes no room there.
var stored_text: Text? = none
var stored: Changes = []

// The journal to show in place of this one, if storage has been altered elsewhere.
pub fn news(shown: [Frozen<Change>]) -> Changes? {
  text = Storage.get(:local, key)
  if text == @stored_text { return none }
  @stored_text = text
  found: Changes? = if text is some(written) { saved.read(written) } else { some([]) }
  if found is not some(changes) or not row.are_sound(changes) {
    @trouble = :unreadable
    return none
  }

  unsaved = change.made_since(@stored, shown)
  @trouble = if unsaved.is_empty() { none } else { :unsaved }
  @stored = changes
  row.stacked(changes, unsaved)
}

pub fn save(take changes: Changes) {
  text: Text? = if changes.is_empty() { none } else { saved.write(changes) }
  if text == @stored_text or Storage.set(:local, key, text) {
    (@stored_text, @stored, @trouble) = (text, changes, none)
  } else {
    @trouble = :unsaved
  }
}
