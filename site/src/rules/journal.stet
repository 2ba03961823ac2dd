// The viewer's changes, with their switches, and Undo and Redo.
import extra/undo
import ./change { Change, Changes, Deed }

// Something that Undo can take back. A switch has its change as the switch left it.
pub type Act = make(Frozen<Change>) | switch(Frozen<Change>) | start_over

// `last_act` is what led to these changes, if it was done on this page.
data Version { changes: Changes, last_act: Act? = none }

// Undo goes back as far as the page's opening, so this is only the most that a list can hold.
const most_steps = 1 << 48

pub type Journal { version: Version, others: undo.History<Version> }
  claim @others.max_steps == most_steps

// It has nothing to undo or redo.
pub fn Journal.new(take changes: Changes) -> Journal {
  claim result.changes() == changes and not result.can_undo() and not result.can_redo()

  Journal { version: Version { changes }, others: undo.History<Version>.new(max_steps: most_steps) }
}

pub fn Journal.changes(self) -> [Frozen<Change>] { @version.changes }

pub fn Journal.can_undo(self) -> Bool { @others.can_undo() }

pub fn Journal.can_redo(self) -> Bool { @others.can_redo() }

// ## Doing

pub fn Journal.add(edit self, take deed: Deed) {
  claim @changes() == old @changes() + [Frozen.of(Change { deed })] and not @can_redo()

  made = Frozen.of(Change { deed })
  @go_on(@changes() + [made], :make(made))
}

// The change keeps its place, which is counted from the first made.
pub fn Journal.switch(edit self, place: Size) {
  require place < @changes().size
  claim @changes().size == old @changes().size and not @can_redo()
  claim every at, before in old @changes() {
    @changes()[at].deed == before.deed and (@changes()[at].is_on == before.is_on) == (at != place)
  }

  var changes = copy @version.changes
  switched = Frozen.of(Change { ..changes[place].value, is_on: not changes[place].is_on })
  changes[place] = switched
  @go_on(changes, :switch(switched))
}

pub fn Journal.start_over(edit self) {
  claim @changes().is_empty()
  claim if old @changes().is_empty() { identical(self, old self) } else { not @can_redo() }

  if not @changes().is_empty() { @go_on([], :start_over) }
}

fn Journal.go_on(edit self, take changes: Changes, take act: Act) {
  @others.record(replace(edit @version, Version { changes, last_act: act }))
}

// ## Taking back

// These two return what they took back or put back.
pub fn Journal.undo(edit self) -> Act? {
  claim old @can_undo() or (result is none and identical(self, old self))

  act = copy @version.last_act
  if @others.undo(edit @version) { act } else { none }
}

pub fn Journal.redo(edit self) -> Act? {
  claim old @can_redo() or (result is none and identical(self, old self))

  if @others.redo(edit @version) { @version.last_act } else { none }
}
