// The viewer's changes, with their switches, and Undo and Redo.
import extra/undo
import ./change { Change, Changes, Deed }
import ./row

// Something that Undo can take back. A switch has its row's last change, as the switch left it,
// and the row's size.
pub type Act = make(Frozen<Change>) | switch(Frozen<Change>, count: Int) | start_over

// `last_act` is what led to these changes, if it was done on this page.
type Version { changes: Changes, last_act: Act? = none }
  claim row.are_sound(@changes)

// Undo goes back as far as the page's opening, so this is only the most that a list can hold.
const most_steps = 1 << 48

pub type Journal { version: Version, others: undo.History<Version> }
  claim @others.max_steps == most_steps

// It has nothing to undo or redo.
pub fn Journal.new(take changes: Changes) -> Journal {
  require row.are_sound(changes)
  claim result.changes() == changes and not result.can_undo() and not result.can_redo()

  Journal { version: Version { changes }, others: undo.History<Version>.new(max_steps: most_steps) }
}

pub fn Journal.changes(self) -> [Frozen<Change>] { @version.changes }

pub fn Journal.can_undo(self) -> Bool { @others.can_undo() }

pub fn Journal.can_redo(self) -> Bool { @others.can_redo() }

// ## Doing

pub fn Journal.add(edit self, take deed: Deed) {
  spec joins = row.may_join(old @changes(), Change { deed: old deed })
  claim @changes() == old @changes() + [Frozen.of(Change { deed, shares_row: joins })]
  claim not @can_redo()
  claim if @changes()[old @changes().size].shares_row {
    row.touches_top_row(old @changes(), Change { deed })
  }

  made = Frozen.of(Change { deed, shares_row: row.may_join(@changes(), Change { deed }) })
  @go_on(@changes() + [made], :make(made))
}

// Switches the whole row that has a place, which is counted from the first made. Each change keeps
// its place.
pub fn Journal.switch(edit self, place: Size) {
  require place < @changes().size
  claim row.is_switched(@changes(), old @changes(), place) and not @can_redo()

  (changes, flipped) = (row.switched(@changes(), place), row.around(@changes(), place))
  @go_on(changes, :switch(changes[flipped.last], flipped.size()))
}

pub fn Journal.start_over(edit self) {
  claim @changes().is_empty()
  claim if old @changes().is_empty() { identical(self, old self) } else { not @can_redo() }

  if not @changes().is_empty() { @go_on([], :start_over) }
}

fn Journal.go_on(edit self, take changes: Changes, take act: Act) {
  proved require row.are_sound(changes)

  @others.record(replace(edit @version, Version { changes, last_act: act }))
}

// ## Taking back

// These two return what they took back or put back.
pub fn Journal.undo(edit self) -> Act? {
  claim old @can_undo() or (result is none and identical(self, old self))

  act = copy @version.last_act
  if @others.undo(edit @version) { act } else { none }
}

pub fn Journal.redo(edit self) -> Act? {
  claim old @can_redo() or (result is none and identical(self, old self))

  if @others.redo(edit @version) { @version.last_act } else { none }
}
