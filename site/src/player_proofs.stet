// The player's rules that are about several calls. They're only proved, and the page runs none.
part of player

// Two pages that have the same changes on show the same world at any date, whatever else was made,
// undone, switched off or played on either, and whichever share rows. So does one page at two
// times.
pub proof fn only_what_is_on_counts(one: Player, other: Player, tick: Size) {
  require not one.is_drawing() and not other.is_drawing()
  require one.history.script.seed == other.history.script.seed
  require one.journal.changes().filter(made => made.is_on).map(made => made.deed)
    == other.journal.changes().filter(made => made.is_on).map(made => made.deed)
  claim identical(
    history.world_of(one.history.script, tick),
    history.world_of(other.history.script, tick),
  )

  change.off_leaves_no_trace(one.journal.changes())
  change.off_leaves_no_trace(other.journal.changes())
  change.rows_leave_no_trace(
    one.journal.changes().filter(made => made.is_on),
    other.journal.changes().filter(made => made.is_on),
  )
  history.future_leaves_past_alone(one.history.script, other.history.script, tick)
}

// Nothing calls the rest, which are here for their claims. A `proof fn` can't edit a player, so
// each takes its steps on a copy, and claims that they always come out right.
fn undo_takes_back_a_stroke(player: Player) -> Bool {
  require player.is_drawing()
  claim result

  var after = copy player
  after.end_stroke()
  after.undo() is not none and after.journal.changes() == player.journal.changes()
}

fn undo_takes_back_a_winter(player: Player, winter: Winter) -> Bool {
  require not player.is_drawing() and winter != player.winter()
  claim result

  var after = copy player
  after.choose_winter(winter)
  after.undo() is not none and after.journal.changes() == player.journal.changes()
}

fn undo_takes_back_starting_over(player: Player) -> Bool {
  require not player.is_drawing() and player.journal.changes().size > 0
  claim result

  var after = copy player
  after.start_over()
  after.undo() is not none and after.journal.changes() == player.journal.changes()
}

fn undo_or_switching_again_takes_back_a_switch(player: Player, place: Size, by_undo: Bool) -> Bool {
  require not player.is_drawing() and place < player.journal.changes().size
  claim result

  var after = copy player
  after.switch(place)
  prove every at in 0..player.journal.changes().size {
    row.are_together(after.journal.changes(), at, place)
      == row.are_together(player.journal.changes(), at, place)
  }

  if by_undo { _ = after.undo() } else { after.switch(place) }
  after.journal.changes() == player.journal.changes()
}

fn redo_puts_back(player: Player) -> Bool {
  require player.journal.can_undo()
  claim result

  var after = copy player
  undone = after.undo()
  after.redo() == undone and after.journal.changes() == player.journal.changes()
}
