// Plays the history like a film, which can be paused, sped up and scrubbed.
import ./rules/calendar { ticks_per_year }
import ./rules/change { Change, Changes, Date, DatedDab }
import ./rules/history { History }
import ./rules/journal { Act, Journal }
import ./rules/land { Dab }
import ./rules/row
import ./rules/weather { Winter }

part player_proofs

// At the usual speed, a year takes a minute and a half.
const ticks_per_second = 8.0

// The page opens in the second autumn, so that there are already roads, memories and a past.
pub const opening_tick = ticks_per_year + 284

// A long jump is spread over frames, with no more steps and dabs than this in each.
const most_steps_per_frame = 48
const most_dabs_per_frame = 4000

// `playhead` is in ticks, and lies between two of them while the film plays. `clock` counts the
// seconds of play, at any speed. `drawing` is the stroke in hand, which joins the journal at its
// end.
pub type Player {
  pub readonly history: History,
  pub readonly journal: Journal = Journal.new([]),
  pub readonly is_playing: Bool = true,
  pub speed: Int = 1,
  pub readonly clock: F64 = 0.0,
  playhead: F64,
  drawing: List<DatedDab> = [],
}
  // The history is always that of the changes which are on, in their order, and of nothing else.
  claim change.is_script_of(@history.script, @journal.changes(), @drawing)

pub fn Player.new(seed: Int) -> Player {
  var history = History.new(seed)
  history.seek(opening_tick, opening_tick)
  Player { history, playhead: F64(opening_tick) }
}

// The tick that's asked for. The history may still be on its way there.
pub fn Player.target(self) -> Date { @playhead.ceil().to_int_clamped(0, change.last_date) }

pub fn Player.is_catching_up(self) -> Bool { @history.tick() != @target() }

// How far the animals have got from the last tick's places to this one's, from 0 to 1.
pub fn Player.progress(self) -> F64 {
  if @is_catching_up() { 1.0 } else { 1.0 - (@playhead.ceil() - @playhead) }
}

pub fn Player.advance(edit self, seconds: F64) {
  if @is_playing and not @is_catching_up() {
    @clock += seconds
    @playhead += seconds * ticks_per_second * F64(@speed)
  }

  @history.work_toward(@target(), most_steps_per_frame, most_dabs_per_frame)
}

// A pause is always on a whole tick, so that it's a moment which can be returned to.
pub fn Player.set_playing(edit self, is_playing: Bool) {
  (@is_playing, @playhead) = (is_playing, @playhead.ceil())
}

pub fn Player.scrub_to(edit self, tick: Int) {
  (@is_playing, @playhead) = (false, F64(max(tick, 0)))
}

// A jump leaves the film playing if it was.
pub fn Player.jump_to(edit self, tick: Size) { @playhead = F64(tick) }

// ## Making changes

// A dab belongs to the date that the viewer sees, even if the history is still on its way there.
pub fn Player.paint(edit self, dab: Dab) {
  spec before = old @history.script
  spec today = old @target()
  claim @history.script.dabs_at(today) == before.dabs_at(today) + [dab]
  claim every tick in 0..=today {
    identical(history.dawn_of(@history.script, tick), history.dawn_of(before, tick))
  }

  claim @drawing == old @drawing + [DatedDab { date: today, dab }]
  claim identical(@journal, old @journal)

  date = @target()
  @history.paint(date, dab)
  @drawing.push(DatedDab { date, dab })
}

pub fn Player.is_drawing(self) -> Bool { not @drawing.is_empty() }

// All the dabs since the last stroke ended become one change. With none, there's no change.
pub fn Player.end_stroke(edit self) {
  spec stroke = old @drawing
  claim not @is_drawing() and identical(@history, old @history)
  claim if stroke.is_empty() {
    identical(@journal, old @journal)
  } else {
    made = Change { deed: :stroke(stroke) }
    shares_row = row.may_join(old @journal.changes(), made)
    @journal.changes() == old @journal.changes() + [Frozen.of(Change { ..made, shares_row })]
  }

  if @is_drawing() { @journal.add(:stroke(replace(edit @drawing, []))) }
}

pub fn Player.winter(self) -> Winter { @history.script.winter_of(calendar.year_of(@target())) }

// The year is then lived again up to the playhead, which shows what would have happened.
pub fn Player.choose_winter(edit self, winter: Winter) {
  claim @winter() == winter
  claim if winter == old @winter() {
    identical(self, old self)
  } else {
    @journal.changes()
      == old @journal.changes() + [Frozen.of(Change { deed: :winter(@target(), winter) })]
  }

  if winter == @winter() { return }
  date = @target()
  @history.choose_winter(calendar.year_of(date), winter)
  @journal.add(:winter(date, winter))
}

// ## Taking them back

spec fn Player.plays_as(self, before: Player) -> Bool {
  identical(self, Player { ..before, history: @history, journal: @journal })
}

pub fn Player.switch(edit self, place: Size) {
  require place < @journal.changes().size
  claim @plays_as(old self) and row.is_switched(@journal.changes(), old @journal.changes(), place)

  @journal.switch(place)
  keep_to(edit @history, @journal.changes(), @drawing)
}

pub fn Player.undo(edit self) -> Act? {
  claim @plays_as(old self) and if old @is_drawing() { identical(self, old self) }

  if @is_drawing() { return none }
  undone = @journal.undo()
  keep_to(edit @history, @journal.changes(), @drawing)
  undone
}

pub fn Player.redo(edit self) -> Act? {
  claim @plays_as(old self) and if old @is_drawing() { identical(self, old self) }

  if @is_drawing() { return none }
  redone = @journal.redo()
  keep_to(edit @history, @journal.changes(), @drawing)
  redone
}

pub fn Player.start_over(edit self) {
  claim @journal.changes().is_empty() and @target() == opening_tick

  @journal.start_over()
  keep_to(edit @history, @journal.changes(), @drawing)
  @jump_to(opening_tick)
}

// Takes up a journal that was written elsewhere, which leaves nothing to undo or redo.
pub fn Player.take_up(edit self, take changes: Changes) {
  require row.are_sound(changes)
  claim @plays_as(old self) and @journal.changes() == changes
  claim not @journal.can_undo() and not @journal.can_redo()

  @journal = Journal.new(changes)
  keep_to(edit @history, @journal.changes(), @drawing)
}

fn keep_to(edit past: History, changes: [Frozen<Change>], drawing: [DatedDab]) {
  claim change.is_script_of(past.script, changes, drawing)
    and past.script.seed == old past.script.seed

  past.rewrite(change.script_of(past.script.seed, changes, drawing))
}
