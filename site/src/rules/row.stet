// The journal's rows. The strokes of one bed or wall share a row, and any other change has its own.
import ./calendar { ticks_per_season }
import ./change { Change, Changes, DatedDab }
import ./grid { Spot }
import ./land { Brush, Dab }

// The places of a row's changes, which are counted from the first made.
pub data Row { key first: Size, last: Size } where first <= last

pub fn Row.size(self) -> Int { @last - @first + 1 }

// The row that has the change at a place.
pub fn around(changes: [Frozen<Change>], place: Size) -> Row {
  require place < changes.size

  var first = place, last = place
  while first > 0 and changes[first].shares_row { first -= 1 }
  while last + 1 < changes.size and changes[last + 1].shares_row { last += 1 }
  Row { first, last }
}

// The last made comes first.
pub fn listed(changes: [Frozen<Change>]) -> List<Row> {
  var rows = List<Row>(), unlisted = changes.size
  while unlisted > 0 {
    row = around(changes, unlisted - 1)
    rows.push(row)
    unlisted = row.first
  }

  rows
}

// Whether the changes at two places are in one row.
pub spec fn are_together(changes: [Frozen<Change>], one: Int, other: Int) -> Bool {
  every at in min(one, other) + 1..=max(one, other) { changes[at].shares_row }
}

// Whether all that differs is the switch of each change in the row that has a place.
pub spec fn is_switched(after: [Frozen<Change>], before: [Frozen<Change>], place: Int) -> Bool {
  after.size == before.size and every at, made in before {
    after[at].value == Change { ..made.value, is_on: made.is_on != are_together(before, at, place) }
  }
}

// ## Who may share one

// Whether a change that's put on top of these may share the row that's there.
pub fn may_join(changes: [Frozen<Change>], made: Change) -> Bool {
  top = changes.last() else return false
  are_alike(top.value, made)
    and touches_any(dabs_of(made), changes[around(changes, changes.size - 1).first..])
}

// Puts changes from another journal on top of these. The row below them is then another, so each
// goes on sharing only if it still may.
pub fn stacked(take changes: Changes, moved: [Frozen<Change>]) -> Changes {
  for made in moved {
    shares_row = made.shares_row and may_join(changes, made.value)
    changes.push(Frozen.of(Change { ..made.value, shares_row }))
  }

  changes
}

// Whether one name and one switch can stand for each row.
pub fn are_sound(changes: [Frozen<Change>]) -> Bool {
  for at, made in changes {
    if made.shares_row and (at == 0 or not are_alike(changes[at - 1].value, made.value)) {
      return false
    }
  }

  true
}

// Whether one name and one switch can stand for both.
fn are_alike(one: Change, other: Change) -> Bool {
  only_brush(one) is some(brush)
    and only_brush(other) == brush
    and one.date() / ticks_per_season == other.date() / ticks_per_season
    and one.is_on == other.is_on
}

fn dabs_of(made: Change) -> [DatedDab] {
  if made.deed is :stroke(dabs) { dabs } else { [] }
}

fn only_brush(made: Change) -> Brush? {
  dabs = dabs_of(made)
  brush = (try dabs.first()).dab.brush
  if dabs.all(one => one.dab.brush == brush) { brush } else { none }
}

// A row may have thousands of dabs, so only those in a box around the stroke are tried.
fn touches_any(stroke: [DatedDab], row: [Frozen<Change>]) -> Bool {
  (left, right) = span_of(stroke, at => at.x) else return false
  (back, front) = span_of(stroke, at => at.y) else return false

  // A stroke is likeliest to touch those just before it.
  row.reversed().any(earlier => dabs_of(earlier.value).any(other => {
    at = other.dab.at
    left <= at.x <= right
      and back <= at.y <= front
      and stroke.any(one => are_in_touch(one.dab, other.dab))
  }))
}

// How far a stroke can touch, each way along one axis.
fn span_of(stroke: [DatedDab], axis: fn(Spot) -> Int) -> (Int, Int)? {
  low = try stroke.map(one => axis(one.dab.at) - 2 * one.dab.brush.radius).min()
  high = try stroke.map(one => axis(one.dab.at) + 2 * one.dab.brush.radius).max()
  (low, high)
}

// `distance_to` is only an estimate, and would let in a dab that's a little too far on the slant.
fn are_in_touch(one: Dab, other: Dab) -> Bool {
  (along, across, most) = (one.at.x - other.at.x, one.at.y - other.at.y, 2 * one.brush.radius)
  along * along + across * across <= most * most
}
