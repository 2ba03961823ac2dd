// The journal's rows. The strokes of one bed or wall share a row, and any other change has its own.
import ./calendar { ticks_per_season }
import ./change { Change, Changes, DatedDab }
import ./grid { Spot }
import ./land { Brush, Dab }

// The places of a row's changes, which are counted from the first made.
pub data Row { key first: Size, last: Size } where first <= last

pub fn Row.size(self) -> Int { @last - @first + 1 }

// The row that has the change at a place.
pub fn around(changes: [Frozen<Change>], place: Size) -> Row {
  require place < changes.size
  claim result.first <= place <= result.last < changes.size
  claim every at in 0..changes.size {
    (result.first <= at <= result.last) == are_together(changes, at, place)
  }

  var first = place, last = place
  while first > 0 and changes[first].shares_row { first -= 1 }
  while last + 1 < changes.size and changes[last + 1].shares_row { last += 1 }
  Row { first, last }
}

// The last made comes first.
pub fn listed(changes: [Frozen<Change>]) -> List<Row> {
  var rows = List<Row>(), unlisted = changes.size
  while unlisted > 0 {
    row = around(changes, unlisted - 1)
    rows.push(row)
    unlisted = row.first
  }

  rows
}

// Whether the changes at two places are in one row.
pub spec fn are_together(changes: [Frozen<Change>], one: Int, other: Int) -> Bool {
  every at in min(one, other) + 1..=max(one, other) { changes[at].shares_row }
}

// Whether all that differs is the switch of each change in the row that has a place.
pub spec fn is_switched(after: [Frozen<Change>], before: [Frozen<Change>], place: Int) -> Bool {
  after.size == before.size and every at, made in before {
    after[at].value == Change { ..made.value, is_on: made.is_on != are_together(before, at, place) }
  }
}

pub fn switched(changes: [Frozen<Change>], place: Size) -> Changes {
  require place < changes.size
  claim is_switched(result, changes, place) and if are_sound(changes) { are_sound(result) }

  row = around(changes, place)
  List.filled_by(changes.size, at => {
    made = changes[at]
    if row.first <= at <= row.last {
      Frozen.of(Change { ..made.value, is_on: not made.is_on })
    } else {
      made
    }
  })
}

// ## Who may share one

// Whether one of a stroke's dabs is no farther than twice its brush's reach from one of the
// other's.
spec fn touches(stroke: [DatedDab], earlier: [DatedDab]) -> Bool {
  any one in stroke {
    any other in earlier {
      (x, y) = (one.dab.at.x - other.dab.at.x, one.dab.at.y - other.dab.at.y)
      x * x + y * y <= 4 * one.dab.brush.radius * one.dab.brush.radius
    }
  }
}

pub spec fn touches_top_row(changes: [Frozen<Change>], made: Change) -> Bool {
  any at, earlier in changes {
    are_together(changes, at, changes.size - 1) and touches(dabs_of(made), dabs_of(earlier.value))
  }
}

// Whether a change that's put on top of these may share the row that's there.
pub fn may_join(changes: [Frozen<Change>], made: Change) -> Bool {
  claim result
    == (touches_top_row(changes, made) and are_alike(changes[changes.size - 1].value, made))

  top = changes.last() else return false
  are_alike(top.value, made)
    and touches_any(dabs_of(made), changes[around(changes, changes.size - 1).first..])
}

// Puts changes from another journal on top of these. The row below them is then another, so each
// goes on sharing only if it still may.
pub fn stacked(take changes: Changes, moved: [Frozen<Change>]) -> Changes {
  spec below = old changes
  claim if are_sound(below) { are_sound(result) }
  claim result.size == below.size + moved.size and result[..below.size] == below
  claim every k, made in moved {
    now = result[below.size + k]
    now.deed == made.deed
      and now.is_on == made.is_on
      and if now.shares_row { touches_top_row(result[..below.size + k], now.value) }
  }

  for made in moved {
    shares_row = made.shares_row and may_join(changes, made.value)
    changes.push(Frozen.of(Change { ..made.value, shares_row }))
  }

  changes
}

// Whether one name and one switch can stand for each row.
pub fn are_sound(changes: [Frozen<Change>]) -> Bool {
  claim result == every at, made in changes {
    if made.shares_row { at > 0 and are_alike(changes[at - 1].value, made.value) }
  }

  for at, made in changes {
    if made.shares_row and (at == 0 or not are_alike(changes[at - 1].value, made.value)) {
      return false
    }
  }

  true
}

// Whether one name and one switch can stand for both.
fn are_alike(one: Change, other: Change) -> Bool {
  only_brush(one) is some(brush)
    and only_brush(other) == brush
    and one.date() / ticks_per_season == other.date() / ticks_per_season
    and one.is_on == other.is_on
}

fn dabs_of(made: Change) -> [DatedDab] {
  if made.deed is :stroke(dabs) { dabs } else { [] }
}

fn only_brush(made: Change) -> Brush? {
  dabs = dabs_of(made)
  brush = (try dabs.first()).dab.brush
  if dabs.all(one => one.dab.brush == brush) { brush } else { none }
}

// A row may have thousands of dabs, so only those in a box around the stroke are tried.
fn touches_any(stroke: [DatedDab], row: [Frozen<Change>]) -> Bool {
  claim result == any earlier in row { touches(stroke, dabs_of(earlier.value)) }

  (left, right) = span_of(stroke, at => at.x) else return false
  (back, front) = span_of(stroke, at => at.y) else return false

  prove every one in stroke {
    every other: Dab {
      if are_in_touch(one.dab, other) {
        left <= other.at.x <= right and back <= other.at.y <= front
      }
    }
  }

  // A stroke is likeliest to touch those just before it.
  row.reversed().any(earlier => dabs_of(earlier.value).any(other => {
    at = other.dab.at
    left <= at.x <= right
      and back <= at.y <= front
      and stroke.any(one => are_in_touch(one.dab, other.dab))
  }))
}

// How far a stroke can touch, each way along one axis.
fn span_of(stroke: [DatedDab], axis: fn(Spot) -> Int) -> (Int, Int)? {
  low = try stroke.map(one => axis(one.dab.at) - 2 * one.dab.brush.radius).min()
  high = try stroke.map(one => axis(one.dab.at) + 2 * one.dab.brush.radius).max()
  (low, high)
}

// `distance_to` is only an estimate, and would let in a dab that's a little too far on the slant.
fn are_in_touch(one: Dab, other: Dab) -> Bool {
  claim if result {
    (one.at.x - other.at.x).abs() <= 2 * one.brush.radius
      and (one.at.y - other.at.y).abs() <= 2 * one.brush.radius
  }

  (along, across, most) = (one.at.x - other.at.x, one.at.y - other.at.y, 2 * one.brush.radius)
  along * along + across * across <= most * most
}

// A row never hides a winter, another brush, another season or a stroke with another switch.
pub proof fn a_row_is_what_it_says(changes: [Frozen<Change>], at: Size, last: Size) {
  require are_sound(changes) and at < last < changes.size and are_together(changes, at, last)

  spec one = changes[at].value
  spec named = changes[last].value
  claim one.is_on == named.is_on
  claim calendar.year_of(one.date()) == calendar.year_of(named.date())
  claim calendar.season_of(one.date()) == calendar.season_of(named.date())
  claim one.deed is :stroke(dabs) and named.deed is :stroke(others) and every dated in dabs {
    every other in others { dated.dab.brush == other.dab.brush }
  }

  if at + 1 < last { a_row_is_what_it_says(changes, at + 1, last) }
}
