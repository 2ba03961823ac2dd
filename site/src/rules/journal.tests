import ../helpers/strokes { stroke_of }
import ./calendar
import ./land { Brush }

// A tap's choices are few, so that it often shares a row and often just fails to.
type Place = Int where 0 <= it <= 2
type Step = add(Deed) | tap(Brush, day: Place, Place) | switch(Place) | start_over | undo | redo

fn tap_of(brush: Brush, day: Place, place: Place) -> Deed {
  date = [900, 1079, 1080][day]
  stroke_of(brush, [(place * 340, 0)], dates: [date]).deed
}

// The model is a plain list of rows, each with one switch.
data PlainRow { deeds: List<Deed>, is_on: Bool = true }

fn belongs_in(top: PlainRow, deed: Deed) -> Bool {
  :stroke(new) = deed else return false
  var is_touching = false
  for earlier in top.deeds {
    :stroke(dabs) = earlier else return false
    (then, now) = (dabs[0].date, new[0].date)
    if Set.of((dabs + new).map(one => one.dab.brush)).size > 1 { return false }
    if calendar.year_of(then) != calendar.year_of(now) { return false }
    if calendar.season_of(then) != calendar.season_of(now) { return false }
    for one in new {
      for other in dabs {
        (x, y) = (F64(one.dab.at.x - other.dab.at.x), F64(one.dab.at.y - other.dab.at.y))
        if (x * x + y * y).sqrt() <= 2.0 * F64(one.dab.brush.radius) { is_touching = true }
      }
    }
  }

  is_touching and top.is_on
}

fn add_to_both(edit journal: Journal, edit rows: List<PlainRow>, deed: Deed) {
  journal.add(deed)
  if rows.last() is some(top) and belongs_in(top, deed) {
    rows[rows.size - 1].deeds.push(deed)
  } else {
    rows.push(PlainRow { deeds: [deed] })
  }
}

fn expect_rows(journal: Journal, rows: [PlainRow]) {
  expect row.listed(journal.changes()).reversed().map(one => one.size())
    == rows.map(one => Int(one.deeds.size))
  expect journal.changes().map(one => (one.deed, one.is_on))
    == rows.flat_map(one => one.deeds.map(deed => (deed, one.is_on)))
}

// The model keeps a copy of its rows for each thing that was done, and a finger in them.
fn compare_with_the_model(steps: [Step]) {
  var journal = Journal.new([]), copies: List<List<PlainRow>> = [[]], finger = 0
  for step in steps {
    var next = copy copies[finger]
    match step {
      :add(deed) => add_to_both(edit journal, edit next, deed)
      :tap(brush, day, place) => add_to_both(edit journal, edit next, tap_of(brush, day, place))
      :switch(place) => if place < journal.changes().size {
        journal.switch(place)
        owners =
          List.filled_by(next.size, k => List.filled(next[k].deeds.size, k)).flat_map(ks => ks)
        next[owners[place]].is_on = not next[owners[place]].is_on
      }
      :start_over => {
        journal.start_over()
        next.clear()
      }
      :undo => expect (journal.undo() is none) == (finger == 0)
      :redo => expect (journal.redo() is none) == (finger == copies.size - 1)
    }

    if next != copies[finger] {
      copies.truncate(finger + 1)
      copies.push(next)
      finger += 1
    }

    if step == :undo and finger > 0 { finger -= 1 }
    if step == :redo and finger < copies.size - 1 { finger += 1 }
    expect_rows(journal, copies[finger])
    expect journal.can_undo() == (finger > 0) and journal.can_redo() == (finger < copies.size - 1)
  }
}

test "a journal agrees with a copy kept at each step" (steps: List<Step>) {
  compare_with_the_model(steps)
}

test "so does one whose taps all have the same brush, and mostly share rows" (steps: List<Step>) {
  compare_with_the_model(steps.map(step => match step {
    :tap(_, day, place) => Step.tap(:water, day, place)
    :add(_) | :start_over => :tap(:water, 0, 1)
    else => step
  }))
}

test "Undo and Redo tell what they did" {
  var journal = Journal.new([])
  mild = Change { deed: :winter(1004, :mild) }
  journal.add(mild.deed)
  journal.switch(0)
  journal.start_over()
  acts: List<Act> = [
    :make(Frozen.of(mild)),
    :switch(Frozen.of(Change { ..mild, is_on: false }), 1),
    :start_over,
  ]
  for act in reverse acts { expect journal.undo() == act }
  for act in acts { expect journal.redo() == act }
}

test "Undo goes back to the opening, through more than a thousand changes" {
  var journal = Journal.new([Frozen.of(Change { deed: :winter(0, :mild) })])
  for date in 0..1500 { journal.add(:winter(date, :bitter)) }
  for _ in 0..1500 { expect journal.undo() is not none }
  expect journal.changes().size == 1 and not journal.can_undo()
}
