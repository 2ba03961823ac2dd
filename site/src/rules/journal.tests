type Place = Int where 0 <= it <= 2
type Step = add(Deed) | switch(Place) | start_over | undo | redo

// The model keeps a plain copy of the list for each thing that was done, and a finger in them.
test "a journal agrees with a copy kept at each step" (steps: List<Step>) {
  var journal = Journal.new([]), copies: List<List<Change>> = [[]], finger = 0
  for step in steps {
    var next = copy copies[finger]
    match step {
      :add(deed) => {
        journal.add(deed)
        next.push(Change { deed })
      }
      :switch(place) => if place < next.size {
        journal.switch(place)
        next[place].is_on = not next[place].is_on
      }
      :start_over => {
        journal.start_over()
        next.clear()
      }
      :undo => expect (journal.undo() is none) == (finger == 0)
      :redo => expect (journal.redo() is none) == (finger == copies.size - 1)
    }

    if next != copies[finger] {
      copies.truncate(finger + 1)
      copies.push(next)
      finger += 1
    }

    if step == :undo and finger > 0 { finger -= 1 }
    if step == :redo and finger < copies.size - 1 { finger += 1 }
    expect journal.changes().map(one => one.value) == copies[finger]
    expect journal.can_undo() == (finger > 0) and journal.can_redo() == (finger < copies.size - 1)
  }
}

test "Undo and Redo tell what they did" {
  var journal = Journal.new([])
  mild = Change { deed: :winter(1004, :mild) }
  journal.add(mild.deed)
  journal.switch(0)
  journal.start_over()
  acts: List<Act> = [
    :make(Frozen.of(mild)),
    :switch(Frozen.of(Change { ..mild, is_on: false })),
    :start_over,
  ]
  for act in reverse acts { expect journal.undo() == act }
  for act in acts { expect journal.redo() == act }
}

test "Undo goes back to the opening, through more than a thousand changes" {
  var journal = Journal.new([Frozen.of(Change { deed: :winter(0, :mild) })])
  for date in 0..1500 { journal.add(:winter(date, :bitter)) }
  for _ in 0..1500 { expect journal.undo() is not none }
  expect journal.changes().size == 1 and not journal.can_undo()
}
