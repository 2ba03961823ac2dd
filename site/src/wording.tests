import ./rules/change { Date, DatedDab }
import ./rules/grid { Spot }
import ./rules/land { Dab }

fn stroke_of(dabs: [(Date, Brush)]) -> Change {
  at = Spot { x: 0, y: 0 }
  Change { deed: :stroke(dabs.map(((date, brush)) => DatedDab { date, dab: Dab { brush, at } })) }
}

test "a stroke is named by its brushes and its first dab's date, and a winter by its year" {
  expect title_of(stroke_of([(1079, :crags), (1080, :crags)])) == "Crags, autumn, year 2"
  expect title_of(stroke_of([(0, :water), (0, :ferns), (0, :water)]))
    == "Water and ferns, summer, year 1"
  expect title_of(Change { deed: :winter(1439, :mild) }) == "Mild winter, year 2"
}

test "Undo and Redo say which way a switch went" {
  act = Act.switch(Frozen.of(Change { deed: :winter(1440, :bitter), is_on: false }), 1)
  expect undone(act) == "Switched on Bitter winter, year 3"
  expect redone(act) == "Switched off Bitter winter, year 3"
}

test "a row of several strokes counts them, and so does what's said of its switch" {
  made = stroke_of([(1004, :ferns)])
  expect title_of(made, count: 3) == "Ferns ×3, autumn, year 2"
  expect undone(:switch(Frozen.of(made), 2)) == "Switched off Ferns ×2, autumn, year 2"
  expect redone(:switch(Frozen.of(made), 2)) == "Switched on Ferns ×2, autumn, year 2"
}
