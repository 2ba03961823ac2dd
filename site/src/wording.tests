import ./helpers/strokes { in_one_drag, stroke_of }

test "a stroke is named by its brushes and its first dab's date, and a winter by its year" {
  expect title_of(stroke_of(:crags, [(0, 0)], dates: [1079, 1080])) == "Crags, autumn, year 2"
  mixed =
    in_one_drag([Brush.water, :ferns, :water].map(brush => stroke_of(brush, [(0, 0)], dates: [0])))
  expect title_of(mixed) == "Water and ferns, summer, year 1"
  expect title_of(Change { deed: :winter(1439, :mild) }) == "Mild winter, year 2"
}

test "Undo and Redo say which way a switch went" {
  act = Act.switch(Frozen.of(Change { deed: :winter(1440, :bitter), is_on: false }), 1)
  expect undone(act) == "Switched on Bitter winter, year 3"
  expect redone(act) == "Switched off Bitter winter, year 3"
}

test "a row of several strokes counts them, and so does what's said of its switch" {
  made = stroke_of(:ferns, [(0, 0)])
  expect title_of(made, count: 3) == "Ferns ×3, autumn, year 2"
  expect undone(:switch(Frozen.of(made), 2)) == "Switched off Ferns ×2, autumn, year 2"
  expect redone(:switch(Frozen.of(made), 2)) == "Switched on Ferns ×2, autumn, year 2"
}
