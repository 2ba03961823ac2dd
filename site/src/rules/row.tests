import ../helpers/strokes { frozen, in_one_drag, stroke_of, switched_off }

fn sharing(made: Change) -> Change { Change { ..made, shares_row: true } }

fn joins(changes: [Change], made: Change) -> Bool { may_join(frozen(changes), made) }

const bed = stroke_of(:ferns, [(4850, 2250)])

test "the rows are listed from the last made, and each has the strokes that share it" {
  expect listed([]).is_empty()
  changes = frozen([bed, sharing(bed), sharing(bed), bed, bed, sharing(bed)])
  expect listed(changes).map(row => (row.first, row.last)) == [(4, 5), (3, 3), (0, 2)]
  expect around(changes, each(0, 1, 2)) == Row { first: 0, last: 2 }
}

test "a dab touches at twice its brush's reach, and not a pace farther" {
  (brush, most) = each((Brush.ferns, 480), (:crags, 260), (:water, 340), (:clear, 420))
  (right, down) = each((1, 0), (-1, 0), (0, 1), (0, -1))
  for gap in [0, most, most + 1] {
    made = stroke_of(brush, [(4850 + right * gap, 2250 + down * gap)])
    expect joins([stroke_of(brush, [(4850, 2250)])], made) == (gap <= most)
  }
}

// The first is 260 paces away exactly. The estimate has the second at 261, and the last at 258.
test "on the slant, touching goes by the exact distance" {
  for (x, y, is_near) in [
    (100, 240, true), (119, 231, true), (101, 240, false), (188, 188, false),
  ] {
    expect joins([stroke_of(:crags, [(0, 0)])], stroke_of(:crags, [(x, y)])) == is_near
  }
}

test "any dab of a stroke may touch any dab in the top row, but a row below that doesn't count" {
  (first, second) =
    (stroke_of(:crags, [(0, 0), (1000, 0), (2000, 0)]), stroke_of(:crags, [(2200, 0)]))
  made = stroke_of(:crags, [(1000, 3000), (1000, 260), (0, 3000)])
  expect joins([first, sharing(second)], made) and not joins([first, second], made)
  expect not joins([], made)
}

test "only strokes of one brush, and the same one, share a row" {
  mixed = in_one_drag([bed, stroke_of(:water, [(4850, 2250)])])
  winter = Change { deed: :winter(1004, :mild) }
  for other in [stroke_of(:water, [(4850, 2250)]), mixed, winter] {
    expect not joins([bed], other) and not joins([other], bed)
  }

  expect not joins([mixed], mixed) and not joins([winter], winter)
}

test "strokes share a row within one season of one year, by the date of each one's first dab" {
  for (date, is_same) in [(899, false), (900, true), (1079, true), (1080, false), (1724, false)] {
    expect joins([bed], stroke_of(:ferns, [(4850, 2250)], dates: [date])) == is_same
  }

  in_winter = stroke_of(:ferns, [(4850, 2250)], dates: [1080])
  into_winter = in_one_drag([bed, in_winter])
  expect joins([bed], into_winter) and not joins([into_winter], in_winter)
}

test "a stroke doesn't join a row that's switched off" {
  expect joins([bed], bed) and not joins([switched_off(bed)], bed)
}

test "a stroke that's moved onto another journal shares a row only if it did, and still may" {
  (left, right) = (stroke_of(:ferns, [(4450, 2250)]), stroke_of(:ferns, [(5250, 2250)]))
  moved = frozen([sharing(left), sharing(right), right])
  expect stacked(frozen([bed]), moved) == frozen([bed, sharing(left), sharing(right), right])

  // Without the bed between them, the two don't touch.
  below: List<Change> = each([], [switched_off(bed)], [bed, stroke_of(:ferns, [(0, 0)])])
  expect stacked(frozen(below), moved) == frozen(below + [left, right, right])
}

test "a row isn't sound if it has no start, or two brushes, seasons or switches" {
  expect are_sound(frozen([bed, sharing(bed)])) and not are_sound(frozen([sharing(bed)]))
  odd = each(
    stroke_of(:water, [(4850, 2250)]),
    stroke_of(:ferns, [(4850, 2250)], dates: [1080]),
    switched_off(bed),
    Change { deed: :winter(1004, :mild) },
  )
  expect are_sound(frozen([bed, odd])) and not are_sound(frozen([bed, sharing(odd)]))
}

test "a long stroke is tried against a row of a thousand walls" {
  wall = stroke_of(:crags, List.filled_by(60, k => (5000, k * 60)))
  walls = [wall] + List.filled(999, sharing(wall))
  for (x, is_near) in [(4739, false), (4740, true)] {
    expect joins(walls, stroke_of(:crags, List.filled_by(1000, k => (x, k * 3)))) == is_near
  }
}
