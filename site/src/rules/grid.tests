test "a cell's center is in that cell" (cell: Cell) {
  expect center_of(cell).cell() == cell
  expect cell_at(column_of(cell), row_of(cell)) == cell
}

expect cell_at(columns, 0) is none and cell_at(0, -1) is none

test "a distance is within a twentieth of the straight line" (a: Spot, b: Spot) {
  straight = F64(a.x - b.x).hypot(F64(a.y - b.y))
  expect (F64(a.distance_to(b)) - straight).abs() <= straight / 20.0 + 1.0
}

test "the cells around a corner don't wrap to the far side" {
  expect cells_around(center_of(0), 100) == [0, 1, columns]
}
