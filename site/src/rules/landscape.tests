test "the river crosses every row, and the ridge leaves passes" {
  first = first_land(1)
  rows = first.terrain.chunks(grid.columns).list()
  expect rows.all(row => row.has(:water))
  expect rows.count(row => not row.has(:crag)) == 9
}

test "the forest is richer than the pasture, and the way between is poorest" {
  soil = first_land(1).soil
  totals = [0, 45, 80].map(
    from => soil.chunks(grid.columns).list().sum(row => row[from..from + 15].sum(s => Int(s)))
  )
  expect totals[0] > totals[2] > totals[1]
}
