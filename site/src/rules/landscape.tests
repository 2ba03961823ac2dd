test "the river crosses every row, and the ridge leaves passes" {
  first = first_land(1)
  rows = first.terrain.chunks(grid.columns).list()
  expect rows.all(row => row.has(:water))
  expect rows.count(row => not row.has(:crag)) == 9
}

test "the forest is richer than the pasture, and the way between is poorest" {
  soil = first_land(1).soil
  totals = [0, 45, 80].map(
    from => soil.chunks(grid.columns).list().sum(row => row[from..from + 15].sum(s => Int(s)))
  )
  expect totals[0] > totals[2] > totals[1]
}

type Nudge = Int where -300 <= it <= 300
type Daubs = List<(land.Brush, Nudge, Nudge)> where it.size <= 6

test "whatever was painted, Clear leaves the soil that a place would have started with" (
  seed: u8,
  at: grid.Spot,
  daubs: Daubs,
) {
  var ground = first_land(seed)
  for (brush, right, down) in daubs {
    ground.paint(Dab { brush, at: grid.Spot.near(at.x + right, at.y + down) })
  }

  ground.paint(Dab { brush: :clear, at })
  for cell in grid.cells_around(at, land.Brush.clear.radius) {
    expect ground.terrain[cell] == :open and ground.soil[cell] == first_soil(seed, cell)
  }
}

test "away from its beds, the first land's soil is all ordinary" (seed: u8) {
  first = first_land(seed)
  centers = beds.map(((column, row)) => grid.center_of(row * grid.columns + column))
  for cell in 0..cell_count {
    is_bed = centers.any(at => at.distance_to(grid.center_of(cell)) <= land.Brush.ferns.radius)
    expect (first.soil[cell] == first.ordinary_soil[cell]) != is_bed
  }
}
