const middle = grid.center_of(18 * grid.columns + 48)

fn painted(brushes: [Brush]) -> Land {
  var land = Land {
    ordinary_soil: List.filled(cell_count, u8(7)),
    soil: List.filled(cell_count, u8(7)),
  }

  for brush in brushes { land.paint(Dab { brush, at: middle }) }
  land
}

test "each brush changes the ground under it, and not the ground beyond" {
  (here, beyond) = (middle.cell(), middle.cell() + 3)
  expect painted([:ferns]).soil[here] == 100 and painted([:ferns]).soil[beyond] == 7
  expect painted([:crags]).terrain[here] == :crag and painted([:crags]).terrain[beyond] == :open
  expect painted([:water]).terrain[here] == :water and painted([:water]).terrain[beyond] == :open
  cleared = painted([:ferns, :crags, :clear])
  expect cleared.terrain[here] == :open and cleared.soil[here] == 7
}

test "ferns grow in the light, up to their limit, and never on rock or water" {
  (bed, cell) = (painted([:ferns]), middle.cell())
  expect bed.growth(cell, 0, 100, 4) == 320 and bed.growth(cell, 0, 50, 4) == 160
  expect bed.growth(cell, 17_990, 100, 4) == 10 and bed.growth(cell, 19_000, 100, 4) == 0
  expect painted([:ferns, each(:crags, :water)]).growth(cell, 0, 100, 4) == 0
}

test "snow hides low ferns, and rock hides them all" {
  expect Land {}.within_reach(0, 2000, 0) == 2000 and Land {}.within_reach(0, 2000, 100) == 0
  expect Land {}.within_reach(0, 9000, 100) == 4000
  expect painted([:crags]).within_reach(middle.cell(), 9000, 0) == 0
}

test "a footstep between two cells marks both" {
  var land = Land {}
  land.tread(Spot { x: 125, y: 50 }, 400)
  expect land.trodden[..3] == [100, 300, 0]
}

test "a road stunts its ferns, and grows over only in the light" {
  var land = painted([:ferns])
  cell = middle.cell()
  land.tread(middle, deepest_mark)
  expect land.growth(cell, 0, 100, 4) == 80
  land.heal(cell, 0)
  expect land.wear(cell) == 100
  for _ in 0..1000 { land.heal(cell, 100) }
  expect land.wear(cell) == 0
}
