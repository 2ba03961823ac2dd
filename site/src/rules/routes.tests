import ./landscape

fn cell(column: Int, row: Int) -> Cell { row * grid.columns + column }

fn way(route: Route, from: Cell) -> List<Cell> {
  var cells: List<Cell> = [from], at = from
  while not route.ends_at(at) {
    at = route.next(at)
    cells.push(at)
  }

  cells
}

test "the ways lead to the pasture and back to the forest, around every crag" {
  ground = landscape.first_land(1)
  routes = survey(ground)
  for row in 0..grid.rows {
    (out, back) = (way(routes.north, cell(2, row)), way(routes.home, cell(94, row)))
    expect grid.column_of(out[out.size - 1]) >= land.pasture_edge
    expect grid.column_of(back[back.size - 1]) < land.forest_edge
    expect (out + back).all(step => ground.terrain[step] != :crag)
  }
}

test "the way finds the one gap in a wall, even a slanting wall that's one cell thick" {
  var ground = Land {}
  for row in 0..grid.rows - 1 { ground.terrain[cell(40 + row, row)] = :crag }
  expect way(survey(ground).north, cell(10, 0)).any(step => grid.row_of(step) == grid.rows - 1)
}

test "the way bends to join a road" {
  var ground = Land {}
  expect not way(survey(ground).north, cell(10, 6)).has(cell(50, 15))
  for column in 0..grid.columns {
    ground.tread(grid.center_of(cell(column, 15)), land.deepest_mark)
  }

  expect way(survey(ground).north, cell(10, 6)).has(cell(50, 15))
}
