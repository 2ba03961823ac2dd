// The land is a grid of cells. Columns run north, from the pole's side to the sun's, and rows run
// from the horizon toward the viewer.

pub const columns = 96
pub const rows = 36
pub const cell_count = columns * rows

// A cell is this many paces across.
pub const cell_paces = 100

pub type Cell = Int where 0 <= it < cell_count

pub fn column_of(cell: Cell) -> Int { cell % columns }

pub fn row_of(cell: Cell) -> Int { cell / columns }

pub fn cell_at(column: Int, row: Int) -> Cell? {
  if 0 <= column < columns and 0 <= row < rows { row * columns + column } else { none }
}

pub type Along = Int where 0 <= it < columns * cell_paces
pub type Across = Int where 0 <= it < rows * cell_paces

// A place, in paces. Its type keeps it on the land.
pub data Spot { x: Along, y: Across }

// The place on the land that's nearest to these coordinates.
pub fn Spot.near(x: Int, y: Int) -> Spot {
  Spot { x: x.clamp(0, columns * cell_paces - 1), y: y.clamp(0, rows * cell_paces - 1) }
}

pub fn Spot.on_northern_edge(y: Across) -> Spot { Spot { x: columns * cell_paces - 1, y } }

pub fn Spot.cell(self) -> Cell { @y / cell_paces * columns + @x / cell_paces }

pub fn Spot.column(self) -> Int { @x / cell_paces }

// The straight distance to within a twentieth, which needs no square root.
pub fn Spot.distance_to(self, other: Spot) -> Int {
  (along, across) = ((@x - other.x).abs(), (@y - other.y).abs())
  max(max(along, across), (max(along, across) * 7 + min(along, across) * 4) / 8)
}

pub fn center_of(cell: Cell) -> Spot {
  Spot.near(
    column_of(cell) * cell_paces + cell_paces / 2,
    row_of(cell) * cell_paces + cell_paces / 2,
  )
}

// The cells whose centers are within `radius` paces of a place.
pub fn cells_around(center: Spot, radius: Int) -> List<Cell> {
  claim every cell: Cell {
    result.has(cell) == (center_of(cell).distance_to(center) <= radius)
  }

  first = Spot.near(center.x - radius, center.y - radius).cell()
  last = Spot.near(center.x + radius, center.y + radius).cell()
  var cells = List<Cell>()
  for row in row_of(first)..=row_of(last) {
    invariant every cell: Cell {
      cells.has(cell) == (row_of(cell) < row and center_of(cell).distance_to(center) <= radius)
    }

    for column in column_of(first)..=column_of(last) {
      invariant every done: Cell {
        cells.has(done)
          == (done < row * columns + column and center_of(done).distance_to(center) <= radius)
      }

      cell = row * columns + column
      if center_of(cell).distance_to(center) <= radius { cells.push(cell) }
    }
  }

  cells
}
