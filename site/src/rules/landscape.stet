// The land that a world starts with: a forest with fern beds, a ridge with passes, a river with
// fords, and pasture beyond.
import ./chance { roll }
import ./grid { Cell, cell_count }
import ./land { Dab, Land, Terrain }

// The columns and rows of the first fern beds. The last two are on the way north.
pub const beds = [
  (5, 7), (15, 4), (26, 9), (12, 16), (4, 25), (22, 21), (14, 30), (29, 30), (50, 9), (69, 31),
]

const ridge_column = 42
const passes = [8, 18, 30]
const river_column = 59
const fords = [4, 15, 26]

pub fn first_land(seed: Int) -> Land {
  claim every cell: Cell { result.ordinary_soil[cell] == first_soil(seed, cell) }

  soil = List.filled_by(cell_count, cell => first_soil(seed, cell))
  var land = Land {
    terrain: List.filled_by(cell_count, cell => first_terrain(cell)),
    soil,
    ordinary_soil: soil,
  }

  for (column, row) in beds {
    land.paint(Dab { brush: :ferns, at: grid.center_of(row * grid.columns + column) })
  }

  land
}

fn first_terrain(cell: Cell) -> Terrain {
  (column, row) = (grid.column_of(cell), grid.row_of(cell))
  from_ridge = column * 10 - (ridge_column * 10 + sway(row + 3, 26, 30))
  from_river = column * 10 - (river_column * 10 + sway(row, 22, 28) + row)
  if from_ridge.abs() <= 10 and passes.all(pass => (pass - row).abs() > 1) { return :crag }

  // A ford is where the river is narrowest, and so cheapest to wade.
  to_ford = fords.map(ford => (ford - row).abs()).min() else 0
  if from_river.abs() <= 8 + min(to_ford * 4, 16) { :water } else { :open }
}

// A smooth wave along the rows, which swings `reach` to each side.
fn sway(row: Int, wavelength: Int, reach: Int) -> Int {
  phase = row % wavelength * 200 / wavelength - 100
  reach * phase * (100 - phase.abs()) / 2500
}

fn first_soil(seed: Int, cell: Cell) -> u8 {
  column = grid.column_of(cell)
  forest = (land.forest_edge + 4 - column).clamp(0, 8) * 3
  pasture = (column + 4 - land.pasture_edge).clamp(0, 8) * 2
  u8(2 + forest + pasture + patchiness(seed, cell) * 20 / 100)
}

// Smooth noise from 0 to 99, in patches that are a few cells across.
fn patchiness(seed: Int, cell: Cell) -> Int {
  span = 5
  (column, row) = (grid.column_of(cell), grid.row_of(cell))
  var total = 0
  for down in 0..2 {
    for right in 0..2 {
      corner = (row / span + down) * grid.columns + column / span + right
      along = span - (column % span - right * span).abs()
      across = span - (row % span - down * span).abs()
      total += roll(100, seed, corner) * along * across
    }
  }

  total / (span * span)
}
