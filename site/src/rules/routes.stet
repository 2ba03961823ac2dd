// The ways north and home. Each cell points to the next one on the easiest way. Trodden ground is
// easier going, so the ways gather into roads.
import ./chance { roll }
import ./grid { Cell, cell_count }
import ./land { Land, Terrain }

// A cell at the journey's end points to itself.
pub type Route { onward: List<Cell> }

// `terrain` and `soil` are as they were when the ways were found.
pub type Routes { pub north: Route, pub home: Route, terrain: List<Terrain>, soil: List<u8> }

pub fn survey(ground: Land) -> Routes {
  efforts = List.filled_by(cell_count, cell => effort_of(ground, cell))
  Routes {
    north: route_to(efforts, column => column >= land.pasture_edge + 4),
    home: route_to(efforts, column => column < land.forest_edge - 12),
    terrain: ground.terrain,
    soil: ground.soil,
  }
}

// Painting that changed nothing, or that has been cleared again, leaves this true.
pub fn Routes.were_found_on(self, ground: Land) -> Bool {
  @terrain == ground.terrain and @soil == ground.soil
}

// Nobody can cross a crag, but counting it as very hard leads a herd that's walled in to the wall.
const crag_effort: i32 = 5000

// Uneven ground bends the ways, and fern beds draw them in. A faint trail is as easy to follow as a
// highway, so one road doesn't swallow all the others.
fn effort_of(ground: Land, cell: Cell) -> i32 {
  match ground.terrain[cell] {
    :crag => crag_effort
    :water => 110
    :open => {
      roughness = roll(16, grid.column_of(cell) / 4, grid.row_of(cell) / 3)
      i32(18 + roughness - min(ground.wear(cell), 24) / 4 - Int(ground.soil[cell]) / 12)
    }
  }
}

const steps = [(1, 0), (-1, 0), (0, 1), (0, -1), (1, 1), (1, -1), (-1, 1), (-1, -1)]

// This is Dijkstra's search, outward from the goal.
fn route_to(efforts: [i32], is_goal: fn(Int) -> Bool) -> Route {
  var effort_left = List.filled(cell_count, i32.max_value()), frontier = Heap<(i32, Cell)>()
  var onward = List.filled_by(cell_count, cell => Cell(cell))
  for cell in 0..cell_count {
    if not is_goal(grid.column_of(cell)) { continue }
    effort_left[cell] = 0
    frontier.push((0, cell), (a, b) => a.0 < b.0)
  }

  while frontier.pop((a, b) => a.0 < b.0) is some((so_far, cell)) {
    if so_far > effort_left[cell] { continue }
    for (right, down) in steps {
      next = grid.cell_at(grid.column_of(cell) + right, grid.row_of(cell) + down) else continue
      total = so_far + step_effort(efforts, cell, right, down)
      if total >= effort_left[next] { continue }
      (effort_left[next], onward[next]) = (total, cell)
      frontier.push((total, next), (a, b) => a.0 < b.0)
    }
  }

  Route { onward }
}

// A slanting step is longer, and can't squeeze between two crags that touch at their corners.
fn step_effort(efforts: [i32], from: Cell, right: Int, down: Int) -> i32 {
  both_ends = efforts[from] + efforts[from + down * grid.columns + right]
  if right == 0 or down == 0 { return both_ends * 5 }
  is_squeezed = min(efforts[from + right], efforts[from + down * grid.columns]) == crag_effort
  (if is_squeezed { both_ends + crag_effort } else { both_ends }) * 7
}

pub fn Route.next(self, cell: Cell) -> Cell { @onward[cell] }

pub fn Route.ends_at(self, cell: Cell) -> Bool { @onward[cell] == cell }
