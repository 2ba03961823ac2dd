// How an animal looks for its next meal. It sees only a few places near it.
import ./animal { Animal }
import ./chance { roll }
import ./choice { Percent }
import ./grid { Cell, Spot, cell_count, cell_paces }
import ./land { Land }

// How many animals are in each cell.
pub type Crowd { counts: List<u16> } where counts.size == cell_count

// How many of some places are in a cell or the eight around it.
pub spec fn count_around(cell: Cell, places: [Spot]) -> Int {
  places.count(
    at => (at.column() - grid.column_of(cell)).abs() <= 1
      and (grid.row_of(at.cell()) - grid.row_of(cell)).abs() <= 1
  )
}

pub fn Crowd.of(animals: [Animal]) -> Crowd {
  claim every cell: Cell {
    result.around(cell) == count_around(cell, animals.map(one => one.at))
  }

  var counts = List.filled(cell_count, u16(0))
  for done, animal in animals {
    invariant every cell: Cell {
      total_around(counts, cell) == count_around(cell, animals[..done].map(one => one.at))
    }

    counts[animal.at.cell()] += 1
  }

  Crowd { counts }
}

pub fn Crowd.in_cell(self, cell: Cell) -> Size { @counts[cell] }

// The animals in a cell and the eight around it.
pub fn Crowd.around(self, cell: Cell) -> Size {
  claim result == total_around(@counts, cell)

  var total = 0
  for down in -1..=1 {
    for right in -1..=1 {
      near = grid.cell_at(grid.column_of(cell) + right, grid.row_of(cell) + down) else continue
      total += @counts[near]
    }
  }

  total
}

// This is `Crowd.around` with its loops written out, so that a proof can follow one more animal.
spec fn total_around(counts: [u16], cell: Cell) -> Int {
  (column, row) = (grid.column_of(cell), grid.row_of(cell))
  total_along(counts, column, row - 1)
    + total_along(counts, column, row)
    + total_along(counts, column, row + 1)
}

spec fn total_along(counts: [u16], column: Int, row: Int) -> Int {
  count_at(counts, column - 1, row)
    + count_at(counts, column, row)
    + count_at(counts, column + 1, row)
}

spec fn count_at(counts: [u16], column: Int, row: Int) -> Int {
  if 0 <= column < grid.columns and 0 <= row < grid.rows {
    counts.get(row * grid.columns + column) else 0
  } else {
    0
  }
}

// What a forager can see today.
pub data Surroundings { ground: read Land, ferns: [Size], crowd: read Crowd, snow: Percent }

const places_seen = 5

// The most appealing of a few places in sight, which may be where the animal already is.
pub fn best_place(animal: Animal, around: Surroundings, tick: Int) -> Spot {
  sight = if animal.phase == :staying { 11 * cell_paces } else { 5 * cell_paces }
  var best = animal.at, best_appeal = appeal(animal, animal.at, around)
  for glance in 0..places_seen {
    luck = roll(4 * sight * sight, animal.id * places_seen + glance, tick)
    place =
      Spot.near(animal.at.x - sight + luck % (2 * sight), animal.at.y - sight + luck / (2 * sight))
    if around.ground.terrain[place.cell()] != :open or is_at_rim(place) { continue }
    worth = appeal(animal, place, around) - animal.at.distance_to(place)
    if worth > best_appeal { (best, best_appeal) = (place, worth) }
  }

  best
}

fn is_at_rim(place: Spot) -> Bool {
  place != Spot.near(place.x.clamp(80, 9520), place.y.clamp(30, 3540))
}

// A stayer wants a deep store of ferns and company to huddle with. Any other animal wants only a
// meal and some room.
fn appeal(animal: Animal, place: Spot, around: Surroundings) -> Int {
  cell = place.cell()
  food = around.ground.within_reach(cell, around.ferns[cell], around.snow)
  itself = if cell == animal.at.cell() { 1 } else { 0 }
  jostling = (around.crowd.in_cell(cell) - itself) * 900
  company = around.crowd.around(cell) - (if animal.at.distance_to(place) < 150 { 1 } else { 0 })
  if animal.phase == :staying {
    return min(food, 7000) / 2 + min(company, 4) * 120 - jostling
  }

  min(food, 3000) / 2 - company * 120 - jostling - straying(animal, place.column()) * 200
}

// How many columns a place is outside the range where the animal means to be.
fn straying(animal: Animal, column: Int) -> Int {
  match animal.phase {
    :abroad => max(land.pasture_edge - column, 0)
    :outbound => 0
    else => max(column - land.forest_edge, 0)
  }
}
