// Putting one foot in front of another.
import ./animal { Animal }
import ./choice { Percent }
import ./grid { Cell, Spot, cell_count, cell_paces }
import ./land { Land, Terrain }

// A step is shorter than a cell. It goes along the land and then across it, and neither leg leads
// onto a crag. One that had a crag raised under it may only take the shortest way down.
pub spec fn is_one_step(from: Spot, to: Spot, terrain: [Terrain]) -> Bool {
  turn = Spot { x: to.x, y: from.y }
  (to.x - from.x).abs() < cell_paces
    and (to.y - from.y).abs() < cell_paces
    and (terrain[turn.cell()] != :crag or terrain[from.cell()] == :crag)
    and (terrain[to.cell()] != :crag or terrain[turn.cell()] == :crag)
    and (terrain[from.cell()] != :crag or to == from or is_step_down(from, to, terrain))
}

spec fn is_step_down(from: Spot, to: Spot, terrain: [Terrain]) -> Bool {
  any foot: Cell {
    goal = grid.center_of(foot)
    is_nearest_off_crags(foot, from, terrain)
      and min(from.x, goal.x) <= to.x <= max(from.x, goal.x)
      and min(from.y, goal.y) <= to.y <= max(from.y, goal.y)
  }
}

spec fn is_nearest_off_crags(foot: Cell, from: Spot, terrain: [Terrain]) -> Bool {
  terrain[foot] != :crag and every other: Cell {
    terrain[other] == :crag
      or grid.center_of(foot).distance_to(from) <= grid.center_of(other).distance_to(from)
  }
}

spec fn share_a_side(one: Cell, other: Cell) -> Bool {
  (grid.column_of(one) - grid.column_of(other)).abs()
      + (grid.row_of(one) - grid.row_of(other)).abs()
    == 1
}

// No step leads out of a pen of any shape, though its wall is one cell thick and its crags touch
// only at their corners.
pub proof fn walls_hold(pen: Set<Cell>, terrain: [Terrain], from: Spot, to: Spot) {
  require terrain.size == cell_count
  require every inside in pen {
    terrain[inside] != :crag and every beside: Cell {
      if share_a_side(inside, beside) { pen.has(beside) or terrain[beside] == :crag }
    }
  }

  require pen.has(from.cell()) and is_one_step(from, to, terrain)
  claim pen.has(to.cell())

  // Neither leg of a step gets further than the cell beside it.
  turn = Spot { x: to.x, y: from.y }
  prove (turn.cell() == from.cell() or share_a_side(from.cell(), turn.cell()))
    and (to.cell() == turn.cell() or share_a_side(turn.cell(), to.cell()))
}

// Wading or climbing is five times as hard as walking, and a road takes off up to three tenths.
pub fn step_effort(walker: Animal, paces: Size, terrain: Terrain, wear: Percent) -> Size {
  // Only a shuffle of a pace or two can round down to nothing, and standing still is free.
  claim if paces >= 3 { result > 0 }
  claim if paces == 0 { result == 0 }

  heaviness = if terrain == :open { 100 - wear * 3 / 10 } else { 500 }
  walker.walking_effort(paces * heaviness / 100)
}

pub proof fn roads_only_help(walker: Animal, paces: Size, terrain: Terrain, wear: Percent) {
  require paces < 2 * cell_paces
  claim step_effort(walker, paces, terrain, 100) <= step_effort(walker, paces, terrain, wear)
  claim step_effort(walker, paces, terrain, wear) <= step_effort(walker, paces, terrain, 0)
}

// Moves an animal up to `pace` toward a goal, and returns the effort that it took. One that had a
// crag raised under it climbs down first, wherever it means to go.
pub fn walk(edit walker: Animal, goal: Spot, pace: Int, ground: Land) -> Size {
  proved require 0 <= pace < cell_paces
  claim is_one_step(old walker.at, walker.at, ground.terrain)

  spec start = (old walker).at
  claim result == step_effort(
    walker,
    start.distance_to(walker.at),
    ground.terrain[start.cell()],
    ground.wear(start.cell()),
  )

  // Nobody walks onto a crag.
  claim if is_crag(walker.at, ground) { is_crag(old walker.at, ground) }

  from = walker.at
  toward = if is_crag(from, ground) {
    way_down(from, ground).map(grid.center_of) else from
  } else {
    goal
  }

  is_wading = ground.terrain[from.cell()] != :open
  distance = max(from.distance_to(toward), 1)
  reach = min(if is_wading { pace / 2 } else { pace }, distance)
  along = (toward.x - from.x) * reach / distance
  walker.at = stride(from, along, (toward.y - from.y) * reach / distance, ground)
  if along.abs() * 5 > reach { walker.faces_north = along > 0 }

  paces = from.distance_to(walker.at)
  walker.paces_walked += paces
  step_effort(walker, paces, ground.terrain[from.cell()], ground.wear(from.cell()))
}

// The nearest cell that isn't a crag, if there is one.
fn way_down(from: Spot, ground: Land) -> Cell? {
  claim if result is some(foot) { is_nearest_off_crags(foot, from, ground.terrain) }
  claim if result is none {
    every cell: Cell { ground.terrain[cell] == :crag }
  }

  var nearest: Cell? = none, least = 0
  for cell in 0..cell_count {
    invariant if nearest is some(foot) {
      ground.terrain[foot] != :crag and least == grid.center_of(foot).distance_to(from)
    }

    invariant every seen: Cell {
      seen >= cell
        or ground.terrain[seen] == :crag
        or (nearest is not none and least <= grid.center_of(seen).distance_to(from))
    }

    if ground.terrain[cell] == :crag { continue }
    distance = grid.center_of(cell).distance_to(from)
    if nearest is none or distance < least { (nearest, least) = (cell, distance) }
  }

  nearest
}

// Each way is tried by itself, so a walker slides along a wall and can't slip through its corners.
fn stride(from: Spot, along: Int, across: Int, ground: Land) -> Spot {
  halfway = step_to(from, Spot.near(from.x + along, from.y), ground)
  step_to(halfway, Spot.near(halfway.x, halfway.y + across), ground)
}

fn step_to(from: Spot, to: Spot, ground: Land) -> Spot {
  if is_crag(to, ground) and not is_crag(from, ground) { from } else { to }
}

pub fn is_crag(at: Spot, ground: Land) -> Bool { ground.terrain[at.cell()] == :crag }
