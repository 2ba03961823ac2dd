// Putting one foot in front of another.
import ./animal { Animal }
import ./grid { Spot }
import ./land { Land }

// Moves an animal up to `pace` toward a place, and returns the effort that it took.
pub fn walk(edit walker: Animal, toward: Spot, pace: Int, ground: Land) -> Size {
  // Nobody walks onto a crag. One that had a crag raised under it may climb down.
  claim if is_crag(walker.at, ground) { is_crag(old walker.at, ground) }

  from = walker.at
  is_wading = ground.terrain[from.cell()] != :open
  distance = max(from.distance_to(toward), 1)
  reach = min(if is_wading { pace / 2 } else { pace }, distance)
  along = (toward.x - from.x) * reach / distance
  walker.at = stride(from, along, (toward.y - from.y) * reach / distance, ground)
  if along.abs() * 5 > reach { walker.faces_north = along > 0 }

  paces = from.distance_to(walker.at)
  walker.paces_walked += paces
  heaviness = if is_wading { 500 } else { 100 - ground.wear(from.cell()) * 3 / 10 }
  walker.walking_effort(paces * heaviness / 100)
}

// Each way is tried by itself, so a walker slides along a wall and can't slip through its corners.
fn stride(from: Spot, along: Int, across: Int, ground: Land) -> Spot {
  halfway = step_to(from, Spot.near(from.x + along, from.y), ground)
  step_to(halfway, Spot.near(halfway.x, halfway.y + across), ground)
}

fn step_to(from: Spot, to: Spot, ground: Land) -> Spot {
  if is_crag(to, ground) and not is_crag(from, ground) { from } else { to }
}

fn is_crag(at: Spot, ground: Land) -> Bool { ground.terrain[at.cell()] == :crag }
