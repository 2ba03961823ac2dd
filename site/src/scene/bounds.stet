// Where the land ends. A place here is in paces, as a Spot is, but it may be in the sky or beyond
// another edge.
import shading { Vec2, vec2 }
import ../rules/grid { Spot, cell_paces, columns, rows }

// There's a pace to spare, since rounding can put the canvas's own edge just past the land's.
const far_corner = vec2(F32(columns * cell_paces + 1), F32(rows * cell_paces + 1))

// How far a place is inside each of the four edges.
fn margins_of(place: Vec2) -> [F32; 4] {
  [place.x, place.y, far_corner.x - place.x, far_corner.y - place.y]
}

pub fn is_on_land(place: Vec2) -> Bool { margins_of(place).all(margin => margin >= 0) }

pub fn spot_at(place: Vec2) -> Spot? {
  if is_on_land(place) { spot_near(place) } else { none }
}

// Where a straight line starts and ends on the land, or none if it misses the land.
pub fn part_on_land(from: Vec2, to: Vec2) -> (Spot, Spot)? {
  // These are the shares of the line that are cut off each end.
  var head: F32 = 0, tail: F32 = 0
  for edge, before in margins_of(from) {
    after = margins_of(to)[edge]
    if before < 0 and after < 0 { return none }
    if before < 0 { head = max(head, before / (before - after)) }
    if after < 0 { tail = max(tail, after / (after - before)) }
  }

  if head + tail > 1 { return none }
  (spot_near(from + (to - from) * head), spot_near(to + (from - to) * tail))
}

fn spot_near(place: Vec2) -> Spot {
  Spot.near(place.x.to_int_clamped(), place.y.to_int_clamped())
}
