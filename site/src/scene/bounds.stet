// Where the land ends. A place here is in paces, as a Spot is, but it may be off the land.
import shading { Vec2 }
import ../rules/grid { Spot }

// This is none in the sky.
pub fn spot_at(place: Vec2) -> Spot? {
  if place.y < 0 {
    none
  } else {
    Spot.near(place.x.to_int_clamped(), place.y.to_int_clamped())
  }
}
