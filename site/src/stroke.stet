// Turns a drag into evenly spaced dabs, so that a quick one leaves no gaps in a wall.
import ./rules/grid { Spot }

pub const spacing = 60

// The places to dab on the way from the last dab to the pointer. There are none until the pointer
// has gone far enough.
pub fn dabs_between(last: Spot, pointer: Spot) -> List<Spot> {
  distance = last.distance_to(pointer)
  List.filled_by(distance / spacing, k => {
    gone = (k + 1) * spacing
    Spot.near(
      last.x + (pointer.x - last.x) * gone / distance,
      last.y + (pointer.y - last.y) * gone / distance,
    )
  })
}
