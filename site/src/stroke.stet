// Turns a drag into evenly spaced dabs, so that a quick one leaves no gaps in a wall.
import shading { Vec2 }
import ./rules/grid { Spot }
import ./scene/bounds

const spacing = 60

// `pointer` is in paces, and may be off the land. Dabs wait in `unpainted` until they're taken.
pub type Stroke { pointer: Vec2, last_dab: Spot? = none, unpainted: List<Spot> = [] }

pub fn Stroke.new(pointer: Vec2) -> Stroke {
  var stroke = Stroke { pointer }
  stroke.drag_to(pointer)
  stroke
}

pub fn Stroke.drag_to(edit self, pointer: Vec2) {
  @pointer = pointer
  spot = bounds.spot_at(pointer) else {
    @last_dab = none
    return
  }

  spots: List<Spot> = if @last_dab is some(last) { dabs_between(last, spot) } else { [spot] }
  for at in spots { @dab(at) }
}

// A move so small that the press may still be a tap.
pub fn Stroke.waver_to(edit self, pointer: Vec2) { @pointer = pointer }

// A finger's tap is one dab, where it lifts.
pub fn Stroke.lift_at(edit self, pointer: Vec2, is_finger_tap: Bool) {
  if is_finger_tap { self = Stroke.new(pointer) }
}

pub fn Stroke.take_dabs(edit self) -> List<Spot> { replace(edit @unpainted, []) }

fn Stroke.dab(edit self, at: Spot) {
  @unpainted.push(at)
  @last_dab = at
}

// The places to dab on the way from the last dab to the pointer. There are none until the pointer
// has gone far enough.
fn dabs_between(last: Spot, pointer: Spot) -> List<Spot> {
  distance = last.distance_to(pointer)
  List.filled_by(distance / spacing, k => {
    gone = (k + 1) * spacing
    Spot.near(
      last.x + (pointer.x - last.x) * gone / distance,
      last.y + (pointer.y - last.y) * gone / distance,
    )
  })
}
