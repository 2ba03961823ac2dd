// Turns the pointer's path into dabs, so that a quick drag leaves no gaps in a wall. The path is
// straight from each position to the next, and only the part that's on the land is dabbed.
import shading { Vec2 }
import ./rules/grid { Spot }
import ./scene/bounds

const spacing = 60

// `pointer` is in paces, and may be off the land. Dabs wait in `unpainted` until they're taken.
pub type Stroke {
  pointer: Vec2,
  has_left_land: Bool = false,
  last_dab: Spot? = none,
  unpainted: List<Spot> = [],
}

pub fn Stroke.new(pointer: Vec2) -> Stroke {
  var stroke = Stroke { pointer }
  stroke.drag_to(pointer)
  stroke
}

pub fn Stroke.drag_to(edit self, pointer: Vec2) {
  from = replace(edit @pointer, pointer)
  is_off_land = not bounds.is_on_land(pointer)
  if is_off_land { @has_left_land = true }
  (start, end) = bounds.part_on_land(from, pointer) else return

  if @last_dab is none { @dab([start]) }

  // The last dab only says when the next is due. Heading on from there would cut a corner.
  if @last_dab is some(last) and last.distance_to(end) >= spacing {
    @dab(dabs_between(start, end, head_start: min(last.distance_to(start), spacing - 1)))
  }

  if is_off_land {
    @dab([end])
    @last_dab = none
  }
}

// A finger's tap on the land is one dab, where it lifts.
pub fn Stroke.lift_at(edit self, pointer: Vec2, is_finger_tap: Bool) {
  if is_finger_tap and not @has_left_land and bounds.is_on_land(pointer) {
    self = Stroke.new(pointer)
  } else if pointer != @pointer {
    @drag_to(pointer)
  }
}

pub fn Stroke.take_dabs(edit self) -> List<Spot> { replace(edit @unpainted, []) }

fn Stroke.dab(edit self, spots: [Spot]) {
  @unpainted.extend(spots)
  if spots.last() is some(last) { @last_dab = last }
}

// The places to dab along a line, whose start is already `head_start` paces from a dab. There are
// none until it has gone far enough.
fn dabs_between(start: Spot, end: Spot, head_start: Int = 0) -> List<Spot> {
  distance = start.distance_to(end)
  List.filled_by((head_start + distance) / spacing, k => {
    gone = (k + 1) * spacing - head_start
    Spot.near(
      start.x + (end.x - start.x) * gone / distance,
      start.y + (end.y - start.y) * gone / distance,
    )
  })
}
