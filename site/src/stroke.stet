// Turns the pointer's path into dabs, so that a quick drag leaves no gaps in a wall. The path is
// straight from each position to the next, and only the part that's on the land is dabbed.
import shading { Vec2 }
import ./rules/grid { Cell, Spot, cell_paces }
import ./rules/land { Brush }
import ./scene/bounds

const spacing = 60
const least_reach = Brush.all.map(brush => brush.radius).min() else 0

// `pointer` is in paces, and may be off the land. Dabs wait in `unpainted` until they're taken.
pub type Stroke {
  pointer: Vec2,
  has_left_land: Bool = false,
  last_dab: Spot? = none,
  unpainted: List<Spot> = [],
}

pub fn Stroke.new(pointer: Vec2) -> Stroke {
  var stroke = Stroke { pointer }
  stroke.drag_to(pointer)
  stroke
}

pub fn Stroke.drag_to(edit self, pointer: Vec2) {
  from = replace(edit @pointer, pointer)
  is_off_land = not bounds.is_on_land(pointer)
  if is_off_land { @has_left_land = true }
  (start, end) = bounds.part_on_land(from, pointer) else return

  // Heading on from the last dab rounds off a corner a little. Only a stroke that has stayed on the
  // land does that, and only if it misses no cell. Any other starts afresh from its path whenever a
  // dab is due.
  if @last_dab is some(last) and not @has_left_land {
    rounded = dabs_between(last, end)
    @dab(if covers([last] + rounded, start, end) { rounded } else { dabs_along(start, end) })
  } else if is_off_land {
    @dab(dabs_along(start, end))
    @last_dab = none
  } else if not (@last_dab is some(last) and last.distance_to(end) < spacing) {
    @dab([start] + dabs_between(start, end))
  }
}

// A move so small that the press may still be a tap. It only counts if the land's edge is involved,
// or if it passes over a cell that's still bare.
pub fn Stroke.waver_to(edit self, pointer: Vec2) {
  if @stays_on_land(pointer) and @has_covered_way_to(pointer) {
    @pointer = pointer
  } else {
    @drag_to(pointer)
  }
}

// A finger's tap on the land is one dab, where it lifts.
pub fn Stroke.lift_at(edit self, pointer: Vec2, is_finger_tap: Bool) {
  if is_finger_tap and @stays_on_land(pointer) {
    self = Stroke.new(pointer)
  } else if pointer != @pointer {
    @drag_to(pointer)
  }
}

pub fn Stroke.take_dabs(edit self) -> List<Spot> { replace(edit @unpainted, []) }

fn Stroke.stays_on_land(self, pointer: Vec2) -> Bool {
  not @has_left_land and bounds.is_on_land(pointer)
}

fn Stroke.has_covered_way_to(self, pointer: Vec2) -> Bool {
  @last_dab is some(last)
    and bounds.part_on_land(@pointer, pointer) is some((start, end))
    and covers([last], start, end)
}

fn Stroke.dab(edit self, spots: [Spot]) {
  @unpainted.extend(spots)
  if spots.last() is some(last) { @last_dab = last }
}

// Whether even the narrowest brush would paint every cell under a line, if it touched these places.
fn covers(dabs: [Spot], start: Spot, end: Spot) -> Bool {
  cells_under(start, end)
    .all(cell => dabs.any(dab => grid.center_of(cell).distance_to(dab) <= least_reach))
}

// A cell counts as a pace wider on each side, since the line's ends were rounded to whole paces.
fn cells_under(start: Spot, end: Spot) -> List<Cell> {
  (along, across) = (end.x - start.x, end.y - start.y)
  var cells = List<Cell>()
  for row in min(start.y, end.y) / cell_paces..=max(start.y, end.y) / cell_paces {
    for column in min(start.column(), end.column())..=max(start.column(), end.column()) {
      cell = row * grid.columns + column
      center = grid.center_of(cell)
      aside = along * (center.y - start.y) - across * (center.x - start.x)
      if aside.abs() <= (cell_paces / 2 + 1) * (along.abs() + across.abs()) { cells.push(cell) }
    }
  }

  cells
}

fn dabs_along(start: Spot, end: Spot) -> List<Spot> { [start] + dabs_between(start, end) + [end] }

// The places to dab on the way from the last dab to the pointer. There are none until the pointer
// has gone far enough.
fn dabs_between(last: Spot, pointer: Spot) -> List<Spot> {
  distance = last.distance_to(pointer)
  List.filled_by(distance / spacing, k => {
    gone = (k + 1) * spacing
    Spot.near(
      last.x + (pointer.x - last.x) * gone / distance,
      last.y + (pointer.y - last.y) * gone / distance,
    )
  })
}
