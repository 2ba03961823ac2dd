// Strokes for tests to paint, and to keep in a journal.
import shading { vec2 }
import ../rules/change { Change, Date, DatedDab }
import ../rules/grid { Spot }
import ../rules/land { Brush, Dab }
import ../stroke { Stroke }

// The dabs that the pointer gives as it crosses the land, by default from the horizon to the near
// edge.
pub fn dabs_across(brush: Brush, x: F32, from: F32 = 0, to: F32 = 3600) -> List<Dab> {
  var stroke = Stroke.new(vec2(x, from))
  stroke.lift_at(vec2(x, to), false)
  stroke.take_dabs().map(at => Dab { brush, at })
}

// It has a dab at each place, on each date.
pub fn stroke_of(brush: Brush, places: [(Int, Int)], dates: [Date] = [1004]) -> Change {
  dabs = dates.flat_map(date => places.map(((x, y)) => DatedDab {
    date,
    dab: Dab { brush, at: Spot.near(x, y) },
  }))

  Change { deed: :stroke(dabs) }
}

// One stroke that has the dabs of all these, as when the brush is changed in mid-drag.
pub fn in_one_drag(strokes: [Change]) -> Change {
  var dabs = List<DatedDab>()
  for made in strokes {
    :stroke(more) = made.deed else panic("it's a stroke")
    dabs.extend(more)
  }

  Change { deed: :stroke(dabs) }
}

pub fn switched_off(made: Change) -> Change { Change { ..made, is_on: false } }

pub fn frozen(changes: [Change]) -> List<Frozen<Change>> { changes.map(one => Frozen.of(one)) }
