// Keeps a followed animal in sight, though panels and controls lie over parts of the canvas.
import shading { Vec2, vec2 }
import ./lens { Lens }

// `low` is the top left corner, and `high` the bottom right.
pub data Box { low: Vec2, high: Vec2 }

fn Box.area(self) -> F32 {
  sides = (@high - @low).max(Vec2.zero())
  sides.x * sides.y
}

fn Box.part_in(self, other: Box) -> Box {
  Box { low: @low.max(other.low), high: @high.min(other.high) }
}

fn Box.area_under(self, covers: [Box]) -> F32 { covers.sum(cover => @part_in(cover).area()) }

// All in the picture's units. `extent` is measured from the foot, and `stride` is how far that has
// come since the last frame.
pub data Subject { foot: Vec2, extent: Box, stride: Vec2 }

// What lies over the canvas, in its pixels. An animal can still be seen behind `words`.
pub data Covers { solid: List<Box> = [], words: List<Box> = [] }

// The pixels that are kept free around the animal.
const margin: F32 = 4

// All in the canvas's pixels. The land's edges stop the view, so the foot can only be shown within
// `reach`.
data Layout { canvas: Box, covers: read Covers, extent: Box, reach: Box }

fn Layout.of(lens: Lens, subject: Subject, covers: Covers) -> Layout {
  scale = lens.size / lens.camera().size
  (low, high) = lens.reach_of(subject.foot)
  Layout {
    canvas: Box { low: Vec2.zero(), high: lens.size },
    covers,
    extent: Box {
      low: subject.extent.low * scale - margin,
      high: subject.extent.high * scale + margin,
    },
    reach: Box { low, high },
  }
}

// The animal's box, with its foot at a point.
fn Layout.box_at(self, foot: Vec2) -> Box {
  Box { low: foot + @extent.low, high: foot + @extent.high }
}

fn Layout.hidden_at(self, foot: Vec2) -> F32 {
  box = @box_at(foot)
  box.area() - box.part_in(@canvas).area() + box.area_under(@covers.solid)
}

fn Layout.behind_words_at(self, foot: Vec2) -> F32 { @box_at(foot).area_under(@covers.words) }

// Areas that differ by less than a pixel count as equal, or rounding would make the view twitch.
fn keep_least(edit points: List<Vec2>, area_at: fn(Vec2) -> F32) {
  least = points.map(area_at).min() else return
  points.retain(point => area_at(point) < least + 1)
}

// Of the points that hide least, the nearest to the middle. Along each axis, that's either the
// middle itself or a place where the animal just touches an edge.
fn Layout.best_point(self) -> Vec2 {
  middle = @canvas.high / 2
  var stops: List<Vec2> = [middle, @canvas.low - @extent.low, @canvas.high - @extent.high]
  for cover in @covers.solid + @covers.words {
    stops.extend([cover.low - @extent.high, cover.high - @extent.low])
  }

  reachable = stops.map(stop => stop.min(@reach.high).max(@reach.low))
  var points = reachable.flat_map(along => reachable.map(across => vec2(along.x, across.y)))
  keep_least(edit points, point => @hidden_at(point))
  keep_least(edit points, point => @behind_words_at(point))
  points.min_by(point => (point - middle).length()) else panic("the least is always kept")
}

// Moves the view a share of the way to where the animal is best seen.
pub fn follow(edit lens: Lens, subject: Subject, covers: Covers, share: F32) {
  (layout, now) = (Layout.of(lens, subject, covers), lens.point_of(subject.foot))

  // A drift lags behind a walker, so the view keeps pace where that would hide it.
  if layout.hidden_at(now) + layout.behind_words_at(now) >= 1 { lens.shift(subject.stride) }
  lens.shift((subject.foot - lens.under(layout.best_point())) * share)
}
