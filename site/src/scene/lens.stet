// Which part of the picture the canvas shows. In the picture, x is the land's column and y is 0 at
// the horizon, with the sky above it and the land below.
import shading { Camera2d, Vec2, clamp, vec2 }
import extra/gestures { Motion }
import ../rules/grid { Spot, cell_paces, columns, rows }
import ./bounds

const sky_share: F32 = 0.32
pub const most_zoom: F32 = 5

// A narrow window opens on only part of the land, since the picture is then no taller than this.
// Below a zoom of 1 it grows taller, so that it still fills the window as more of the land comes
// in.
const tallest: F32 = 62

// `size` is the canvas's, in CSS pixels. `corner` is its top left as a share of the whole picture.
pub type Lens {
  pub readonly size: Vec2 = vec2(1280, 680),
  pub readonly zoom: F32 = 1,
  corner: Vec2 = Vec2.zero(),
}

pub fn Lens.new() -> Lens { Lens {} }

// The picture's height when all of the land just fills the window.
fn Lens.whole_height(self) -> F32 { F32(columns) * @size.y / @size.x }

// The zoom that shows all of the land.
pub fn Lens.least_zoom(self) -> F32 { min(tallest / @whole_height(), 1) }

fn Lens.picture_size(self) -> Vec2 {
  vec2(F32(columns), min(@whole_height(), tallest / min(@zoom, 1)))
}

pub fn Lens.sky_height(self) -> F32 { @picture_size().y * sky_share }

// How tall a row of the land is drawn. The land tilts to fill the window, whatever its shape.
pub fn Lens.tilt(self) -> F32 { @picture_size().y * (1 - sky_share) / F32(rows) }

pub fn Lens.camera(self) -> Camera2d {
  Camera2d {
    top_left: @corner * @picture_size() - vec2(0, @sky_height()),
    size: @size * (@picture_size().y / @size.y / max(@zoom, 1)),
  }
}

// The place in the picture that's under a point of the canvas.
pub fn Lens.under(self, point: Vec2) -> Vec2 { @camera().top_left + point / @size * @camera().size }

// The same in paces, which may be off the land.
pub fn Lens.paces_under(self, point: Vec2) -> Vec2 {
  @under(point) / vec2(1, @tilt()) * F32(cell_paces)
}

// The place on the land that's under a point of the canvas, or none if it's off the land.
pub fn Lens.spot_under(self, point: Vec2) -> Spot? { bounds.spot_at(@paces_under(point)) }

// The point of the canvas that shows a place in the picture.
pub fn Lens.point_of(self, place: Vec2) -> Vec2 {
  (place - @camera().top_left) / @camera().size * @size
}

// The least and the greatest point at which panning can show a place.
pub fn Lens.reach_of(self, place: Vec2) -> (Vec2, Vec2) {
  (first, last) = (Lens { ..self, corner: Vec2.zero() }, Lens { ..self, corner: @slack() })
  (last.point_of(place), first.point_of(place))
}

pub fn Lens.resize(edit self, size: Vec2) {
  shows_all = @zoom < 1 and @zoom == @least_zoom()
  @size = size.max(vec2(1, 1))
  if shows_all or @zoom < @least_zoom() { @zoom = @least_zoom() }
  @shift(Vec2.zero())
}

// Pans and zooms, so that what was under the gesture stays under it.
pub fn Lens.follow(edit self, motion: Motion) {
  point = vec2(F32(motion.x), F32(motion.y))
  (held, before) = (@under(point - vec2(F32(motion.dx), F32(motion.dy))), @picture_size())
  @zoom = clamp(@zoom * F32(motion.scale), @least_zoom(), most_zoom)
  @shift(held * (@picture_size() / before) - @under(point))
}

// Moves the middle of the view a share of the way to a place in the picture.
pub fn Lens.drift_toward(edit self, place: Vec2, share: F32) {
  @shift((place - @under(@size / 2)) * share)
}

// Moves the view by a distance in the picture, but never past the picture's edge.
pub fn Lens.shift(edit self, by: Vec2) {
  @corner = (@corner + by / @picture_size()).min(@slack()).max(Vec2.zero())
}

// The share of the picture that's out of view.
fn Lens.slack(self) -> Vec2 {
  (vec2(1, 1) - @camera().size / @picture_size()).max(Vec2.zero())
}
