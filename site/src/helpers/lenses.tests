// Lenses for tests to look through.
import shading { vec2 }
import extra/gestures { Motion }
import ../scene/lens { Lens }

// The lens of a canvas that's so many pixels large. Any zoom is toward its top left corner.
pub fn lens_of(width: F32, height: F32, zoom: F64? = none) -> Lens {
  var lens = Lens.new()
  lens.resize(vec2(width, height))
  if zoom is some(scale) { lens.follow(Motion { x: 0.0, y: 0.0, scale }) }
  lens
}
