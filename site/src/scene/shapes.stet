// Flat shapes, and a way to layer them. A shape is a function from a point to its distance outside
// the shape's edge, which is negative inside.
import shading { Rgb, Rgba, Vec2, mix, saturate, transparent }

// A line with round ends, whose radius changes evenly along it.
pub fn limb(at: Vec2, from: Vec2, to: Vec2, from_radius: F32, to_radius: F32) -> F32 {
  along = saturate((at - from).dot(to - from) / max((to - from).length_squared(), 0.000001))
  (at - from.mix(to, along)).length() - mix(from_radius, to_radius, along)
}

pub fn oval(at: Vec2, center: Vec2, radii: Vec2) -> F32 {
  (((at - center) / radii).length() - 1) * min(radii.x, radii.y)
}

// Joins two shapes, and fills the crease between them.
pub fn join(a: F32, b: F32, softness: F32) -> F32 {
  nearness = saturate(1 - (a - b).abs() / softness)
  min(a, b) - nearness * nearness * softness / 4
}

// One pixel of a cut-paper picture. Its color is premultiplied, and `pixel` is the pixel's size in
// the shapes' units.
pub data Collage { pixel: F32, color: Rgba = transparent }

pub fn Collage.cover(self, distance: F32) -> F32 { saturate(0.5 - distance / @pixel) }

// Lays a shape over what's there.
pub fn Collage.add(edit self, distance: F32, color: Rgb) {
  @color = @color.mix(color.opaque(), @cover(distance))
}

pub fn Collage.lit_by(self, light: Rgb) -> Rgba { @color * light.opaque() }
