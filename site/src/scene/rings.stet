// Circles on the ground, which point things out.
import shading { Quad, Rgb, Rgba, Vec2, vec2, white }
import ../rules/animal { Animal }
import ../rules/grid { cell_paces }
import ../rules/herd
import ./air { Air, color_of }
import ./dinosaur
import ./sight { Box }

// `radii` are in the picture's units, and `fill` is how strongly the inside is tinted.
pub data Ring { center: Vec2, radii: Vec2, color: Rgba, fill: F32 = 0 }

// The ring around all the land that's within so many paces of a place.
pub fn Ring.reaching(center: Vec2, paces: Int, color: Rgba, air: Air) -> Ring {
  Ring { center, radii: vec2(1, air.tilt) * (F32(paces) / F32(cell_paces)), color, fill: 0.08 }
}

// The radii of the ring at the watched animal's feet, in the animal's own units.
const foot_ring = vec2(1.5, 0.6)

// A ring at the watched animal's feet, and a faint one around those that it counts as neighbors.
pub fn around(watched: Animal, air: Air) -> List<Ring> {
  foot = air.foot_of(watched)
  [
    Ring.reaching(foot, herd.neighborhood, white.with_alpha(0.25), air),
    Ring {
      center: foot,
      radii: foot_ring * dinosaur.scale_of(watched.size),
      color: white.opaque(),
      fill: 0.25,
    },
  ]
}

// The room that the watched animal and its ring take up, from its foot. No head is higher than
// this.
pub fn extent_of(watched: Animal) -> Box {
  scale = dinosaur.scale_of(watched.size)
  Box { low: vec2(-foot_ring.x, -1) * scale, high: foot_ring * scale }
}

const ripple_ticks = 8

// A ripple spreads from an animal that has just chosen, in the color of its choice.
pub fn ripple_of(animal: Animal, tick: Int, air: Air) -> Ring? {
  (plan, since) = (try animal.phase.plan, animal.ticks_since_choosing(tick))
  if not (0 <= since < ripple_ticks) { return none }
  age = (F32(since) + air.progress) / F32(ripple_ticks)
  Ring {
    center: air.foot_of(animal),
    radii: vec2(1, 0.55) * (0.6 + age * 2.4),
    color: color_of(plan).with_alpha(1 - age),
  }
}

pub fn Ring.quad(self) -> Quad { Quad.rectangle(@center, @radii * 2 + 1, 0) }

pub fn Ring.color_at(self, at: Vec2, air: Air) -> Rgba {
  offset = (at - @center) / @radii
  steepness = max((offset / @radii).length(), 0.001)
  outside = (offset.length() - 1) * offset.length() / steepness
  line = air.cover(outside.abs() - max(air.pixel, 0.06))
  @color.rgb().with_alpha(@color.a * max(line, air.cover(outside) * @fill))
}
