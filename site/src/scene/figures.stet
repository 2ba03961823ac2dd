// Everything that stands on the ground. They're drawn in one pass from far to near, so that each
// hides what's behind it.
import shading { Quad, Rgba, Vec2, black, smoothstep, vec2 }
import ../rules/world { World }
import ./air { Air }
import ./dinosaur { Dinosaur }
import ./plants { Plant }
import ./scenery
import ./stones { Crag, Skeleton }

pub type Figure = dinosaur(Dinosaur) | plant(Plant) | crag(Crag) | skeleton(Skeleton)

pub fn standing_in(world: World, air: Air) -> List<Figure> {
  var figures = scenery.of(world, air)
  for account, animal in world.animals {
    fullness = animal.fullness(world.ledger.fat[account])
    figures.push(:dinosaur(Dinosaur.of(animal, fullness, air)))
  }

  figures.sort_by(figure => figure.depth())
  figures
}

// Ferns stand a little back, so that an animal can be seen in the middle of a bed.
fn Figure.depth(self) -> F32 {
  @foot().y - (if self is :plant(plant) and plant.kind == :fern { 0.6 } else { 0 })
}

fn Figure.foot(self) -> Vec2 {
  match self {
    :dinosaur(dinosaur) => dinosaur.foot
    :plant(plant) => plant.foot
    :crag(crag) => crag.foot
    :skeleton(skeleton) => skeleton.foot
  }
}

pub fn Figure.quad(self) -> Quad {
  match self {
    :dinosaur(dinosaur) => dinosaur.quad()
    :plant(plant) => plant.quad()
    :crag(crag) => crag.quad()
    :skeleton(skeleton) => skeleton.quad()
  }
}

pub fn Figure.color_at(self, at: Vec2, air: Air) -> Rgba {
  match self {
    :dinosaur(dinosaur) => dinosaur.color_at(at, air)
    :plant(plant) => plant.color_at(at, air)
    :crag(crag) => crag.color_at(at, air)
    :skeleton(skeleton) => skeleton.color_at(at, air)
  }
}

// Shadows fall away from the sun, and lengthen as it sinks.
pub fn Figure.shadow(self, air: Air) -> Quad {
  (foot, body) = (@foot(), @quad())
  length = body.down.y * air.day(foot.x) * (0.3 + air.winter * 0.9)
  across = body.across.x * 0.6 + length
  Quad {
    center: foot - vec2(length, 0),
    across: vec2(across, 0),
    down: vec2(0, body.across.x * 0.17),
  }
}

pub fn shade(uv: Vec2) -> Rgba {
  black.with_alpha(smoothstep(0.5, 0.3, (uv - 0.5).length()) * 0.36)
}
