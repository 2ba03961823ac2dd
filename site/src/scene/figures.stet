// Everything that stands on the ground. They're drawn in one pass from far to near, so that each
// hides what's behind it.
import shading { Quad, Rgba, Vec2, black, smoothstep, vec2 }
import ../rules/world { World }
import ./air { Air }
import ./dinosaur { Dinosaur }

pub type Figure = dinosaur(Dinosaur)

pub fn standing_in(world: World, progress: F32, air: Air) -> List<Figure> {
  var figures = List<Figure>()
  for account, animal in world.animals {
    fullness = animal.fullness(world.ledger.fat[account])
    figures.push(:dinosaur(Dinosaur.of(animal, fullness, progress, air)))
  }

  figures.sort_by(figure => figure.foot().y)
  figures
}

fn Figure.foot(self) -> Vec2 {
  match self {
    :dinosaur(dinosaur) => dinosaur.foot
  }
}

pub fn Figure.quad(self) -> Quad {
  match self {
    :dinosaur(dinosaur) => dinosaur.quad()
  }
}

pub fn Figure.color_at(self, at: Vec2, air: Air) -> Rgba {
  match self {
    :dinosaur(dinosaur) => dinosaur.color_at(at, air)
  }
}

// Shadows fall away from the sun, and lengthen as it sinks.
pub fn Figure.shadow(self, air: Air) -> Quad {
  (foot, body) = (@foot(), @quad())
  length = body.down.y * air.day(foot.x) * (0.3 + air.winter * 0.9)
  across = body.across.x * 0.6 + length
  Quad {
    center: foot - vec2(length, 0),
    across: vec2(across, 0),
    down: vec2(0, body.across.x * 0.17),
  }
}

pub fn shade(uv: Vec2) -> Rgba {
  black.with_alpha(smoothstep(0.5, 0.3, (uv - 0.5).length()) * 0.36)
}
