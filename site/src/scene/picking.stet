// Which animal the viewer means by pointing at a place in the picture.
import shading { Vec2, vec2 }
import ../rules/grid { Spot }
import ../rules/world { World }
import ./air { Air }
import ./bounds

pub fn animal_at(place: Vec2, world: World, air: Air) -> Int? {
  touch = try bounds.spot_at(place / vec2(1, air.tilt) * 100)
  feet = Spot.near(touch.x, touch.y + 60)
  nearest = try world.animals.min_by(one => one.at.distance_to(feet))
  if nearest.at.distance_to(feet) <= 220 { nearest.id } else { none }
}
