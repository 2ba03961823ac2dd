// Which animal the viewer means by pointing at a place in the picture.
import shading { Vec2 }
import ../rules/world { World }
import ./air { Air }
import ./dinosaur { Dinosaur }

// A touch may miss the middle of an animal by this much, in the picture's units.
const leeway: F32 = 2.2

// It's the animal that's seen there, or else the nearest.
pub fn animal_at(place: Vec2, world: World, air: Air) -> Int? {
  var drawn = List<(Int, Dinosaur)>()
  for account, animal in world.animals {
    drawn.push((animal.id, Dinosaur.of(animal, animal.fullness(world.ledger.fat[account]), air)))
  }

  drawn.sort_by(((_, body)) => body.foot.y)
  if drawn.last_where(((_, body)) => body.color_at(place, air).a > 0.5) is some((id, _)) {
    return id
  }

  (id, nearest) = try drawn.min_by(((_, body)) => miss(body, place))
  if miss(nearest, place) <= leeway { id } else { none }
}

fn miss(body: Dinosaur, place: Vec2) -> F32 { (body.quad().center - place).length() }
