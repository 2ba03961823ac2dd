// Which animal the viewer means by pointing at a place in the picture.
import shading { Vec2 }
import ../rules/animal { Identity }
import ../rules/world { World }
import ./air { Air }
import ./dinosaur { Dinosaur }

// A touch may miss the middle of an animal by this much, in the picture's units.
const leeway: F32 = 2.2

// It's the animal that's seen there, or else the nearest.
pub fn animal_at(place: Vec2, world: World, air: Air) -> Identity? {
  var drawn = List<(Identity, Dinosaur)>()
  for account, animal in world.animals {
    fullness = animal.fullness(world.ledger.fat[account])
    drawn.push((animal.identity(), Dinosaur.of(animal, fullness, air)))
  }

  drawn.sort_by(((_, body)) => body.foot.y)
  if drawn.last_where(((_, body)) => body.color_at(place, air).a > 0.5) is some((who, _)) {
    return who
  }

  (who, nearest) = try drawn.min_by(((_, body)) => miss(body, place))
  if miss(nearest, place) <= leeway { who } else { none }
}

fn miss(body: Dinosaur, place: Vec2) -> F32 { (body.quad().center - place).length() }
