import shading { vec2 }
import ../helpers/lenses { lens_of }
import ../rules/weather { Weather }
import ./figures

type Width = Int where 320 <= it <= 2560
type Height = Int where 200 <= it <= 1400
type AnyDay = Int where 0 <= it < 720

const calm = Weather { cold: 0, snow: 0 }

fn air_of(world: World, width: Int, height: Int) -> Air {
  Air.new(world.tick, 0.5, calm, 0, lens_of(F32(width), F32(height)), 0.02)
}

// The feet of the dinosaur that's drawn last at a place, and so is the one that's seen there.
fn seen_at(place: Vec2, drawn: [figures.Figure], air: Air) -> Vec2? {
  seen = try drawn.last_where(figure => figure.color_at(place, air).a > 0.5)
  if seen is :dinosaur(dinosaur) { dinosaur.foot } else { none }
}

test "in any window, a touch on a dinosaur picks the one that's seen there" (
  width: Width,
  height: Height,
  day: AnyDay,
  chosen: u8,
) {
  set_time_limit(120s)
  var world = World.new(1)
  while world.tick < day { world.step(calm) }
  air = air_of(world, width, height)
  drawn = figures.standing_in(world, air).filter(figure => figure is :dinosaur(_))

  // The farthest one may stand against the sky.
  for figure in [drawn[0], drawn[Int(chosen) % drawn.size]] {
    quad = figure.quad()
    for k in 0..55 {
      place = quad.center + quad.across * (F32(k % 11 - 5) / 6) + quad.down * (F32(k / 11 - 2) / 3)
      feet = seen_at(place, drawn, air) else continue
      picked = animal_at(place, world, air)
      expect world.animals.any(one => one.identity() == picked and air.foot_of(one) == feet)
    }
  }
}

test "a touch beside an animal picks it, and one that's far from them all picks none" {
  world = World.new(1)
  air = air_of(world, 1366, 657)
  northmost = world.animals.max_by(one => one.at.x) else panic("there's a herd")
  expect animal_at(air.foot_of(northmost) + vec2(0.2, 0.2), world, air) == northmost.identity()
  expect animal_at(air.foot_of(northmost) + vec2(4, 0), world, air) is none
}
