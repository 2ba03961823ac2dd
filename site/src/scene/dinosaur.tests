// A shader is an ordinary function, so these look at a dinosaur without a GPU.
import ../rules/grid { Spot }
import ../rules/weather { Weather }
import ./lens { Lens }

const spot = Spot { x: 2000, y: 1000 }

fn summer_air(progress: F32) -> Air {
  Air.new(90, progress, Weather { cold: 0, snow: 0 }, 0, Lens.new(), 0.02)
}

fn standing(species: Species) -> Animal { Animal.adult(0, species, 0, spot) }

// Whether anything is drawn at a place in the animal's own units, with x toward the north.
fn covers(animal: Animal, x: F32, y: F32, fullness: Percent = 80) -> Bool {
  drawn = Dinosaur.of(animal, fullness, summer_air(1))
  drawn.color_at(drawn.foot + vec2(x, -y) * drawn.scale, summer_air(1)).a > 0.5
}

test "its head is at the end that it faces, and goes down to eat" {
  giant_one = standing(:muttaburrasaurus)
  expect covers(giant_one, 0.66, 0.82) and not covers(giant_one, -0.66, 0.82)
  expect covers(Animal { ..giant_one, faces_north: false }, -0.66, 0.82)
  eating = Animal { ..giant_one, is_eating: true, stoop: 3 }
  expect covers(eating, 0.7, 0.24) and not covers(eating, 0.66, 0.82)
}

test "a fat animal has a deeper belly than a starving one" {
  expect covers(standing(:muttaburrasaurus), 0.16, 0.33, fullness: 100)
  expect not covers(standing(:muttaburrasaurus), 0.16, 0.33, fullness: 0)
}

test "no kind is cut off by the edge of its quad" (species: Species, paces_walked: u8) {
  walker = Animal { ..standing(species), came_from: Spot { x: 1950, y: 1000 }, paces_walked }
  for k in -14..=14 {
    expect not covers(walker, F32(k) / 10, 1.14) and not covers(walker, F32(k) / 10, -0.14)
  }

  for k in 0..=11 {
    expect not covers(walker, 1.42, F32(k) / 10) and not covers(walker, -1.42, F32(k) / 10)
  }
}

test "between ticks it's drawn on the way from its last place to this one" {
  walker = Animal { ..standing(:leaellynasaura), came_from: Spot { x: 1960, y: 1000 } }
  expect Dinosaur.of(walker, 80, summer_air(0.25)).foot.x.is_near(19.7, 0.001)
}
