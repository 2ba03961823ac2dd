// Soft specks in the air: falling snow, and the breath that rises from the refuges.
import shading { Quad, Rgba, Vec2, fract, modulo, random, rgb, sin, smoothstep, vec2 }
import ../rules/animal { Animal }
import ../rules/grid { columns, rows }
import ./air { Air }

pub data Mote { at: Vec2, radius: F32, color: Rgba }

const most_flakes = 900

pub fn adrift(animals: [Animal], air: Air) -> List<Mote> {
  var motes = animals.filter_map(animal => breath_of(animal, air))

  // The harder the winter, the thicker the snow.
  for k in 0..(air.cold * air.cold * F32(most_flakes)).to_int_clamped(0, most_flakes) {
    if flake(k, air) is some(falling) { motes.push(falling) }
  }

  motes
}

// Nearer flakes are larger and fall faster.
fn flake(k: Int, air: Air) -> Mote? {
  nearness = random(k * 3).powi(2)
  drift = air.clock * (0.8 + nearness * 1.6)
  x = modulo(
    random(k * 3 + 1) * F32(columns) + drift * 0.7 + sin(drift + F32(k)) * 0.4,
    F32(columns),
  )
  y = modulo(random(k * 3 + 2) * 200 + drift * 1.4, F32(rows) * air.tilt + 6) - 6
  alpha = smoothstep(0.6, 0.1, air.day(x)) * smoothstep(-6, 0, y) * 0.7
  if alpha == 0 { return none }
  Mote { at: vec2(x, y), radius: 0.08 + nearness * 0.12, color: rgb(0.7, 0.8, 1).with_alpha(alpha) }
}

fn breath_of(animal: Animal, air: Air) -> Mote? {
  foot = air.foot_of(animal)
  chill = air.night(foot.x) * air.cold
  if chill == 0 or animal.still_for == 0 { return none }
  age = fract(air.clock * 0.28 + random(animal.id))
  Mote {
    at: foot + vec2(age * age * 1.2, -0.6 - age * 3.2),
    radius: 0.5 + age * 1.1,
    color: rgb(1, 0.85, 0.65)
      .with_alpha(chill * smoothstep(0, 0.2, age) * (1 - age).powi(2) * 0.16),
  }
}

pub fn Mote.quad(self) -> Quad { Quad.square(@at, @radius) }

pub fn Mote.color_at(self, place: Vec2) -> Rgba {
  @color.rgb().with_alpha(@color.a * smoothstep(@radius, @radius * 0.2, (place - @at).length()))
}
