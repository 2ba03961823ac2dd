// A dinosaur, seen from the side. Its own units have the origin between its feet, with x toward its
// nose and y up, and it's about two of them long.
import math { pi }
import shading { Quad, Rgb, Rgba, Vec2, abs, cos, mix, rgb, saturate, sin, smoothstep, vec2 }
import ../rules/animal { Animal, Species }
import ../rules/choice { Percent }
import ./air { Air, color_of }
import ./shapes { Collage, join, limb, oval }

// `facing` is 1 toward the north and -1 toward the pole. `gait` is an angle that turns as it walks,
// `mantle` is the color that shows its choice, and the rest run from 0 to 1.
pub data Dinosaur {
  foot: Vec2,
  scale: F32,
  facing: F32,
  build: Build,
  mantle: Rgb,
  gait: F32,
  stride: F32,
  stoop: F32,
  crouch: F32,
  plumpness: F32,
}

// What makes one kind look unlike another. `hip` is the body's height, and `head` is where the head
// is carried. `arm` is the front leg's length as a share of the way to the ground.
pub data Build {
  hide: Rgb,
  girth: Vec2,
  hip: F32,
  head: Vec2,
  skull: F32,
  snout: F32,
  eye: F32,
  tail: Vec2,
  arm: F32,
  nose_bump: F32 = 0,
  spikes: F32 = 0,
  bands: F32 = 0,
}

// Leaellynasaura has great eyes for the dark, and a banded tail that's longer than the rest of it.
const runner = Build {
  hide: rgb(0.9, 0.74, 0.46),
  girth: vec2(0.28, 0.17),
  hip: 0.5,
  head: vec2(0.48, 0.84),
  skull: 0.125,
  snout: 0.16,
  eye: 0.052,
  tail: vec2(-1.3, 0.74),
  arm: 0.35,
  bands: 1,
}

// Kunbarrasaurus is low, wide and armored.
const tank = Build {
  hide: rgb(0.52, 0.2, 0.17),
  girth: vec2(0.48, 0.23),
  hip: 0.36,
  head: vec2(0.68, 0.34),
  skull: 0.11,
  snout: 0.13,
  eye: 0.024,
  tail: vec2(-1.1, 0.24),
  arm: 1,
  spikes: 1,
}

// Muttaburrasaurus is a giant with a swollen nose.
const giant = Build {
  hide: rgb(0.38, 0.32, 0.62),
  girth: vec2(0.4, 0.23),
  hip: 0.56,
  head: vec2(0.66, 0.82),
  skull: 0.09,
  snout: 0.2,
  eye: 0.02,
  tail: vec2(-1.22, 0.56),
  arm: 0.95,
  nose_bump: 0.056,
  bands: 0.4,
}

table build_of(species: Species) -> Build {
  :leaellynasaura   => runner
  :kunbarrasaurus   => tank
  :muttaburrasaurus => giant
}

// The picture's units in one of the animal's own.
pub fn scale_of(size: Int) -> F32 { 0.24 + F32(size).sqrt() * 0.165 }

pub fn Dinosaur.of(animal: Animal, fullness: Percent, air: Air) -> Dinosaur {
  (build, scale, foot) = (build_of(animal.species), scale_of(animal.size), air.foot_of(animal))
  paces = F32(animal.came_from.distance_to(animal.at))
  walked = F32(animal.paces_walked % 100_000) - paces * (1 - air.progress)
  stooping = if animal.is_eating { air.progress - 1 } else { 1 - air.progress }
  Dinosaur {
    foot,
    scale,
    facing: if animal.faces_north { 1 } else { -1 },
    build,
    mantle: animal.phase.plan.map(color_of) else (build.hide * 0.75),
    gait: walked * 0.036 / scale + F32(animal.id % 7),
    stride: saturate(paces / 30),
    stoop: smoothstep(1, 3, F32(animal.stoop) + stooping),
    crouch: smoothstep(3, 7, F32(animal.still_for) + air.progress) * air.night(foot.x),
    plumpness: F32(fullness) / 100,
  }
}

pub fn Dinosaur.quad(self) -> Quad {
  Quad {
    center: @foot - vec2(0, 0.5 * @scale),
    across: vec2(1.42 * @scale, 0),
    down: vec2(0, 0.64 * @scale),
  }
}

pub fn Dinosaur.color_at(self, place: Vec2, air: Air) -> Rgba {
  at = (place - @foot) * vec2(@facing, -1) / @scale
  var collage = Collage { pixel: air.pixel / @scale }
  (trunk, far_legs, near_legs) = (@trunk(at), @legs(at, pi), @legs(at, 0))
  body = join(trunk, near_legs, 0.05)

  // Animals are lit more brightly than the ground, so that they can be watched through the night.
  light = air.light(@foot).max(rgb(0.5, 0.58, 0.72))
  outline = rgb(0.02, 0.015, 0.025)
  collage.add(min(min(body, far_legs), @spikes(at)) - 0.012 - collage.pixel * 0.5, outline)
  collage.add(far_legs, @build.hide * light * 0.4)
  collage.add(@spikes(at), rgb(0.95, 0.85, 0.65) * light)
  collage.add(trunk, @coat(at, trunk) * light)
  collage.add(near_legs, @build.hide * light * mix(0.55, 0.9, saturate(at.y * 2.5)))
  eye = @head() + vec2(0.01, 0.02)
  collage.add((at - eye).length() - @build.eye, outline)
  collage.add((at - eye - vec2(0.3, 0.3) * @build.eye).length() - @build.eye * 0.3, rgb(1, 1, 1))
  collage.color
}

// ## The skeleton

fn Dinosaur.hip(self) -> Vec2 {
  vec2(0, mix(@build.hip, @build.girth.y, @crouch) + cos(@gait * 2) * 0.018 * @stride)
}

fn Dinosaur.head(self) -> Vec2 {
  carried = @build.head + @hip() - vec2(0, @build.hip) + vec2(0.07, -0.07) * @stride
  carried.mix(vec2(@build.head.x + 0.04, 0.24), @stoop)
}

// The way that the snout points.
fn Dinosaur.gaze(self) -> Vec2 { vec2(1, -0.2 - @stoop * 0.9).normalize_or_zero() }

// The body, neck, head and tail. A fat animal is rounder.
fn Dinosaur.trunk(self, at: Vec2) -> F32 {
  (hip, head, build) = (@hip(), @head(), @build)
  girth = build.girth * vec2(1, 0.72 + @plumpness * 0.42)
  tip = vec2(build.tail.x, mix(build.tail.y + sin(@gait) * 0.05 * @stride, 0.1, @crouch))
  bend = vec2(tip.x * 0.55, mix(hip.y, tip.y, 0.25) + 0.02)
  tail = min(
    limb(at, hip - vec2(girth.x * 0.5, -0.02), bend, girth.y * 0.7, 0.075),
    limb(at, bend, tip, 0.075, 0.015 + build.bands * 0.025),
  )
  neck = limb(at, hip + vec2(girth.x * 0.7, 0.02), head, girth.y * 0.6, build.skull * 0.6)
  nose = head + @gaze() * build.snout
  skull = min(limb(at, head, nose, build.skull, 0.045), @nose_bump(at))
  join(join(oval(at, hip + vec2(0.04, 0), girth), tail, 0.08), join(neck, skull, 0.03), 0.07)
}

fn Dinosaur.nose_bump(self, at: Vec2) -> F32 {
  (bridge, tip) = (@head() + @gaze() * 0.08 + vec2(0, 0.045), @head() + @gaze() * @build.snout)
  limb(at, bridge, tip + vec2(-0.02, 0.02), @build.nose_bump, @build.nose_bump * 0.8)
}

// The hind leg and the front leg on one side. The two sides are half a stride apart.
fn Dinosaur.legs(self, at: Vec2, lag: F32) -> F32 {
  hip = @hip() - vec2(@build.girth.x * 0.3, 0.04)
  heel = vec2(hip.x - 0.04 + lag * 0.03, 0.03) + @footfall(lag)
  knee = hip.mix(heel, 0.48) + vec2(0.08 + @crouch * 0.1, 0)
  hind = min(limb(at, hip, knee, @build.girth.y * 0.6, 0.06), limb(at, knee, heel, 0.06, 0.036))
  toes = limb(at, heel, heel + vec2(0.08, 0), 0.036, 0.025)

  shoulder = @hip() + vec2(@build.girth.x * 0.68, -0.1)
  hand = shoulder.mix(vec2(shoulder.x + 0.12 - lag * 0.03, 0.03) + @footfall(lag + pi), @build.arm)
  min(min(hind, toes), limb(at, shoulder, hand, 0.03 + @build.arm * 0.04, 0.02 + @build.arm * 0.02))
}

// A foot lifts as it swings forward, and stays down as it pushes back.
fn Dinosaur.footfall(self, lag: F32) -> Vec2 {
  vec2(sin(@gait + lag) * 0.42, max(cos(@gait + lag), 0) * 0.2) * (@stride * @build.hip)
}

// ## The skin

// A saw edge that stands out of the back.
fn Dinosaur.spikes(self, at: Vec2) -> F32 {
  if @build.spikes == 0 or at.y < @hip().y + 0.04 { return 1 }
  tooth = 1 - abs(sin(at.x * 19))
  oval(at, @hip() + vec2(0.02, 0), @build.girth * vec2(1, 0.72 + @plumpness * 0.42))
    - tooth * 0.11
    + 0.01
}

// The mantle covers the back, and the hide darkens toward the belly.
fn Dinosaur.coat(self, at: Vec2, trunk: F32) -> Rgb {
  facing_up = (@trunk(at + vec2(0, 0.07)) - trunk) / 0.07
  band = smoothstep(0.1, 0.4, sin(at.x * 24)) * smoothstep(-0.15, -0.35, at.x) * @build.bands
  hide = @build.hide * (0.95 + min(facing_up, 0) * 0.35)
  mantle = smoothstep(-0.3, 0, facing_up) * smoothstep(0.03, 0.1, @head().x - at.x)
  hide
    .mix(@mantle * (0.9 + facing_up * 0.25), mantle)
    .mix(@build.hide * 0.14, band * 0.75)
    .mix(
      rgb(0.5, 0.13, 0.16),
      smoothstep(0.01, -0.01, @nose_bump(at)) * saturate(@build.nose_bump * 99),
    )
}
