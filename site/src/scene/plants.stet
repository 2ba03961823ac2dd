// Ferns and trees. Their own units have the origin at the root and y up, and they're 1 tall.
import shading {
  Quad, Rgb, Rgba, Vec2, abs, fract, mix, noise, random, rgb, saturate, sin, smoothstep, vec2,
}
import ./air { Air }
import ./shapes { Collage, limb, oval }

pub type Kind = fern | conifer | ginkgo | cycad

// `quirk` is a number from 0 to 1 that makes each one different. `lushness` is 1 in a fern bed.
pub data Plant { kind: Kind, foot: Vec2, height: F32, quirk: F32, lushness: F32 = 0 }

const snow_white = rgb(0.85, 0.9, 1)
const bark = rgb(0.12, 0.065, 0.04)

table half_width(kind: Kind) -> F32 {
  :fern    => 0.95
  :conifer => 0.3
  :ginkgo  => 0.42
  :cycad   => 0.62
}

pub fn Plant.quad(self) -> Quad {
  Quad {
    center: @foot - vec2(0, @height * 0.5),
    across: vec2(half_width(@kind) * @height, 0),
    down: vec2(0, @height * 0.55),
  }
}

pub fn Plant.color_at(self, place: Vec2, air: Air) -> Rgba {
  upright = (place - @foot) * vec2(1, -1) / @height
  wind = sin(air.clock * 1.3 + @foot.x * 0.4 + @quirk * 3) * upright.y * upright.y
  at = upright - vec2(wind * half_width(@kind) * 0.05, 0)
  var collage = Collage { pixel: air.pixel / @height }
  match @kind {
    :fern => @add_fern(edit collage, at, air)
    :conifer => @add_conifer(edit collage, at, air)
    :ginkgo => @add_ginkgo(edit collage, at, air)
    :cycad => @add_cycad(edit collage, at)
  }

  // What's left of a fern bed at night shares the glow of the refuge that it feeds.
  glow = rgb(0.35, 0.3, 0.15) * (@lushness * air.night(@foot.x - 6))
  collage.lit_by(air.light(@foot) + glow)
}

// Ferns on the forest floor rust in autumn, while those in a bed stay green.
fn Plant.add_fern(self, edit collage: Collage, at: Vec2, air: Air) {
  green = rgb(0.1, 0.3, 0.05)
    .mix(rgb(0.2, 0.42, 0.06), @quirk)
    .mix(rgb(0.04, 0.28, 0.035).mix(rgb(0.1, 0.36, 0.03), @quirk), @lushness)
  rusting = air.autumn * (1 - @lushness) * smoothstep(50, 35, @foot.x) * @quirk
  add_fronds(edit collage, at, green.mix(rgb(0.26, 0.12, 0.03), rusting), @quirk)
}

fn Plant.add_cycad(self, edit collage: Collage, at: Vec2) {
  scales = 0.8 + sin(at.y * 60 + abs(at.x) * 70) * 0.25
  collage.add(limb(at, vec2(0, 0.03), vec2(0, 0.42), 0.075, 0.06), rgb(0.26, 0.15, 0.06) * scales)
  add_fronds(edit collage, (at - vec2(0, 0.42)) / 0.6, rgb(0.06, 0.26, 0.06), @quirk)
}

// Seven fronds arch out from the origin, and the nearer ones are lighter.
fn add_fronds(edit collage: Collage, at: Vec2, green: Rgb, quirk: F32) {
  for k in 0..7 {
    lean = (F32(k * 3 % 7) - 3) * 0.36 + (quirk - 0.5) * 0.3
    outward = vec2(sin(lean), lean.cos())
    along = at.dot(outward) / (0.98 - abs(lean) * 0.1)
    across = outward.cross(at) + lean * 0.42 * along * (along - 0.55)
    leaflets = 0.5 + abs(fract(along * 8 - abs(across) * 5) - 0.5)
    width = saturate(along * 3.5) * (1 - along) * 0.24 * leaflets
    collage.add(max(abs(across) - width, -along), green * (0.35 + F32(k) * 0.09 + along * 0.6))
  }
}

// A conifer is five tiers of boughs, which hold the snow.
fn Plant.add_conifer(self, edit collage: Collage, at: Vec2, air: Air) {
  collage.add(limb(at, vec2(0, 0), vec2(0, 0.9), 0.022, 0.006), bark)
  needles = rgb(0.015, 0.1, 0.06).mix(rgb(0.045, 0.15, 0.05), @quirk)
  snow = air.snow_at(@foot.x)
  for tier in 0..5 {
    (base, reach) = (0.26 + F32(tier) * 0.135, 0.25 - F32(tier) * 0.042)
    fringe = abs(sin(at.x * 52 + F32(tier) + @quirk * 9)) * 0.022
    above = at.y - base + abs(at.x) * 0.12 - fringe
    slope = (abs(at.x) - reach * (1 - above / 0.23)) * 0.7
    color = needles.mix(
      snow_white,
      smoothstep(0, 0.02, snow * 0.05 + slope - fringe * 0.7) * saturate(snow * 4),
    )
    collage.add(max(slope, -above), color * (1 + smoothstep(-0.01, 0.03, at.x) * 0.55 - above * 2))
  }
}

// A ginkgo turns gold in autumn, and stands bare through the night.
fn Plant.add_ginkgo(self, edit collage: Collage, at: Vec2, air: Air) {
  collage.add(limb(at, vec2(0, 0), vec2(0, 0.88), 0.028, 0.006), bark)
  for k in 0..4 {
    (fork, tip) = (vec2(0, 0.3 + F32(k) * 0.1), @bough(k))
    collage.add(limb(at, fork, tip, 0.014, 0.005), bark)
  }

  in_leaf = smoothstep(-14, 8, @foot.x - air.night_edge + @quirk * 6)
  if in_leaf == 0 { return }
  leaf = rgb(0.2, 0.4, 0.05).mix(rgb(0.8, 0.62, 0.05), air.autumn)
  ruffle = noise(at * 22 + @quirk * 50)
  for k in 0..5 {
    center = if k < 4 { @bough(k) } else { vec2(0, 0.85) }
    crown = oval(at, center, vec2(0.17, 0.135)) + (ruffle - 0.5) * 0.05 + (1 - in_leaf) * 0.17
    collage.add(
      crown,
      leaf * (0.55 + F32(k) * 0.06 + (at - center).dot(vec2(1.2, 2.2)) + ruffle * 0.2),
    )
  }
}

// Where a ginkgo's bough ends. They grow on alternate sides.
fn Plant.bough(self, k: Int) -> Vec2 {
  side: F32 = if (k % 2 == 0) == (@quirk < 0.5) { 1 } else { -1 }
  vec2(side * mix(0.2, 0.11, F32(k) / 3), 0.52 + F32(k) * 0.075)
}
