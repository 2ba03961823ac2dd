// The ground: moss and heath, water and ice, snow, and the roads and refuges that animals leave.
import graphics { Sampler, Texture }
import shading {
  Rgb, Rgba, Vec2, floor, fract, mix, noise, random, rgb, rgba, saturate, sin, smoothstep, vec2,
}
import ../rules/grid { cell_count, columns, rows }
import ../rules/land { deepest_mark }
import ../rules/world { World }
import ./air { Air }
import ./sky

// The land as the GPU reads it, with a pixel for each cell. `cover` has the soil, the ferns, the
// water and the crags, and `marks` has the roads and the beds.
pub data Maps { cover: Texture, marks: Texture }

pub fn Maps.of(world: World) -> Maps {
  ground = world.ground
  cover = List.filled_by(
    cell_count,
    cell => rgba(
      F32(ground.soil[cell]) / 100,
      F32(world.ledger.ferns[cell]) / 6000,
      if ground.terrain[cell] == :water { 1 } else { 0 },
      if ground.terrain[cell] == :crag { 1 } else { 0 },
    ).to_bytes(),
  )
  marks = List.filled_by(
    cell_count,
    cell => (
      rgba(F32(ground.trodden[cell]), F32(ground.bedded[cell]), 0, 0) / F32(deepest_mark)
    ).to_bytes(),
  )
  sampler = Sampler { repeats: false, srgb: false }
  Maps {
    cover: graphics.create_texture(cover, columns, sampler: sampler),
    marks: graphics.create_texture(marks, columns, sampler: sampler),
  }
}

const map_size = vec2(F32(columns), F32(rows))

// What's at one place. Each runs from 0 to 1, and `halo` is how much bedding there is round about.
data Patch { soil: F32, ferns: F32, water: F32, crag: F32, road: F32, bed: F32, halo: F32 }

fn Maps.patch_at(self, cell: Vec2) -> Patch {
  ragged = cell + (vec2(noise(cell * 0.9), noise(cell * 0.9 + 40)) - 0.5) * 0.45
  (cover, marks) = (blurred(@cover, ragged), blurred(@marks, ragged))
  Patch {
    soil: cover.r,
    ferns: cover.g,
    water: cover.b,
    crag: cover.a,
    road: marks.r,
    bed: marks.g,
    halo: @marks.sample(cell / map_size, mip_level: 2.2).g,
  }
}

// Four samples hide the corners of the cells.
fn blurred(map: Texture, cell: Vec2) -> Rgba {
  (
    map.sample((cell + vec2(0.36, 0.15)) / map_size)
      + map.sample((cell + vec2(-0.15, 0.36)) / map_size)
      + map.sample((cell + vec2(-0.36, -0.15)) / map_size)
      + map.sample((cell + vec2(0.15, -0.36)) / map_size)
  ) / 4
}

pub fn color_at(at: Vec2, maps: Maps, air: Air) -> Rgb {
  patch = maps.patch_at(at / vec2(1, air.tilt))
  grain = noise(at * vec2(0.9, 2)) * 0.6 + noise(at * vec2(3.7, 7)) * 0.4
  ruts = noise(at * vec2(0.7, 4.5))
  road = smoothstep(0.16, 0.66, patch.road.sqrt() * (0.45 + grain * 0.5 + ruts * 0.5))
  hollow = smoothstep(0.05, 0.16, patch.bed + (grain - 0.5) * 0.06)
  snow = smoothstep(
    0,
    0.1,
    air.snow_at(at.x) * 1.15 - 0.1 - noise(at * vec2(0.3, 0.6)) * 0.6 - grain * 0.3,
  )

  surface = earth(at, patch, grain, air)
    .mix(drifts(at, grain), snow)
    .mix(trampled(at, grain, snow), road * 0.92)
    .mix(rgb(0.16, 0.21, 0.05) * (0.7 + grain * 0.6), hollow * snow)
  light = air.light(at)
  lit = surface * (light * (1 - patch.crag * 0.45) + warmth(patch, air.night(at.x - 6)))
  haze = smoothstep(7, -2, at.y) * 0.3
  with_water(lit, at, patch, light, air).mix(sky.glow(vec2(at.x, 0), air), haze)
}

// Ground is greener the more ferns it has, so grazing shows as bare patches.
fn earth(at: Vec2, patch: Patch, grain: F32, air: Air) -> Rgb {
  broad = noise(at * vec2(0.13, 0.3))
  heath = rgb(0.4, 0.36, 0.15).mix(rgb(0.27, 0.33, 0.11), broad)
  bare = heath.mix(rgb(0.15, 0.15, 0.06), smoothstep(0.25, 0.5, patch.soil))
  forest = rgb(0.07, 0.21, 0.07).mix(rgb(0.22, 0.17, 0.045), air.autumn * broad)
  green = forest.mix(rgb(0.2, 0.36, 0.07), smoothstep(36, 62, at.x))
  grown = bare.mix(green, smoothstep(0.08, 0.5, patch.ferns + (grain - 0.5) * 0.18))
  grown.mix(rgb(0.025, 0.15, 0.06), smoothstep(0.55, 0.8, patch.soil)) * (0.88 + grain * 0.24)
}

fn drifts(at: Vec2, grain: F32) -> Rgb {
  swell = at * vec2(0.16, 0.5)
  facing = noise(swell) - noise(swell + vec2(0.06, 0.2))
  rgb(0.72, 0.78, 0.88) * (0.94 + facing * 1.1 + grain * 0.08)
}

// A road is dust in summer and slush in winter, with footprints scattered over it.
fn trampled(at: Vec2, grain: F32, snow: F32) -> Rgb {
  square = at * vec2(2.6, 4.2)
  seed = (floor(square.x) + floor(square.y) * 400).to_int_clamped(-9999, 999_999)
  center = vec2(random(seed), random(-seed)) * 0.4 + 0.3
  print = smoothstep(0.3, 0.2, (square.map(fract) - center).length() + random(seed + 7) * 0.3)
  rgb(0.36, 0.2, 0.09).mix(rgb(0.34, 0.19, 0.11), snow) * (0.85 + grain * 0.3 - print * 0.5)
}

// Roads and refuges keep a little glow after dark, so that the night shows who went where.
fn warmth(patch: Patch, night: F32) -> Rgb {
  roads = rgb(0.75, 0.46, 0.16) * smoothstep(0.03, 0.6, patch.road)
  refuges = rgb(1.5, 1.05, 0.45) * (smoothstep(0, 0.8, patch.bed) + patch.halo * 1.1)
  (roads + refuges) * night
}

// Water mirrors the sky, and freezes from its banks inward.
fn with_water(land: Rgb, at: Vec2, patch: Patch, light: Rgb, air: Air) -> Rgb {
  if patch.water < 0.1 { return land }
  ripple = noise(vec2(at.x * 1.1 + sin(at.y * 2 + air.clock) * 0.3, at.y * 4 - air.clock * 0.9))
  depth = smoothstep(0.45, 1, patch.water)
  body = rgb(0.1, 0.36, 0.4).mix(rgb(0.02, 0.13, 0.26), depth) * light
  open = body.mix(
    sky.glow(vec2(at.x, -air.sky_height * 0.4), air),
    0.2 + smoothstep(0.62, 0.8, ripple) * 0.3,
  )
  cracks = smoothstep(0.03, 0, (noise(at * vec2(0.7, 1.2)) - 0.5).abs())
  sheen = noise(vec2(at.x * 1.6 + air.clock * 0.4, at.y * 0.12)).powi(2) * air.aurora_strength(at.x)
  ice = rgb(0.2, 0.5, 0.66) * light * (1 + cracks * 0.8)
    + rgb(0.01, 0.2, 0.1) * (sheen * air.night(at.x))
  frozen = smoothstep(0, 0.1, air.snow_at(at.x) - 0.3 - depth * 0.55)
  bank = land.mix(land * 0.55, smoothstep(0.2, 0.42, patch.water))
  bank.mix(open.mix(ice, frozen), saturate((patch.water - 0.42) / air.pixel * 1.2))
}
