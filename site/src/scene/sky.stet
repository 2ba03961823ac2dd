// Everything above the horizon: the sun, the stars, the southern lights and the mountains.
import shading {
  Rgb, Vec2, abs, black, exp, floor, fract, mix, noise, random, rgb, saturate, sin, smoothstep,
  vec2,
}
import ./air { Air }

pub fn color_at(at: Vec2, air: Air) -> Rgb {
  night = air.night(at.x + at.y * 0.5 + 3)
  var color = glow(at, air) + sun(at, air)
  color = with_clouds(color, at, air)
  if night > 0 { color += (stars(at, air) + aurora(at, air)) * night }
  with_mountains(color, at, air)
}

// The bare sky. The night leans over it, so the last light lies along the horizon.
pub fn glow(at: Vec2, air: Air) -> Rgb {
  height = saturate(-at.y / air.sky_height)
  day = saturate((at.x + 8 - height * 16 - air.night_edge) / 44)
  low_sun = rgb(0.72, 0.84, 0.86).mix(rgb(1, 0.72, 0.36), air.winter)
  horizon = rgb(0.012, 0.035, 0.085)
    .mix(rgb(0.3, 0.1, 0.26), smoothstep(0, 0.4, day))
    .mix(rgb(1, 0.36, 0.16), smoothstep(0.3, 0.7, day))
    .mix(low_sun, smoothstep(0.6, 1, day))
  zenith = rgb(0.002, 0.005, 0.025)
    .mix(rgb(0.04, 0.05, 0.2), smoothstep(0, 0.5, day))
    .mix(rgb(0.12, 0.34, 0.7), smoothstep(0.35, 1, day))
  horizon.mix(zenith, smoothstep(0.05, 0.95, height))
}

// The sun stands in the north, and sinks toward the mountains as winter deepens.
pub fn sun_place(air: Air) -> Vec2 { vec2(87, -air.sky_height * mix(0.56, 0.24, air.winter)) }

fn sun(at: Vec2, air: Air) -> Rgb {
  distance = (at - sun_place(air)).length()
  tint = rgb(1, 0.9, 0.62).mix(rgb(1, 0.58, 0.2), air.winter)
  tint
    * (air.cover(distance - 1.35) * 3 + exp(-distance * 0.55) * 0.9 + exp(-distance * 0.12) * 0.18)
}

fn with_clouds(sky: Rgb, at: Vec2, air: Air) -> Rgb {
  drift = vec2(at.x * 0.075 - air.clock * 0.012, at.y * 0.6)
  body = noise(drift) * 0.6 + noise(drift * 2.7) * 0.28 + noise(drift * 7) * 0.12
  lit = air.light(vec2(at.x, 0)) * 0.9
  sky.mix(lit, smoothstep(0.56, 0.78, body) * 0.7 * smoothstep(0.15, 0.6, air.day(at.x)))
}

// Each small square of the sky has one star, and most are too faint to see.
fn stars(at: Vec2, air: Air) -> Rgb {
  square = (at * 1.3).map(floor)
  seed = (square.x * 3 + square.y * 1201).to_int_clamped(-99_999, 99_999)
  center = (square + vec2(random(seed), random(seed + 1)) * 0.6 + 0.2) / 1.3
  rank = random(seed + 2)
  twinkle = 0.75 + 0.25 * sin(air.clock * 2.5 + rank * 400)
  spark = air.cover((at - center).length() - 0.02 - rank.powi(12) * 0.05)
  rgb(0.8, 0.88, 1) * (spark * rank.powi(5) * twinkle)
}

fn aurora(at: Vec2, air: Air) -> Rgb {
  var light = black
  for layer in 0..3 { light += curtain(at, F32(layer), air) }
  light * air.aurora_strength(at.x)
}

// A curtain has a sharp green hem that winds along the sky, and rays that fade upward into violet.
fn curtain(at: Vec2, layer: F32, air: Air) -> Rgb {
  height = -at.y / air.sky_height
  x = at.x + height * (at.x - 30) * 0.12 + layer * 37
  folded = x + sin(x * 0.33 + air.clock * 0.3) * 2.2
  hem = 0.3
    + layer * 0.14
    + sin(folded * 0.11 - air.clock * 0.13) * 0.1
    + sin(folded * 0.31 + air.clock * 0.21) * 0.04
  rays = noise(vec2(folded * 0.9 + air.clock * 0.5, layer * 9 + air.clock * 0.2)) * 0.65
    + noise(vec2(folded * 3.1 - air.clock * 0.8, layer * 5)) * 0.35
  above = height - hem
  strength = smoothstep(-0.035, 0.02, above) * exp(-max(above, 0) * (9 - rays * 6.5)) * (0.3 + rays)
  presence = smoothstep(0.2, 0.7, noise(vec2(x * 0.055 + air.clock * 0.04, layer * 7.3)))
  tint = rgb(0.04, 0.85, 0.32).mix(rgb(0.5, 0.08, 0.7), smoothstep(0.03, 0.36, above))
  (tint * strength + rgb(0, 0.05, 0.03) * exp(-abs(above) * 6)) * (presence * (0.95 - layer * 0.22))
}

// The mountains are highest toward the pole, and a line of far trees stands before them.
fn with_mountains(sky: Rgb, at: Vec2, air: Air) -> Rgb {
  if at.y < -6 { return sky }
  (light, haze) = (air.light(vec2(at.x, 0)), glow(vec2(at.x, 0), air))
  peaks = (1 + ridge(at.x * 0.13) * 3 + ridge(at.x * 0.47) * 0.8) * mix(1.15, 0.55, at.x / 96)
  slope = ridge((at.x + 0.3 + (at.y + peaks) * sin(at.y * 2.2) * 0.25) * 0.13) - ridge(at.x * 0.13)
  snow_line = mix(3.3, 0.6, air.snow_at(at.x)) + noise(at * 1.4) * 0.9
  rock = rgb(0.1, 0.19, 0.42).mix(rgb(0.85, 0.88, 0.95), air.cover(snow_line + at.y))
  far = (rock * light * (0.8 - smoothstep(-0.004, 0.004, slope) * 0.3)).mix(haze, 0.3)

  hills = 0.6 + noise(vec2(at.x * 0.11, 4)) * 1.2
  spires = (1 - abs(fract(at.x * 1.9) * 2 - 1)) * noise(vec2(floor(at.x * 1.9), 0.5))
  treetops = hills + spires * smoothstep(52, 30, at.x) * 1.1
  near = (rgb(0.05, 0.17, 0.08) * light).mix(haze, 0.13)
  sky.mix(far, air.cover(-at.y - peaks)).mix(near, air.cover(-at.y - treetops))
}

// A jagged line from 0 to 1, with about one peak to each unit.
fn ridge(x: F32) -> F32 {
  corner = floor(x * 2).to_int_clamped(-999, 999)
  mix(corner_height(corner), corner_height(corner + 1), fract(x * 2))
}

fn corner_height(corner: Int) -> F32 { F32(corner & 1) * 0.5 + random(corner + 70) * 0.5 }
