// The light and the weather, which every shader shares so that the parts look like one place.
import shading { Rgb, Vec2, noise, rgb, saturate, sin, smoothstep, vec2 }
import ../rules/animal { Animal }
import ../rules/calendar
import ../rules/choice { Plan }
import ../rules/grid { Spot, cell_paces }
import ../rules/weather { Weather }
import ./lens { Lens }

// The two choices have these colors wherever they're shown.
const walker_amber = rgb(1, 0.36, 0.04)
const stayer_teal = rgb(0.1, 0.78, 0.85)

pub fn color_of(plan: Plan) -> Rgb {
  if plan == :walk { walker_amber } else { stayer_teal }
}

// `clock` is in seconds, and moves only the wind and the sky. `progress` is how far the picture has
// got from the last tick to this one. `night_edge` is a column, `pixel` is a pixel's size in the
// picture, and `winter`, `autumn`, `cold` and `snow` run from 0 to 1.
pub data Air {
  clock: F32,
  progress: F32,
  night_edge: F32,
  winter: F32,
  autumn: F32,
  cold: F32,
  snow: F32,
  sky_height: F32,
  tilt: F32,
  pixel: F32,
}

pub fn Air.new(
  tick: Int,
  progress: F32,
  weather: Weather,
  clock: F32,
  lens: Lens,
  pixel: F32,
) -> Air {
  (before, now) = (F32(calendar.night_edge(tick - 1)), F32(calendar.night_edge(tick)))
  time = F32(calendar.time_of_year(tick))
  Air {
    clock,
    progress,
    night_edge: (before + (now - before) * progress) / 100,
    winter: F32(calendar.depth_of_winter(tick)) / 1000,
    autumn: smoothstep(170, 260, time) * smoothstep(560, 480, time),
    cold: F32(weather.cold) / 100,
    snow: F32(weather.snow) / 100,
    sky_height: lens.sky_height(),
    tilt: lens.tilt(),
    pixel,
  }
}

pub fn Air.place_of(self, spot: Spot) -> Vec2 {
  vec2(F32(spot.x), F32(spot.y) * @tilt) / F32(cell_paces)
}

pub fn Air.foot_of(self, animal: Animal) -> Vec2 {
  @place_of(animal.came_from).mix(@place_of(animal.at), @progress)
}

// From 0 in the night to 1 in full day, as the rules have it.
pub fn Air.day(self, x: F32) -> F32 { saturate((x - @night_edge) / F32(calendar.twilight_width)) }

pub fn Air.night(self, x: F32) -> F32 { smoothstep(0.35, 0, @day(x)) }

// How much snow lies at a column, from 0 to 1.
pub fn Air.snow_at(self, x: F32) -> F32 { saturate(@snow * (1 - @day(x)) * 2.4) }

// The southern lights swell and fade along the sky, and light the snow beneath them.
pub fn Air.aurora_strength(self, x: F32) -> F32 {
  0.35 + noise(vec2(x * 0.05 - @clock * 0.07, @clock * 0.11)) * 0.9
}

// The light that falls on a place.
pub fn Air.light(self, at: Vec2) -> Rgb {
  day = @day(at.x + (noise(at * vec2(0.1, 0.25)) - 0.5) * 4)
  sweep = smoothstep(-0.6, 1, sin(at.x * 0.13 + at.y * 0.17 - @clock * 0.35))
  aurora = rgb(0.018, 0.004, 0.04).mix(rgb(0, 0.075, 0.035), sweep) * @aurora_strength(at.x)
  sunlight = rgb(1.06, 1.02, 0.9).mix(rgb(1.25, 0.95, 0.62), @winter)
  (rgb(0.035, 0.065, 0.17) + aurora)
    .mix(rgb(0.3, 0.22, 0.42), smoothstep(-0.02, 0.4, day))
    .mix(rgb(1, 0.58, 0.42), smoothstep(0.25, 0.7, day))
    .mix(sunlight, smoothstep(0.55, 1, day))
}

// How much of a pixel is inside a shape, given its distance outside the shape's edge.
pub fn Air.cover(self, distance: F32) -> F32 { saturate(0.5 - distance / @pixel) }
