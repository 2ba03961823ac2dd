// The year, and the night that spreads over the land from the pole. Time is counted in ticks, of
// which there are two in a day.
import ./choice { Percent }

pub const ticks_per_season = 180
pub const ticks_per_year = 4 * ticks_per_season

// Midwinter, in ticks from the start of the year.
pub const midwinter = 450

// Each animal chooses on a day of its own, from the first of these times of year and before the
// second. The first herd turns for home at the third.
pub const choosing_begins = 190
pub const choosing_ends = 280
pub const homing_begins = 540

// Twilight is this many columns wide, between full night and full day.
pub const twilight_width = 30

pub table Season | title: Str {
  summer         | "Summer"
  autumn         | "Autumn"
  winter         | "Winter"
  spring         | "Spring"
}

// The first year is year 0.
pub fn year_of(tick: Int) -> Int { tick.floor_div(ticks_per_year) }

pub fn time_of_year(tick: Int) -> Int {
  claim 0 <= result < ticks_per_year

  tick.floor_mod(ticks_per_year)
}

pub fn season_of(tick: Int) -> Season { Season.all[time_of_year(tick) / ticks_per_season] }

// Eases from 1000 at midwinter to 0 at midsummer, and back.
pub fn depth_of_winter(tick: Int) -> Int {
  half_year = ticks_per_year / 2
  near = (time_of_year(tick - midwinter) - half_year).abs() * 1000 / half_year
  near * near * (3000 - 2 * near) / 1_000_000
}

// How far north the night has reached, in hundredths of a column. In summer it's far off the map.
pub fn night_edge(tick: Int) -> Int { depth_of_winter(tick) * 11 - 5400 }

pub fn daylight(column: Int, night_edge: Int) -> Percent {
  ((column * 100 - night_edge) / twilight_width).clamp(0, 100)
}

pub spec fn is_dark(column: Int, tick: Int) -> Bool { daylight(column, night_edge(tick)) == 0 }
