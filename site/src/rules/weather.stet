// Each winter is mild, ordinary or bitter. The world is handed its weather one tick at a time, so
// nothing in it can know what's coming.
import ./calendar
import ./chance { roll }
import ./choice { Percent }

pub table Winter | harshness: Int {
  mild           | 55
  ordinary       | 75
  bitter         | 100
}

// How cold it is, and how deep the snow lies, wherever the night has come.
pub data Weather { cold: Percent, snow: Percent }

pub fn winter_of(seed: Int, year: Int) -> Winter { Winter.all[roll(Winter.all.size, seed, year)] }

// Every autumn begins alike, and a winter only shows its temper once the choices have been made.
pub const first_hint = 300

// The snow is deepest this long after midwinter.
const snow_lag = 30

pub fn weather_at(tick: Int, winter: Winter) -> Weather {
  shown = (calendar.time_of_year(tick) - first_hint).clamp(0, 100)
  usual = Winter.ordinary.harshness
  harshness = usual + (winter.harshness - usual) * shown / 100
  Weather { cold: bite(tick, harshness), snow: bite(tick - snow_lag, harshness) }
}

// The warmest part of the year has no cold at all.
fn bite(tick: Int, harshness: Int) -> Percent {
  ((calendar.depth_of_winter(tick) - 300) * harshness / 700).clamp(0, 100)
}
