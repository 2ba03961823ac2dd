// Everything that reaches the world from outside: its seed, its winters, and the viewer's brush.
import ./calendar
import ./land { Dab }
import ./weather { Weather, Winter }

// `dabs` are kept by tick, and `winters` that the viewer has chosen by year.
pub data Script { seed: Int, dabs: Map<Int, List<Dab>> = Map(), winters: Map<Int, Winter> = Map() }

pub fn Script.winter_of(self, year: Int) -> Winter {
  @winters.get(year) else weather.winter_of(@seed, year)
}

pub fn Script.weather_at(self, tick: Int) -> Weather {
  weather.weather_at(tick, @winter_of(calendar.year_of(tick)))
}

pub fn Script.dabs_at(self, tick: Int) -> [Dab] { @dabs.get(tick) else [] }
