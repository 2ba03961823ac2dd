// Everything that reaches the world from outside: its seed, its winters, and the viewer's brush.
import ./calendar { ticks_per_year }
import ./land { Dab }
import ./weather { Weather, Winter }

// `dabs` are kept by tick, and `winters` that the viewer has chosen by year.
pub data Script { seed: Int, dabs: Map<Int, List<Dab>> = Map(), winters: Map<Int, Winter> = Map() }

pub fn Script.winter_of(self, year: Int) -> Winter {
  @winters.get(year) else weather.winter_of(@seed, year)
}

pub fn Script.weather_at(self, tick: Int) -> Weather {
  weather.weather_at(tick, @winter_of(calendar.year_of(tick)))
}

pub fn Script.dabs_at(self, tick: Int) -> [Dab] { @dabs.get(tick) else [] }

// Whether nothing in which the two differ has shown itself by the dawn of a tick.
pub spec fn Script.agrees_until(self, other: Script, tick: Int) -> Bool {
  @seed == other.seed
    and (every earlier in 0..tick { @dabs_at(earlier) == other.dabs_at(earlier) })
    and every year: Int {
      year < 0
        or tick <= year * ticks_per_year + weather.first_hint
        or @winter_of(year) == other.winter_of(year)
    }
}

// The first tick that the two paint differently, or after which their weather may differ.
pub fn Script.first_difference(self, other: Script) -> Int? {
  require @seed == other.seed
  claim every tick: Int {
    @dabs_at(tick) == other.dabs_at(tick) or (result is some(first) and first <= tick)
  }

  claim every year: Int {
    @winter_of(year) == other.winter_of(year)
      or (result is some(first) and first <= year * ticks_per_year + weather.first_hint)
  }

  ticks = (@dabs.keys() + other.dabs.keys()).filter(tick => @dabs_at(tick) != other.dabs_at(tick))
  years = (@winters.keys() + other.winters.keys()).filter(
    year => @winter_of(year) != other.winter_of(year)
  )
  (ticks + years.map(year => year * ticks_per_year + weather.first_hint)).min()
}
