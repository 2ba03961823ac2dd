// Worlds for tests to look at.
import ../rules/animal { Animal, Species }
import ../rules/choice { Plan }
import ../rules/history { History }
import ../rules/weather { Winter }
import ../rules/world { World }

// The first tick of the year that the page opens in.
pub const second_year = 720

// The untouched world, on the page's own seed and winters.
pub fn world_at(tick: Size) -> World {
  var history = History.new(1)
  history.seek(tick, tick)
  history.now()
}

pub fn run_to(edit world: World, tick: Int, winter: Winter = :ordinary) {
  while world.tick < tick { world.step(weather.weather_at(world.tick + 1, winter)) }
}

// The paces to its nearest neighbor.
pub fn room_around(one: Animal, world: World) -> Int {
  others = world.animals.filter(other => other.id != one.id)
  others.map(other => other.at.distance_to(one.at)).min() else 0
}

// The three animals of a kind and a plan that have most room around them.
pub fn loners(world: World, species: Species, plan: Plan) -> List<Animal> {
  candidates = world.animals.filter(one => one.species == species and one.phase.plan == plan)
  candidates.sorted_by(one => -room_around(one, world))[..3]
}
