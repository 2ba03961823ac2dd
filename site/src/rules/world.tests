import ./weather { Winter }

pub fn run_to(edit world: World, tick: Int, winter: Winter = :ordinary) {
  while world.tick < tick { world.step(weather.weather_at(world.tick + 1, winter)) }
}

fn at_midwinter() -> World {
  var world = World.new(1)
  run_to(edit world, calendar.midwinter)
  world
}

test "by midwinter the walkers are in the sun, and the stayers are in the dark" {
  animals = at_midwinter().animals
  (walkers, stayers) =
    (animals.filter(a => a.phase.plan == :walk), animals.filter(a => a.phase.plan == :stay))
  expect walkers.size + stayers.size == animals.size and walkers.size > 30 and stayers.size > 30
  expect walkers.count(a => a.at.column() >= 70) * 10 >= walkers.size * 9
  expect stayers.all(a => a.at.column() < 56)
}
