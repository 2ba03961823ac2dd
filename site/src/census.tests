import ./rules/history { History }

fn world_at(tick: Size) -> World {
  var history = History.new(1)
  history.seek(tick, tick)
  history.now()
}

test "nobody has chosen in summer, and everybody has by winter" {
  summer = world_at(100).animals
  expect count(summer) == Census { staying: 0, walking: 0, undecided: summer.size }
  world = world_at(290)
  chosen = world.tallies[0]
  expect count(world.animals)
    == Census { staying: chosen.stayers.chose, walking: chosen.walkers.chose, undecided: 0 }
  expect story(world)
    == "{chosen.walkers.chose} have left to follow the sun, which leaves more ferns for the {chosen.stayers.chose} who stay."
}

test "the story of spring counts those who starved" {
  world = world_at(700)
  expect story(world).contains(
    "far {world.tallies[0].stayers.starved} of the stayers and {world.tallies[0].walkers.starved} of the walkers"
  )
}
