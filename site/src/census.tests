import ./helpers/worlds { world_at }

test "nobody has chosen in summer, and everybody has by winter" {
  summer = world_at(100).animals
  expect count(summer) == Census { staying: 0, walking: 0, undecided: summer.size }
  world = world_at(290)
  chosen = world.tallies[0]
  expect count(world.animals)
    == Census { staying: chosen.stayers.chose, walking: chosen.walkers.chose, undecided: 0 }
}
