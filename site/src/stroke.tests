test "a stroke has no gaps, and ends near the pointer" (from: Spot, to: Spot) {
  var last = from
  for spot in dabs_between(from, to) {
    expect last.distance_to(spot) <= spacing + 3
    last = spot
  }

  expect last.distance_to(to) <= spacing + 3
}

expect dabs_between(Spot { x: 5, y: 5 }, Spot { x: 5, y: 5 }).is_empty()
