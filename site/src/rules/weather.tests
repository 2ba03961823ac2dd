test "summer has no cold or snow" (winter: Winter) {
  for tick in 0..calendar.ticks_per_season {
    expect weather_at(tick, winter) == Weather { cold: 0, snow: 0 }
  }
}

test "early autumn gives no hint of the winter to come" (winter: Winter) {
  for tick in 180..=300 {
    expect weather_at(tick, winter) == weather_at(tick, :ordinary)
  }
}

expect Winter.all.map(winter => weather_at(calendar.midwinter, winter).cold) == [55, 75, 100]

test "every kind of winter comes within twenty years" (winter: Winter) {
  expect List.filled_by(20, year => winter_of(1, year)).has(winter)
}
