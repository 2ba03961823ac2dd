fn light_on(tick: Int, column: Int) -> Int { daylight(column, night_edge(tick)) }

expect [0, 179, 180, 450, 719, 720].map(season_of)
  == [:summer, :summer, :autumn, :winter, :spring, :summer]

test "the whole land is lit at midsummer" { expect light_on(90, each(0, 40, 95)) == 100 }

test "the forest has months of night, and the far north has none" {
  dark_ticks = List.filled_by(ticks_per_year, tick => tick).count(tick => light_on(tick, 16) == 0)
  expect 4 * 60 < dark_ticks < 6 * 60
  for tick in 0..ticks_per_year { expect light_on(tick, 88) == 100 }
}

test "the night only advances from midsummer to midwinter" {
  for tick in 90..midwinter { expect night_edge(tick) <= night_edge(tick + 1) }
}
