const home = Spot { x: 1000, y: 1000 }
const keen = Outlook { fullness: 100, size: 90, last_winter: none, leaving: 4, remaining: 30 }

fn sized(size: Bulk) -> Animal { Animal { ..Animal.adult(3, :kunbarrasaurus, 0, home), size } }

test "an animal chooses once a year, in autumn" (id: u16, year: u8) {
  animal = Animal.adult(id, :leaellynasaura, 0, home)
  ticks =
    List.filled_by(calendar.ticks_per_year, time => Int(year) * calendar.ticks_per_year + time)
  expect ticks.filter(tick => animal.is_choosing(tick)).map(calendar.season_of) == [:autumn]
}

test "a walker waits for a herd, turns home in spring, and remembers the winter" {
  var animal = sized(90)
  animal.decide(keen)
  for tick in 200..226 { animal.follow_calendar(tick) }
  expect animal.phase == :gathering
  animal.follow_calendar(226)
  expect animal.phase == :outbound
  animal.leanest = 12
  for tick in 227..720 { animal.follow_calendar(tick) }
  expect animal.phase == :homebound and animal.last_winter is none
  animal.follow_calendar(720)
  expect animal.phase == :summering and animal.last_winter == Memory { plan: :walk, leanest: 12 }
}

test "cold costs fat, and huddling saves up to half of that" {
  animal = sized(24)
  expect [animal.upkeep(0, 0), animal.upkeep(100, 0), animal.upkeep(100, 9)] == [38, 92, 65]
}

test "the same walk takes a larger share of a small animal's fat" {
  shares = [sized(20), sized(80)].map(animal => animal.fullness(animal.walking_effort(6000)))
  expect shares == [23, 9]
}
