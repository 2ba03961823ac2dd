import ./helpers/worlds { world_at }
import ./rules/animal { Animal }
import ./rules/history { History }
import ./rules/land { Brush, Dab }
import ./rules/weather { Winter }

const wary = Outlook {
  fullness: 70,
  size: 60,
  last_winter: Memory { plan: :walk, leanest: 10 },
  leaving: 2,
  remaining: 6,
}

expect reasons_of(wary) == [
  Reason { name: "Fat", fact: "70% full", weight: -10 },
  Reason { name: "Size", fact: "60 of 100", weight: 6 },
  Reason { name: "Last winter", fact: "walked, fell to 10%", weight: -20 },
  Reason { name: "Neighbors", fact: "2 of 8 leaving", weight: -3 },
]

expect verdict(wary) == "Today it would stay"
expect verdict(Outlook { ..wary, fullness: 10 }, has_chosen: true) == "It was too lean to walk"

fn identity_of(id: Int, world: World) -> Identity {
  world.animals.first_where(one => one.id == id)?.identity() else panic("it's alive")
}

fn facts_of(card: Portrait) -> List<Text> { card.reasons.map(reason => reason.fact) }

test "a hatchling has a card from the tick when it hatches, with no last winter" {
  world = world_at(772)
  hatchling = identity_of(195, world)
  expect of(hatchling, world_at(771)) is none
  card = of(hatchling, world) else panic("it has hatched")
  expect card.kind == "Leaellynasaura" and card.age == "In its first year"
  expect card.doing == "Has not chosen yet" and card.verdict == "Today it would stay"
  expect facts_of(card) == ["50% full", "4 of 100", "none yet", "0 of 27 leaving"]
}

test "a card gives today's reasons until the animal chooses, and then those of its choice" {
  (autumn, spring) = (world_at(900), world_at(1439))
  walker = identity_of(0, autumn)
  undecided = of(walker, autumn) else panic("it's alive")
  expect undecided.age == "3 years old" and undecided.verdict == "Today it would walk"
  expect facts_of(undecided)[3] == "0 of 35 leaving"
  home = of(walker, spring) else panic("it has survived")
  expect home.doing == "Home again" and home.fullness == 85
  expect home.verdict == "Why it chose to walk"
  expect facts_of(home) == ["98% full", "24 of 100", "walked, fell to 37%", "4 of 35 leaving"]
}

test "every animal's card explains the choice that it really made" {
  world = world_at(500)
  for one in world.animals {
    card = of(one.identity(), world) else panic("it's alive")
    expect (card.verdict == "Why it chose to walk") == (one.phase.plan == :walk)
  }

  expect of(Animal { ..world.animals[0], id: -1 }.identity(), world) is none
}

test "after another winter, a hatchling's card isn't that of some other kind" {
  var history = History.new(1)
  history.seek(1740, 1740)
  before = history.now()
  history.choose_winter(1, :mild)
  history.seek(1740, 1740)
  after = history.now()
  for one in before.animals {
    if of(one.identity(), after) is some(card) { expect card.kind == one.species.title }
  }
}

type FirstYear = Int where 0 <= it < ticks_per_year
type Dabs = List<Dab> where it.size <= 4

test "however the past is changed, a card is of the animal that was picked, or of none" (
  winter: Winter,
  day: FirstYear,
  dabs: Dabs,
) {
  set_time_limit(120s)
  var history = History.new(1)
  history.seek(900, 900)
  before = history.now()
  history.choose_winter(0, winter)
  for dab in dabs { history.paint(day, dab) }
  history.seek(900, 900)
  after = history.now()
  for one in before.animals {
    card = of(one.identity(), after) else continue
    expect card.kind == one.species.title and card.age == of(one.identity(), before)?.age
  }
}
