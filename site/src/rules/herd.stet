// One tick in the life of the animals: they choose, travel, forage and pay for it.
import ./animal { Animal }
import ./calendar
import ./chance { roll_for_life }
import ./choice { Outlook, Percent }
import ./energy { Ledger }
import ./foraging { Crowd, Surroundings }
import ./grid { Spot }
import ./land { Land, Terrain }
import ./routes { Route, Routes }
import ./walking { walk }
import ./weather { Weather }

// An animal's neighbors are those within this many paces.
pub const neighborhood = 700

spec fn is_neighbor(other: Animal, chooser: Animal) -> Bool {
  other.id != chooser.id and other.at.distance_to(chooser.at) <= 700
}

// Whether an outlook has an animal's own fat, size and memory, and just its neighbors.
pub spec fn is_own_outlook(
  outlook: Outlook,
  chooser: Animal,
  fat: Size,
  animals: [Animal],
) -> Bool {
  outlook.fullness == chooser.fullness(fat)
    and outlook.size == chooser.size
    and outlook.last_winter == chooser.last_winter
    and Int(outlook.leaving) + outlook.remaining
      == animals.count(other => is_neighbor(other, chooser))
}

// What an animal knows: its own body and memory, and who's nearby.
pub fn outlook_of(chooser: Animal, fat: Size, animals: [Animal]) -> Outlook {
  claim is_own_outlook(result, chooser, fat, animals)
  claim result.leaving
    == animals.count(other => is_neighbor(other, chooser) and other.phase.plan == :walk)

  near = animals.filter(
    other => other.id != chooser.id and other.at.distance_to(chooser.at) <= neighborhood
  )
  leaving = near.count(other => other.phase.plan == :walk)
  Outlook {
    fullness: chooser.fullness(fat),
    size: chooser.size,
    last_winter: chooser.last_winter,
    leaving: u16(leaving),
    remaining: u16(near.size - leaving),
  }
}

// What's the same for every animal during one tick.
pub data Day { tick: Int, weather: Weather, crowd: Crowd, routes: read Routes }

// What an animal meets in a tick. `terrain` and `companions` are those of the place where it
// starts.
pub spec data Conditions { tick: Int, cold: Percent, terrain: Terrain, companions: Int }

// An animal pays for its step, whatever it took it for, and for living through the cold where it
// then stands. That's all of the weather's cold in full night, and none of it in full day.
spec fn Conditions.cost(self, before: Animal, to: Spot, wear: Percent) -> Int {
  opaque

  darkness = 100 - calendar.daylight(to.column(), calendar.night_edge(@tick))
  walking.step_effort(before, before.at.distance_to(to), @terrain, wear)
    + before.upkeep(@cold * darkness / 100, @companions)
}

// A road wears in as the herd crosses it, so these take the best road and none at all.
pub spec fn Conditions.least_loss(self, before: Animal, after: Animal) -> Int {
  @cost(before, after.at, 100) - (if after.is_eating { before.mouthful() } else { 0 })
}

pub spec fn Conditions.most_loss(self, before: Animal, after: Animal) -> Int {
  @cost(before, after.at, 0)
}

// Whether an animal's fat has gone down by the tick's cost, or to nothing if that was too much.
pub spec fn Conditions.is_paid(self, before: Animal, after: Animal, had: Size, left: Size) -> Bool {
  had - @most_loss(before, after) <= left <= max(had - @least_loss(before, after), 0)
}

// `account` is the animal's place in the ledger.
pub fn live(edit animal: Animal, account: Size, day: Day, edit ground: Land, edit ledger: Ledger) {
  claim ledger.fat.size == old ledger.fat.size and ledger.grown == old ledger.grown
  claim animal.id == old animal.id and animal.size == old animal.size
  claim animal.outlook == old animal.outlook and animal.leanest == old animal.leanest
  claim animal.carries_on_from(old animal, day.tick)
  claim ground.terrain == old ground.terrain
  claim walking.is_one_step(old animal.at, animal.at, ground.terrain)

  // It eats only where it stands, so one that has left takes nothing from the forest.
  claim ledger.ferns.size == old ledger.ferns.size and every cell, ferns in old ledger.ferns {
    ledger.ferns[cell] == ferns or (cell == (old animal).at.cell() and ledger.ferns[cell] < ferns)
  }

  // It feeds and pays from its own account alone.
  claim every other, fat in old ledger.fat {
    if other == account {
      ledger.fat[other] <= fat + (old animal).mouthful()
    } else {
      ledger.fat[other] == fat
    }
  }

  // It keeps its meal, and pays the tick's whole cost or else all that it has.
  spec start = (old animal).at.cell()
  spec conditions = Conditions {
    tick: day.tick,
    cold: day.weather.cold,
    terrain: (old ground).terrain[start],
    companions: day.crowd.around(start) - 1,
  }

  claim ledger.fat[account] == max(
    old ledger.fat[account]
      + (old ledger.ferns[start] - ledger.ferns[start])
      - conditions.cost(old animal, animal.at, (old ground).wear(start)),
    0,
  )
  claim conditions.is_paid(old animal, animal, old ledger.fat[account], ledger.fat[account])

  animal.follow_calendar(day.tick)
  (animal.came_from, animal.is_eating) = (animal.at, false)
  cell = animal.at.cell()
  food = ground.within_reach(cell, ledger.ferns[cell], snow_at(animal.at, day))
  var effort = 0
  if stops_to_eat(animal, ledger.fat[account], food, day.tick) {
    animal.is_eating = true
    ledger.graze(account, cell, min(food, animal.mouthful()))
  } else if is_traveling(animal, day.tick) {
    effort = travel(edit animal, day, edit ground)
  } else {
    effort = forage(edit animal, day, ground, ledger.ferns)
  }

  animal.settle_pose()
  chill = day.weather.cold * darkness_at(animal.at, day) / 100
  if chill > 20 and animal.still_for > 0 { ground.bed_down(animal.at, 60 + animal.size) }
  ledger.burn(account, effort + animal.upkeep(chill, day.crowd.around(cell) - 1))

  // The road that it really had is between the best and none.
  spec paces = (old animal).at.distance_to(animal.at)
  proof walking.roads_only_help(old animal, paces, conditions.terrain, (old ground).wear(start))
}

fn darkness_at(at: Spot, day: Day) -> Int {
  100 - calendar.daylight(at.column(), calendar.night_edge(day.tick))
}

fn snow_at(at: Spot, day: Day) -> Int { day.weather.snow * darkness_at(at, day) / 100 }

// A traveler stops only when it's hungry and the ferns are good. Meals last for several ticks, so
// an animal doesn't bob between eating and resting.
fn stops_to_eat(animal: Animal, fat: Size, food: Size, tick: Int) -> Bool {
  if fat + animal.mouthful() > animal.most_fat() { return false }
  fullness = animal.fullness(fat)
  is_napping = (tick + animal.id * 5) % 24 >= 12
  if is_traveling(animal, tick) { return fullness < 45 and food >= animal.mouthful() * 3 }
  animal.at == animal.goal and food >= animal.mouthful() / 2 and (fullness < 85 or not is_napping)
}

fn is_traveling(animal: Animal, tick: Int) -> Bool {
  is_astray = animal.phase == :summering and animal.at.column() > land.forest_edge + 4
  tick >= animal.balked_until and (is_astray or animal.phase is :outbound | :homebound)
}

// Returns the effort of the step.
fn travel(edit animal: Animal, day: Day, edit ground: Land) -> Size {
  route = if animal.phase == :outbound { day.routes.north } else { day.routes.home }

  // A traveler hangs back from a crush, which strings the herd out along the road.
  crush = min(day.crowd.in_cell(route.next(animal.at.cell())), 4)
  pace = (animal.species.pace + 8) * 8 / (8 + crush)
  effort = walk(edit animal, waypoint(animal, route, ground), pace, ground)
  animal.goal = animal.at
  if route.ends_at(animal.at.cell()) { animal.arrive() }
  if animal.at.distance_to(animal.came_from) < 5 {
    animal.balked_until = day.tick + 20
  } else {
    ground.tread(animal.at, 25 + animal.size / 2)
  }

  effort
}

// Looking two cells ahead rounds the corners, and each animal keeps to its own side of the road.
fn waypoint(animal: Animal, route: Route, ground: Land) -> Spot {
  next = route.next(animal.at.cell())
  (near, far) = (grid.center_of(next), grid.center_of(route.next(next)))
  lane = roll_for_life(91, animal.id, :lane) - 45
  ahead = Spot.near((near.x + far.x) / 2, (near.y + far.y) / 2 + lane)
  if ground.has_crag_beside(animal.at.cell()) { near } else { ahead }
}

// Returns the effort of any step that it takes.
fn forage(edit animal: Animal, day: Day, ground: Land, ferns: [Size]) -> Size {
  if animal.at == animal.goal and (day.tick + animal.id) % 3 == 0 {
    around = Surroundings { ground, ferns, crowd: day.crowd, snow: snow_at(animal.at, day) }
    animal.goal = foraging.best_place(animal, around, day.tick)
  }

  if animal.at == animal.goal and not walking.is_crag(animal.at, ground) { return 0 }
  effort = walk(edit animal, animal.goal, animal.species.pace / 2, ground)
  if animal.at.distance_to(animal.came_from) < 5 { animal.goal = animal.at }
  effort
}
