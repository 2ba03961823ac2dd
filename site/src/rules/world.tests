import ../helpers/worlds { run_to, world_at }
import ./choice { Memory, Plan }
import ./weather { Winter }

fn at_midwinter() -> World {
  var world = World.new(1)
  run_to(edit world, calendar.midwinter)
  world
}

test "by midwinter the walkers are in the sun, and the stayers are in the dark" {
  animals = at_midwinter().animals
  (walkers, stayers) =
    (animals.filter(a => a.phase.plan == :walk), animals.filter(a => a.phase.plan == :stay))
  expect walkers.size + stayers.size == animals.size and walkers.size > 30 and stayers.size > 30
  expect walkers.count(a => a.at.column() >= 70) * 10 >= walkers.size * 9
  expect stayers.all(a => a.at.column() < 56)
}

fn after_years(years: Int, winter: Winter) -> World {
  var world = World.new(1)
  run_to(edit world, years * calendar.ticks_per_year - 1, winter)
  world
}

// How lean the surviving stayers got, on average.
fn leanest_of_stayers(world: World) -> Int {
  stayers = world.animals.filter(a => a.phase.plan == :stay)
  stayers.sum(a => a.leanest) / stayers.size
}

test "a bitter winter starves more stayers than a mild one, after the very same choices" {
  (mild, bitter) = (after_years(1, :mild).tallies[0], after_years(1, :bitter).tallies[0])
  expect mild.stayers.chose == bitter.stayers.chose and mild.walkers.chose == bitter.walkers.chose
  expect bitter.stayers.starved > mild.stayers.starved
}

test "no choice depends on the weather, even on the day that it's made" {
  var world = World.new(1)
  run_to(edit world, 189)
  while world.tick < 280 {
    var in_a_blizzard = copy world
    in_a_blizzard.step(Weather { cold: 100, snow: 100 })
    world.step(Weather { cold: 0, snow: 0 })
    expect choices(in_a_blizzard) == choices(world)
  }
}

test "a chooser counts the neighbors that have chosen to walk before it, even in the same tick" {
  var world = World.new(1)
  run_to(edit world, 189)
  while world.tick < 280 {
    before = copy world.animals
    run_to(edit world, world.tick + 1)
    for account, chooser in before {
      if not chooser.is_choosing(world.tick) { continue }
      leaving = List.filled_by(before.size, other => other).count(other => {
        plan = if other < account {
          world.animals[other].phase.plan
        } else {
          before[other].phase.plan
        }

        plan == :walk and before[other].at.distance_to(chooser.at) <= 700
      })

      expect world.animals[account].outlook?.leaving == u16(leaving)
    }
  }
}

fn choices(world: World) -> List<(choice.Outlook?, choice.Plan?)> {
  world.animals.map(a => (a.outlook, a.phase.plan))
}

test "every departure leaves more for those who stay" {
  var emptied = World.new(1)
  run_to(edit emptied, 300)
  var crowded = World.new(1)
  while crowded.tick < 300 {
    run_to(edit crowded, crowded.tick + 1)
    for edit one in crowded.animals {
      if one.phase == :gathering { one.phase = :staying }
    }
  }

  run_to(edit emptied, 700)
  run_to(edit crowded, 700)
  expect leanest_of_stayers(emptied) > leanest_of_stayers(crowded) + 10
  expect emptied.tallies[0].stayers.starved * 4 < crowded.tallies[0].stayers.starved
}

// Lives on to a tick, but turns back every chooser who isn't one of the `leavers`.
fn run_with_leavers(edit world: World, leavers: [Int], tick: Int, winter: Winter) {
  while world.tick < tick {
    run_to(edit world, world.tick + 1, winter)
    for edit one in world.animals {
      if one.phase is :gathering | :staying {
        one.phase = if leavers.has(one.id) { :gathering } else { :staying }
      }
    }
  }
}

fn ferns_in_the_forest(world: World) -> Int {
  world.ledger.ferns.chunks(grid.columns).list().sum(row => row[..land.forest_edge].sum())
}

fn rises(figures: [Int]) -> Bool {
  List.filled_by(figures.size - 1, k => figures[k] < figures[k + 1]).all(is_up => is_up)
}

// One departure by itself is too small to measure, since it also changes where the others wander.
test "each further quarter of the walkers leaves more ferns, and the same stayers fatter" {
  set_time_limit(120s)
  (seed, winter) = (each(1..=6), each(Winter.mild, Winter.ordinary, Winter.bitter))
  var chosen = World.new(seed)
  run_to(edit chosen, 280, winter)
  walkers = chosen.animals.filter(one => one.phase.plan == :walk).map(one => one.id)
  var midwinter_ferns = List<Int>(), stayers_fat = List<Int>()
  for quarters in 0..=4 {
    leavers = walkers.filter(id => id % 4 < quarters)
    var world = World.new(seed)
    run_with_leavers(edit world, leavers, calendar.midwinter, winter)
    midwinter_ferns.push(ferns_in_the_forest(world))

    // This is added up through the lean months, and a stayer that has starved adds nothing.
    var fat = 0
    for tick in calendar.midwinter..=630 by 10 {
      run_to(edit world, tick, winter)
      for account, one in world.animals {
        if not walkers.has(one.id) { fat += world.ledger.fat[account] }
      }
    }

    stayers_fat.push(fat)
  }

  expect rises(midwinter_ferns)
  expect rises(stayers_fat)
}

test "for years on end, every kind lives on and the herd stays divided" {
  set_time_limit(120s)
  var world = World.new(1)
  for year in 0..8 {
    run_to(edit world, (year + 1) * calendar.ticks_per_year - 1, weather.winter_of(1, year))
    expect world.tallies[year].stayers.chose >= 20 and world.tallies[year].walkers.chose >= 20
    expect Species.all.all(species => world.count_of(species) >= 15)
  }

  expect world.animals.any(a => a.born > 0 and a.size == animal.full_size(a.id, a.species))
}

test "a herd that's walled in never reaches the north" {
  var world = World.new(1)
  for y in 0..3600 by 100 { world.paint(Dab { brush: :crags, at: Spot { x: 5000, y } }) }
  run_to(edit world, calendar.midwinter)
  expect world.animals.all(a => a.at.column() < 50)
  expect world.animals.count(a => a.phase == :outbound and a.at.column() > 42) > 20
}

test "in a barren land all starve and leave bones, and strays return once ferns do" {
  var world = World.new(1)
  for cell in 0..cell_count { world.ground.terrain[cell] = :crag }
  run_to(edit world, 330)
  expect world.bones.size > 100
  run_to(edit world, 700)
  expect world.animals.is_empty() and world.bones.is_empty()
  world.ground = landscape.first_land(1)
  run_to(edit world, 900)
  expect Species.all.all(species => world.count_of(species) >= lifetime.fewest_of_a_kind)
}

test "a well fed animal dies within three years after its kind's lifespan" {
  var world = World.new(1)
  for edit one in world.animals {
    years = one.species.lifespan_years + (if one.id % 2 == 0 { 3 } else { 0 })
    one.born = 1 - years * calendar.ticks_per_year
  }

  spared = world.animals.map(one => one.id).filter(id => id % 2 == 1)
  run_to(edit world, 1)
  expect world.animals.map(one => one.id) == spared
}

test "the ways are found again within four ticks of painting" {
  var world = World.new(1)
  before = world.routes.value
  world.paint(Dab { brush: each(land.Brush.all), at: Spot { x: 4300, y: 950 } })
  run_to(edit world, 4)
  expect world.routes.north != before.north and world.routes.value == routes.survey(world.ground)
}

// Each cell has its turn to grow once in these six ticks.
test "at midwinter the whole forest is dark, and none of its cells gains any ferns" {
  var world = world_at(1170)
  for tick in 1171..=1176 {
    before = copy world.ledger
    run_to(edit world, tick, weather.winter_of(1, 1))
    after = world.ledger
    expect calendar.daylight(land.forest_edge - 1, calendar.night_edge(tick)) == 0
    for cell in 0..grid.cell_count {
      if grid.column_of(cell) < land.forest_edge { expect after.ferns[cell] <= before.ferns[cell] }
    }

    // The pasture is still in the sun.
    expect after.grown > before.grown
  }
}

test "a painted bed comes half grown, which the ledger counts as growth" {
  var world = World.new(1)
  (before, at) = (world.ledger, Spot { x: 5050, y: 2050 })
  world.paint(Dab { brush: :ferns, at })
  expect world.ledger.ferns[at.cell()] == 9000
  expect world.ledger.grown - before.grown == world.ledger.ferns.sum() - before.ferns.sum()
}

test "a newcomer can't eat the ferns that are buried under a crag" {
  var world = World.new(1)
  beside = Spot { x: 9000, y: 1800 }
  world.paint(Dab { brush: :crags, at: Spot { x: 9200, y: 1800 } })
  buried = Spot { x: 9150, y: 1850 }.cell()
  before = world.ledger.ferns[buried]
  world.welcome(:muttaburrasaurus, beside)
  expect before > 0 and world.ledger.ferns[buried] == before
  expect world.ledger.fat[world.animals.size - 1] > 0
}

test "a stunted parent that can't afford a yolk lays no egg" {
  var world = World.new(1)
  parent = world.animals.size - 1
  world.animals[parent].size = 16
  world.ledger.burn(parent, 99_999)
  world.ledger.grow(0, 7100)
  world.ledger.graze(parent, 0, 7100)
  while animal.full_size(world.next_id, :muttaburrasaurus) < 92 { world.next_id += 1 }
  expect List
    .filled_by(180, tick => 2 * calendar.ticks_per_year + tick)
    .any(tick => lifetime.is_nesting(world.animals[parent], world.ledger.fat[parent], tick))
  world.nest(parent)
  expect world.animals.size == parent + 1 and world.ledger.fat[parent] == 7100
}

test "closing a pass moves its road to the others" {
  var open = World.new(1), closed = World.new(1)
  for x in 3800..=4700 by 100 { closed.paint(Dab { brush: :crags, at: Spot { x, y: 850 } }) }
  run_to(edit open, 400)
  run_to(edit closed, 400)
  (upper_road, lower_road) = (Spot { x: 5400, y: 550 }, Spot { x: 5400, y: 2650 })
  expect wear_near(closed, upper_road) * 2 < wear_near(open, upper_road)
  expect wear_near(closed, lower_road) > wear_near(open, lower_road)
}

fn wear_near(world: World, at: Spot) -> Int {
  grid.cells_around(at, 300).sum(cell => world.ground.wear(cell))
}

fn with_beds(seed: Int, paces_apart: Int) -> World {
  var world = World.new(seed)
  beds = 3400 / paces_apart
  for column in 0..beds {
    for row in 0..beds {
      at = Spot.near(column * paces_apart + paces_apart / 2, row * paces_apart + paces_apart / 2)
      world.paint(Dab { brush: :ferns, at })
    }
  }

  world
}

// The share of this winter's stayers who've come through it well enough to favor staying again.
fn percent_content(world: World) -> Int {
  content = world.animals.count(one => one.phase.plan == :stay and one.leanest > choice.hard_winter)
  content * 100 / world.tallies[calendar.year_of(world.tick)].stayers.chose
}

// How lean they got on average, counting those who starved as 0.
fn leanest_of_all_who_stayed(world: World) -> Int {
  stayers = world.animals.filter(one => one.phase.plan == :stay)
  stayers.sum(one => one.leanest) / world.tallies[calendar.year_of(world.tick)].stayers.chose
}

test "however closely the forest is planted, its stayers come through bitter winters better" {
  set_time_limit(120s)
  seed = each(1..=3)
  var lean = World.new(seed), lush = with_beds(seed, each(150, 300, 450, 600, 900))
  for year in 0..4 {
    run_to(edit lean, (year + 1) * calendar.ticks_per_year - 1, :bitter)
    run_to(edit lush, (year + 1) * calendar.ticks_per_year - 1, :bitter)
    expect lush.tallies[year].stayers.starved * 2 < lean.tallies[year].stayers.starved
    expect leanest_of_all_who_stayed(lush) > leanest_of_all_who_stayed(lean) + 10
    expect percent_content(lush) > percent_content(lean) + 20
  }
}

// This records one layout, and isn't a rule. Good winters argue for staying, but fat argues for
// walking, so with beds 300 paces apart fewer stay than in the unplanted forest.
test "beds that are 600 paces apart happen to persuade more of the herd to stay" {
  var lean = World.new(1), lush = World.new(1)
  for x in 300..3400 by 600 {
    for y in 300..3600 by 600 { lush.paint(Dab { brush: :ferns, at: Spot { x, y } }) }
  }

  run_to(edit lean, 3 * calendar.ticks_per_year + 300, :bitter)
  run_to(edit lush, 3 * calendar.ticks_per_year + 300, :bitter)
  expect lush.tallies[3].stayers.chose > lean.tallies[3].stayers.chose + 15
}

test "a slanting wall that's one cell thick holds the herd too" {
  var world = World.new(1)
  for row in 0..grid.rows { world.ground.terrain[row * grid.columns + 44 + row] = :crag }
  run_to(edit world, calendar.midwinter)
  past_the_wall = world.animals.map(a => a.at.column() - 44 - grid.row_of(a.at.cell()))
  expect past_the_wall.all(columns => columns < 0)
  expect past_the_wall.count(columns => columns >= -3) > 20
}

fn World.raise_wall(edit self, from: Int, to: Int) {
  for x in from..=to by 100 {
    for y in 0..3600 by 100 { @paint(Dab { brush: :crags, at: Spot.near(x, y) }) }
  }
}

test "walkers who are caught under the near side of a broad wall don't cross it" {
  var world = World.new(1)
  run_to(edit world, 284)
  caught = world.animals.filter(one => 4400 <= one.at.x < 4800).map(one => one.id)
  world.raise_wall(4500, 5500)
  run_to(edit world, calendar.midwinter)
  expect caught.size > 5
  expect world.animals.count(one => caught.has(one.id) and one.at.x > 5500) == 0
}

test "animals that are caught in a field of crags climb down, and don't stand there to starve" {
  var world = World.new(1)
  run_to(edit world, 100)
  world.raise_wall(500, 2500)
  run_to(edit world, 220)
  expect world.animals.count(one => world.ground.terrain[one.at.cell()] == :crag) == 0
}

type AnyDay = Int where 0 <= it < 720
type WallColumn = Int where 3 <= it <= 80

// The wall is straight and the rest of the land is made open, so each animal's side is plain to
// see.
test "whenever a wall is raised, everyone gets off it and keeps to the nearer side" (
  day: AnyDay,
  first: WallColumn,
  breadth: Breadth,
) {
  set_time_limit(120s)
  var world = World.new(1)
  run_to(edit world, day)
  for cell in 0..cell_count {
    is_wall = first <= grid.column_of(cell) < first + breadth
    world.ground.terrain[cell] = if is_wall { :crag } else { :open }
  }

  middle = first * cell_paces + breadth * cell_paces / 2
  sides = Map.of(world.animals, one => (one.id, one.at.x - middle))
  run_to(edit world, day + 120)
  for one in world.animals {
    expect world.ground.terrain[one.at.cell()] != :crag
    side = sides.get(one.id) else continue
    if side != 0 { expect (one.at.x > middle) == (side > 0) }
  }
}

// The place is cleared beforehand, so that it's ordinary ground wherever it is.
test "on any day, crags or water that are cleared at once change nothing that follows" (
  day: AnyDay,
  at: Spot,
  is_flood: Bool,
) {
  set_time_limit(120s)
  var untouched = World.new(1)
  untouched.paint(Dab { brush: :clear, at })
  run_to(edit untouched, day + 4)
  var world = copy untouched
  world.paint(Dab { brush: if is_flood { :water } else { :crags }, at })
  world.paint(Dab { brush: :clear, at })
  run_to(edit untouched, day + 60)
  run_to(edit world, day + 60)
  expect world == untouched
}

// ## Watching from outside

// What an onlooker has seen of one animal since its choice, and of the winter before.
data Diary { this_winter: Memory? = none, last_winter: Memory? = none }

fn Diary.note(edit self, animal: Animal, fat: Size, tick: Int) {
  if tick % calendar.ticks_per_year == 0 { self = Diary { last_winter: @this_winter } }
  fullness = min(fat * 100 / animal.most_fat(), 100)
  if edit @this_winter is some(winter) {
    winter.leanest = min(winter.leanest, fullness)
  } else if animal.phase.plan is some(plan) {
    outlook = animal.outlook else panic("it has chosen")
    @this_winter = Memory { plan, leanest: min(outlook.fullness, fullness) }
  }
}

test "each animal keeps its plan until the new year, and then remembers the winter that it lived" {
  var world = World.new(each(1, 2)), diaries = Map<Int, Diary>()
  winter = each(Winter.mild, Winter.bitter)
  while world.tick < 2 * calendar.ticks_per_year {
    run_to(edit world, world.tick + 1, winter)
    for account, one in world.animals {
      edit diary = diaries.get_or_insert(one.id, Diary {})
      diary.note(one, world.ledger.fat[account], world.tick)
      expect one.phase.plan == diary.this_winter?.plan
      expect one.last_winter == diary.last_winter
    }
  }

  expect world.animals.all(one => one.last_winter is not none)
}

// ## Whatever the viewer does

// A broad band of one brush, which is painted after a wait.
type Wait = Int where 0 <= it <= 180
type Breadth = Int where 1 <= it <= 12
data Meddling { wait: Wait, winter: Winter, brush: land.Brush, from: Spot, breadth: Breadth }
type Meddlings = List<Meddling> where it.size <= 6

fn World.paint_band(edit self, meddling: Meddling) {
  for right in 0..meddling.breadth {
    for y in meddling.from.y..3600 by 150 {
      @paint(Dab { brush: meddling.brush, at: Spot.near(meddling.from.x + right * 150, y) })
    }
  }
}

// The claims say nothing of a tick that panics, so this looks for one. It ends within two years,
// before anyone dies of old age.
test "the world lives on through any painting, and its tallies count each choice" (
  seed: u8,
  meddlings: Meddlings,
) {
  set_time_limit(120s)
  var world = World.new(seed)
  expect world.animals.all(one => world.ground.terrain[one.at.cell()] == :open)
  for meddling in meddlings {
    run_to(edit world, world.tick + meddling.wait, meddling.winter)
    world.paint_band(meddling)
  }

  run_to(edit world, world.tick + 300)
  tally = world.tallies[calendar.year_of(world.tick)]
  for plan in choice.Plan.all {
    living = world.animals.count(one => one.phase.plan == plan)
    expect living == tally.of(plan).chose - tally.of(plan).starved
  }

  expect Species.all.all(species => world.count_of(species) <= species.nests)
}

// What an onlooker has counted, who notes each animal's latest choice and sees who goes missing.
data Roll {
  choices: Map<Int, (Int, Plan)> = Map(),
  tallies: List<Tally> = [Tally {}],
  starved_this_year: Int = 0,
}

fn Roll.note_choice(edit self, id: Int, year: Int, plan: Plan) {
  @choices[id] = (year, plan)
  @tallies[year].of(plan).chose += 1
}

fn Roll.watch_a_tick(edit self, edit world: World, winter: Winter) {
  before = copy world.animals
  run_to(edit world, world.tick + 1, winter)
  living = Map.of(world.animals, one => (one.id, one.phase.plan))
  year = calendar.year_of(world.tick)
  if year == @tallies.size {
    @tallies.push(Tally {})
    @starved_this_year = 0
  }

  for one in before {
    if living.get(one.id) is some(now) {
      if one.phase.plan is none and now is some(plan) { @note_choice(one.id, year, plan) }
      continue
    }

    @starved_this_year += 1

    // One that starves in the very tick of its choice was too lean to walk.
    if one.is_choosing(world.tick) { @note_choice(one.id, year, :stay) }
    if @choices.get(one.id) is some((chosen_in, plan)) { @tallies[chosen_in].of(plan).starved += 1 }
  }
}

// Nobody dies of old age in the first two years, so all who go missing have starved.
test "whatever is painted, each animal that starves counts once, against its last choice" (
  seed: u8,
  meddlings: Meddlings,
) {
  set_time_limit(240s)
  var world = World.new(seed), onlooker = Roll {}
  for meddling in meddlings {
    for _ in 0..meddling.wait { onlooker.watch_a_tick(edit world, meddling.winter) }
    world.paint_band(meddling)
  }

  while world.tick < calendar.ticks_per_year + 290 { onlooker.watch_a_tick(edit world, :bitter) }
  expect world.tallies == onlooker.tallies
  expect world.starved_this_year == onlooker.starved_this_year
}

// This and `starve` are used by the captions' tests too. They can't be in helpers/, since only a
// module's own tests may edit its fields. It takes out all but the wanted, and counts none of them.
pub fn keep_only(edit world: World, is_wanted: fn(Animal) -> Bool) {
  for account in reverse 0..world.animals.size {
    if is_wanted(world.animals[account]) { continue }
    world.ledger.bury(account, world.animals.remove(account).at.cell())
  }
}

pub fn starve(edit world: World, account: Size) {
  world.ledger.burn(account, world.ledger.fat[account])
  world.ground.terrain[world.animals[account].at.cell()] = :water
}

test "a death counts against the last choice up to the tick of the next, unless it's of old age" {
  (tick, is_old) = (each(719, 720, 721, 909), each(false, true))
  var world = World.new(1)
  run_to(edit world, tick - 1, :mild)
  (doomed, expected) = (copy world.animals[0], copy world.tallies[0])
  plan = doomed.phase.plan else doomed.last_winter?.plan else panic("it has chosen")
  if is_old { world.animals[0].born = -99_999 } else { starve(edit world, 0) }
  run_to(edit world, tick, :mild)
  expect world.animals[0].id != doomed.id
  expect world.tallies[0].of(plan).starved == expected.of(plan).starved + Int(not is_old)
  expect world.tallies[1..].all(later => later.stayers.starved + later.walkers.starved == 0)
}

test "a hatchling that starves is in no bar, but is among the year's starved" {
  var world = World.new(1)
  run_to(edit world, calendar.ticks_per_year + 140, :bitter)
  before = copy world
  young = world.animals.find_where(one => one.last_winter is none) else panic("some have hatched")
  starve(edit world, young)
  run_to(edit world, world.tick + 1)
  expect world.animals.size == before.animals.size - 1 and world.tallies == before.tallies
  expect world.starved_this_year == before.starved_this_year + 1
}
