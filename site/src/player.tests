import shading { vec2 }
import ./helpers/strokes { dabs_across }
import ./rules/grid { Spot }
import ./rules/land { Brush, Terrain }
import ./rules/tally { Outcome }
import ./rules/world { World }
import ./stroke { Stroke }
import ./wording

test "it plays eight ticks a second, or faster, and shows the animals between ticks" {
  var player = Player.new(1)
  player.advance(1.0 / 32.0)
  expect player.history.tick() == opening_tick + 1 and player.progress() == 0.25
  player.speed = 4
  player.advance(1.0)
  expect player.history.tick() == opening_tick + 33
}

test "a pause lands on a whole tick, and stops the clock" {
  var player = Player.new(1)
  player.advance(1.0 / 32.0)
  player.set_playing(false)
  player.advance(5.0)
  expect player.history.tick() == opening_tick + 1 and player.progress() == 1.0
  expect player.clock == 1.0 / 32.0
}

test "a scrub far ahead takes a few frames, and one before the start stops there" {
  var player = Player.new(1)
  player.scrub_to(opening_tick + 100)
  player.advance(0.0)
  expect player.is_catching_up()
  for _ in 0..2 { player.advance(0.0) }
  expect player.history.tick() == opening_tick + 100
  player.scrub_to(-50)
  player.advance(0.0)
  expect player.history.tick() == 0
}

const pond = Dab { brush: :water, at: Spot { x: 7200, y: 2100 } }

// The world at the date that shows, once the history has caught up with it.
fn shown(edit player: Player) -> World {
  while player.is_catching_up() { player.advance(0.0) }
  player.history.now()
}

fn scrubbed_to(edit player: Player, tick: Int) -> World {
  player.scrub_to(tick)
  shown(edit player)
}

fn has_pond_at(edit player: Player, tick: Int) -> Bool {
  scrubbed_to(edit player, tick).ground.terrain[pond.at.cell()] == :water
}

test "a dab that's made while a year is being lived again isn't there on an earlier day" {
  var player = Player.new(1)
  player.choose_winter(:mild)
  player.advance(0.0)
  player.paint(pond)
  expect has_pond_at(edit player, opening_tick)
  expect not has_pond_at(edit player, opening_tick - 1)
}

test "a dab that's made just after scrubbing back is there on that day" {
  var player = Player.new(1)
  player.scrub_to(900)
  player.paint(pond)
  expect has_pond_at(edit player, 900)
}

// ## Clearing

fn draw(edit player: Player, dabs: [Dab]) {
  for one in dabs { player.paint(one) }
  player.end_stroke()
}

// The ways are found again at tick 1008 in any case, but after that not until 1056.
test "a wall in the forest that's cleared on the same day leaves the next years as they were" {
  set_time_limit(120s)
  var player = Player.new(1)
  before = scrubbed_to(edit player, each(1004, 1010)).ground
  draw(edit player, dabs_across(:crags, 3400))
  expect player.history.now().ground.terrain != before.terrain
  draw(edit player, dabs_across(:clear, 3400))
  expect player.history.now().ground == before
  years = scrubbed_to(edit player, 5 * ticks_per_year - 1).tallies[2..]
  expect years.sum(year => year.walkers.chose) == 323
  expect years.sum(year => year.stayers.chose) == 260
  expect years.sum(year => year.stayers.starved) == 33
}

fn dab(edit player: Player, brush: Brush, at: Spot) -> World {
  player.paint(Dab { brush, at })
  player.history.now()
}

test "clearing a painted bed gives the heath its own soil again, and leaves the ferns standing" {
  var player = Player.new(1)
  heath = Spot { x: 4850, y: 2250 }
  expect player.history.now().ground.soil[heath.cell()] == 10
  planted = dab(edit player, :ferns, heath)
  cleared = dab(edit player, :clear, heath)
  expect planted.ground.soil[heath.cell()] == 100 and cleared.ground.soil[heath.cell()] == 10
  expect cleared.ledger == planted.ledger
}

test "clearing one of the land's own beds leaves forest soil, and clearing again changes nothing" {
  var player = Player.new(1)
  bed = Spot { x: 1250, y: 1650 }
  expect player.history.now().ground.soil[bed.cell()] == 100
  cleared = dab(edit player, :clear, bed)
  expect cleared.ground.soil[bed.cell()] == 38
  expect dab(edit player, :clear, bed) == cleared
}

test "clearing ordinary heath changes nothing that follows" {
  var player = Player.new(1)
  untouched = scrubbed_to(edit player, 1100)
  before = scrubbed_to(edit player, 1010)
  expect dab(edit player, :clear, Spot { x: 5050, y: 2050 }).ground == before.ground
  expect scrubbed_to(edit player, 1100).animals == untouched.animals
}

// ## The journal

fn paused() -> Player {
  var player = Player.new(1)
  player.set_playing(false)
  player
}

fn tap(edit player: Player, brush: Brush, at: Spot) { draw(edit player, [Dab { brush, at }]) }

fn terrain_at(edit player: Player, spot: Spot) -> Terrain {
  shown(edit player).ground.terrain[spot.cell()]
}

fn dates(player: Player) -> List<Int> { player.journal.changes().map(one => Int(one.date())) }

const open_heath = Spot { x: 4850, y: 2250 }

test "Undo brings back a bed and then a river, and a new dab ends Redo" {
  var player = paused()
  (river, bed) = (Spot { x: 5750, y: 850 }, Spot { x: 1250, y: 1650 })
  tap(edit player, :clear, river)
  tap(edit player, :clear, bed)
  expect shown(edit player).ground.soil[bed.cell()] == 38
  _ = player.undo()
  expect shown(edit player).ground.soil[bed.cell()] == 100
  expect terrain_at(edit player, river) == :open
  _ = player.undo()
  expect terrain_at(edit player, river) == :water and not player.journal.can_undo()
  _ = player.redo()
  expect terrain_at(edit player, river) == :open and player.journal.can_redo()
  tap(edit player, :ferns, open_heath)
  expect not player.journal.can_redo() and player.journal.changes().size == 2
}

fn growth_and_ferns(edit player: Player) -> (Int, Int) {
  ledger = shown(edit player).ledger
  (ledger.grown, ledger.ferns.sum())
}

test "Undo takes planted ferns out of the figures, and Redo puts them back" {
  var player = paused()
  expect growth_and_ferns(edit player) == (24_023_053, 8_129_135)
  tap(edit player, :ferns, open_heath)
  expect growth_and_ferns(edit player) == (24_147_658, 8_253_740)
  _ = player.undo()
  expect growth_and_ferns(edit player) == (24_023_053, 8_129_135)
  _ = player.redo()
  expect growth_and_ferns(edit player) == (24_147_658, 8_253_740)
}

test "a change that's switched on again takes its old place, and Undo takes back a switch" {
  var player = paused()
  tap(edit player, :crags, open_heath)
  tap(edit player, :water, open_heath)
  for (place, terrain) in [(0, Terrain.water), (0, :water), (1, :crag), (0, :open)] {
    player.switch(place)
    expect terrain_at(edit player, open_heath) == terrain
  }

  _ = player.undo()
  expect player.journal.changes().map(one => one.is_on) == [true, false]
  expect terrain_at(edit player, open_heath) == :crag
}

test "Undo takes back the last made, whatever its date, and stays at the date that shows" {
  set_time_limit(120s)
  var player = paused()
  player.scrub_to(1724)
  tap(edit player, :ferns, Spot { x: 850, y: 1150 })
  player.scrub_to(1004)
  draw(edit player, dabs_across(:crags, 5000))
  walled = scrubbed_to(edit player, 2159)
  expect dates(player) == [1724, 1004] and walled.ledger.grown == 30_817_791
  expect walled.tallies[1].walkers == Outcome { chose: 93, starved: 76 }

  _ = player.undo()
  expect player.target() == 2159 and shown(edit player).ledger.grown == 36_555_496
  expect dates(player) == [1724] and player.history.tallies()[1].walkers.starved == 0
  _ = player.redo()
  expect shown(edit player) == walled
  player.switch(0)
  expect shown(edit player).ledger.grown == 30_671_941
  player.switch(1)
  var untouched = paused()
  expect shown(edit player).ledger.grown == 36_418_858
  expect shown(edit player) == scrubbed_to(edit untouched, 2159)
}

fn winter_and_starved(edit player: Player) -> (Winter, Int) {
  stayers = shown(edit player).tallies[1].stayers
  expect stayers.chose == 102
  (player.winter(), stayers.starved)
}

test "the last made of the winters that are on counts, or else the year's own" {
  set_time_limit(120s)
  var player = paused()
  player.choose_winter(:bitter)
  expect player.journal.changes().is_empty()
  player.choose_winter(:mild)
  player.choose_winter(:ordinary)
  player.scrub_to(1439)
  expect winter_and_starved(edit player) == (:ordinary, 17)
  player.switch(1)
  expect winter_and_starved(edit player) == (:mild, 3)
  player.switch(0)
  expect winter_and_starved(edit player) == (:bitter, 44)
  for place in each([0, 1], [1, 0]) { player.switch(place) }
  expect winter_and_starved(edit player) == (:ordinary, 17)
}

test "a stroke is one change though time passes, and Redo puts each dab on its own tick" {
  set_time_limit(120s)
  var player = Player.new(1)
  for k, ticks in [1.0, 4.0, 1.0] {
    player.paint(Dab { brush: :ferns, at: Spot.near(4000 + k * 500, 2250) })
    player.advance(ticks / 8.0)
  }

  player.end_stroke()
  painted = scrubbed_to(edit player, 1439)
  expect dates(player) == [1004] and painted.ledger.grown != 27_334_562
  _ = player.undo()
  expect shown(edit player).ledger.grown == 27_334_562
  _ = player.redo()
  expect player.history.script.dabs.keys() == [1004, 1005, 1009] and shown(edit player) == painted

  var in_the_sky = Stroke.new(vec2(3000, -500))
  in_the_sky.lift_at(vec2(6000, -100), false)
  for at in in_the_sky.take_dabs() { player.paint(Dab { brush: :ferns, at }) }
  player.end_stroke()
  expect dates(player) == [1004]
}

test "Undo and Redo wait for a stroke's end, and what else is done meanwhile goes before it" {
  var player = paused()
  tap(edit player, :crags, open_heath)
  player.paint(pond)
  expect player.undo() is none and player.redo() is none
  player.start_over()
  player.choose_winter(:mild)
  player.paint(pond)
  player.end_stroke()
  in_the_pond = DatedDab { date: 1004, dab: pond }
  expect player.journal.changes().map(one => one.deed)
    == [:winter(1004, :mild), :stroke([in_the_pond, in_the_pond])]
}

test "Start over goes to the opening date, and its Undo and Redo leave the date and the play" {
  var player = Player.new(1)
  player.jump_to(900)
  tap(edit player, :water, open_heath)
  player.start_over()
  expect player.target() == 1004 and terrain_at(edit player, open_heath) == :open
  player.jump_to(950)
  _ = player.undo()
  expect terrain_at(edit player, open_heath) == :water
  _ = player.redo()
  expect player.target() == 950 and player.is_playing and dates(player) == []
}

// ## Sharing a row

fn titles(player: Player) -> List<Text> {
  changes = player.journal.changes()
  row.listed(changes).map(one => wording.title_of(changes[one.last].value, count: one.size()))
}

fn titles_and_growth(edit player: Player) -> (List<Text>, Int) {
  (titles(player), shown(edit player).ledger.grown)
}

fn with_a_bed_of_three() -> Player {
  var player = paused()
  for x in [4450, 4850, 5250] { tap(edit player, :ferns, Spot.near(x, 2250)) }
  player
}

test "the dabs of a bed share a row, though one touches only the first" {
  var player = with_a_bed_of_three()
  expect titles_and_growth(edit player) == (["Ferns ×3, autumn, year 2"], 24_317_096)
  tap(edit player, :ferns, Spot { x: 4050, y: 2250 })
  expect titles(player) == ["Ferns ×4, autumn, year 2"]
}

test "Undo and Redo go through a row one stroke at a time" {
  var player = with_a_bed_of_three()
  _ = player.undo()
  expect titles_and_growth(edit player) == (["Ferns ×2, autumn, year 2"], 24_213_364)
  _ = player.undo()
  expect titles_and_growth(edit player) == (["Ferns, autumn, year 2"], 24_103_045)
  for _ in 0..2 { _ = player.redo() }
  expect titles_and_growth(edit player) == (["Ferns ×3, autumn, year 2"], 24_317_096)
}

test "a wall of two strokes has one switch, which one Undo takes back" {
  set_time_limit(120s)
  var player = paused()
  draw(edit player, dabs_across(:crags, 5000, to: 1800))
  draw(edit player, dabs_across(:crags, 5000, from: 3600, to: 1800))
  expect titles(player) == ["Crags ×2, autumn, year 2"]
  walled = scrubbed_to(edit player, 1439)
  expect walled.tallies[1].walkers.starved == 69 and walled.ledger.grown == 26_257_055
  player.switch(1)
  free = shown(edit player)
  expect free.tallies[1].walkers.starved == 0 and free.ledger.grown == 27_334_562
  _ = player.undo()
  expect shown(edit player) == walled and titles(player) == ["Crags ×2, autumn, year 2"]
}

test "crags that are 260 paces apart share a row, and those that are 261 don't" {
  var player = paused()
  for y in [1000, 1260, 1521] { tap(edit player, :crags, Spot.near(4850, y)) }
  expect titles(player) == ["Crags, autumn, year 2", "Crags ×2, autumn, year 2"]
}

test "another brush, a chosen winter or a new season starts a row" {
  var player = paused()
  for brush in [Brush.ferns, :water, :ferns] { tap(edit player, brush, open_heath) }
  player.choose_winter(:mild)
  tap(edit player, :ferns, open_heath)
  ferns = "Ferns, autumn, year 2"
  below: List<Text> = ["Mild winter, year 2", ferns, "Water, autumn, year 2", ferns]
  expect titles(player) == [ferns] + below
  player.scrub_to(1079)
  tap(edit player, :ferns, open_heath)
  expect titles(player) == ["Ferns ×2, autumn, year 2"] + below
  player.scrub_to(1080)
  tap(edit player, :ferns, open_heath)
  expect titles(player) == ["Ferns, winter, year 2", "Ferns ×2, autumn, year 2"] + below
}

test "a stroke on a row that's off is in the world, and keeps a row of its own" {
  var player = with_a_bed_of_three()
  player.switch(2)
  tap(edit player, :ferns, open_heath)
  rows: List<Text> = ["Ferns, autumn, year 2", "Ferns ×3, autumn, year 2"]
  expect titles_and_growth(edit player) == (rows, 24_147_658)
  player.switch(2)
  expect titles(player) == rows
}

// ## The page's own world

// These figures were recorded from the page, so that a change to any rule is noticed.
test "after twelve untouched years, just so many live and just so much has grown" {
  set_time_limit(120s)
  var player = paused()
  world = scrubbed_to(edit player, 8639)
  expect world.animals.size == 179
  expect world.ledger.ferns.sum() == 7_514_885 and world.ledger.fat.sum() == 2_271_232
  expect world.ledger.spent == 106_906_697 and world.ledger.grown == 116_692_814
  expect world.tallies[11].stayers == Outcome { chose: 82, starved: 1 }
  expect world.tallies[11].walkers == Outcome { chose: 110, starved: 0 }
}

test "after a dab of each brush and two chosen winters, just so many live and starve" {
  set_time_limit(120s)
  var player = paused()
  for (tick, brush, x, y) in [
    (820, Brush.ferns, 1750, 1850),
    (820, :crags, 4250, 1850),
    (1004, :water, 5050, 950),
    (1170, :clear, 1250, 1650),
  ] {
    player.scrub_to(tick)
    tap(edit player, brush, Spot.near(x, y))
  }

  player.choose_winter(:mild)
  player.scrub_to(2159)
  player.choose_winter(:bitter)
  world = shown(edit player)
  expect world.animals.size == 180 and world.ledger.grown == 37_336_588
  expect world.tallies[2].stayers == Outcome { chose: 87, starved: 8 }
  expect world.tallies[2].walkers == Outcome { chose: 108, starved: 0 }
}

// ## Against a plain replay

// These are few and close together, so that changes often fall on the same tick, cell or year.
type Day = Int where 0 <= it <= 3
type Near = Int where 0 <= it <= 3

type Move =
  | go_to(Day)
  | dab(Brush, Near)
  | tap(Brush, Near)
  | choose(Winter)
  | switch(Near)
  | undo
  | redo
  | start_over
  | frame

type Moves = List<Move> where it.size <= 24

const days = [710, 1004, 1005, 1060]

// Lives every tick from the first, making each change that's on as its time comes.
fn replayed(changes: [Frozen<Change>], until: Int) -> World {
  var world = World.new(1)
  loop {
    year = (world.tick + 1) / ticks_per_year
    var winter = weather.winter_of(1, year)
    for made in changes.filter(one => one.is_on) {
      match made.deed {
        :stroke(dabs) => for one in dabs {
          if one.date == world.tick { world.paint(one.dab) }
        }
        :winter(date, chosen) => if date / ticks_per_year == year { winter = chosen }
      }
    }

    if world.tick == until { return world }
    world.step(weather.weather_at(world.tick + 1, winter))
  }
}

test "after anything, the world is a plain replay of the changes that are on, and it balances" (
  moves: Moves,
  last: Day,
) {
  set_time_limit(120s)
  var player = paused()
  for move in moves {
    match move {
      :go_to(day) => player.scrub_to(days[day])
      :dab(brush, near) => player.paint(Dab { brush, at: Spot.near(1200 + near * 100, 1650) })
      :tap(brush, near) => tap(edit player, brush, Spot.near(1200 + near * 100, 1650))
      :choose(winter) => player.choose_winter(winter)
      :switch(place) => if place < player.journal.changes().size { player.switch(place) }
      :undo => _ = player.undo()
      :redo => _ = player.redo()
      :start_over => player.start_over()
      :frame => player.advance(0.0)
    }
  }

  player.end_stroke()
  world = scrubbed_to(edit player, days[last])
  expect world == replayed(player.journal.changes(), days[last])
  expect world.ledger.ferns.sum() + world.ledger.fat.sum() + world.ledger.spent
    == world.ledger.grown
}
