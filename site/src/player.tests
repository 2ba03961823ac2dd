import shading { vec2 }
import ./rules/grid { Spot }
import ./rules/land { Brush }
import ./rules/world { World }
import ./stroke { Stroke }

test "it plays eight ticks a second, or faster, and shows the animals between ticks" {
  var player = Player.new(1)
  player.advance(1.0 / 32.0)
  expect player.history.tick() == opening_tick + 1 and player.progress() == 0.25
  player.speed = 4
  player.advance(1.0)
  expect player.history.tick() == opening_tick + 33
}

test "a pause lands on a whole tick, and stops the clock" {
  var player = Player.new(1)
  player.advance(1.0 / 32.0)
  player.set_playing(false)
  player.advance(5.0)
  expect player.history.tick() == opening_tick + 1 and player.progress() == 1.0
  expect player.clock == 1.0 / 32.0
}

test "a scrub far ahead takes a few frames, and one before the start stops there" {
  var player = Player.new(1)
  player.scrub_to(opening_tick + 100)
  player.advance(0.0)
  expect player.is_catching_up()
  for _ in 0..2 { player.advance(0.0) }
  expect player.history.tick() == opening_tick + 100
  player.scrub_to(-50)
  player.advance(0.0)
  expect player.history.tick() == 0
}

const pond = Dab { brush: :water, at: Spot { x: 7200, y: 2100 } }

fn world_at(edit player: Player, tick: Int) -> World {
  player.scrub_to(tick)
  while player.is_catching_up() { player.advance(0.0) }
  player.history.now()
}

fn has_pond_at(edit player: Player, tick: Int) -> Bool {
  world_at(edit player, tick).ground.terrain[pond.at.cell()] == :water
}

test "a dab that's made while a year is being lived again isn't there on an earlier day" {
  var player = Player.new(1)
  player.choose_winter(:mild)
  player.advance(0.0)
  player.paint(pond)
  expect has_pond_at(edit player, opening_tick)
  expect not has_pond_at(edit player, opening_tick - 1)
}

test "a dab that's made just after scrubbing back is there on that day" {
  var player = Player.new(1)
  player.scrub_to(900)
  player.paint(pond)
  expect has_pond_at(edit player, 900)
}

// ## Clearing

fn draw_through_forest(edit player: Player, brush: Brush) {
  var stroke = Stroke.new(vec2(3400, 0))
  stroke.lift_at(vec2(3400, 3600), false)
  for at in stroke.take_dabs() { player.paint(Dab { brush, at }) }
}

// The ways are found again at tick 1008 in any case, but after that not until 1056.
test "a wall in the forest that's cleared on the same day leaves the next years as they were" {
  set_time_limit(120s)
  var player = Player.new(1)
  before = world_at(edit player, each(1004, 1010)).ground
  draw_through_forest(edit player, :crags)
  expect player.history.now().ground.terrain != before.terrain
  draw_through_forest(edit player, :clear)
  expect player.history.now().ground == before
  years = world_at(edit player, 5 * ticks_per_year - 1).tallies[2..]
  expect years.sum(year => year.walkers.chose) == 323
  expect years.sum(year => year.stayers.chose) == 260
  expect years.sum(year => year.stayers.starved) == 32
}

fn dab(edit player: Player, brush: Brush, at: Spot) -> World {
  player.paint(Dab { brush, at })
  player.history.now()
}

test "clearing a painted bed gives the heath its own soil again, and leaves the ferns standing" {
  var player = Player.new(1)
  heath = Spot { x: 4850, y: 2250 }
  expect player.history.now().ground.soil[heath.cell()] == 10
  planted = dab(edit player, :ferns, heath)
  cleared = dab(edit player, :clear, heath)
  expect planted.ground.soil[heath.cell()] == 100 and cleared.ground.soil[heath.cell()] == 10
  expect cleared.ledger == planted.ledger
}

test "clearing one of the land's own beds leaves forest soil, and clearing again changes nothing" {
  var player = Player.new(1)
  bed = Spot { x: 1250, y: 1650 }
  expect player.history.now().ground.soil[bed.cell()] == 100
  cleared = dab(edit player, :clear, bed)
  expect cleared.ground.soil[bed.cell()] == 38
  expect dab(edit player, :clear, bed) == cleared
}

test "clearing ordinary heath changes nothing that follows" {
  var player = Player.new(1)
  untouched = world_at(edit player, 1100)
  before = world_at(edit player, 1010)
  expect dab(edit player, :clear, Spot { x: 5050, y: 2050 }).ground == before.ground
  expect world_at(edit player, 1100).animals == untouched.animals
}
