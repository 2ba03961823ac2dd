import ./rules/grid { Spot }

test "it plays eight ticks a second, or faster, and shows the animals between ticks" {
  var player = Player.new(1)
  player.advance(1.0 / 32.0)
  expect player.history.tick() == opening_tick + 1 and player.progress() == 0.25
  player.speed = 4
  player.advance(1.0)
  expect player.history.tick() == opening_tick + 33
}

test "a pause lands on a whole tick, and stops the clock" {
  var player = Player.new(1)
  player.advance(1.0 / 32.0)
  player.set_playing(false)
  player.advance(5.0)
  expect player.history.tick() == opening_tick + 1 and player.progress() == 1.0
  expect player.clock == 1.0 / 32.0
}

test "a scrub far ahead takes a few frames, and one before the start stops there" {
  var player = Player.new(1)
  player.scrub_to(opening_tick + 100)
  player.advance(0.0)
  expect player.is_catching_up()
  for _ in 0..2 { player.advance(0.0) }
  expect player.history.tick() == opening_tick + 100
  player.scrub_to(-50)
  player.advance(0.0)
  expect player.history.tick() == 0
}

const pond = Dab { brush: :water, at: Spot { x: 7200, y: 2100 } }

fn has_pond_at(edit player: Player, tick: Int) -> Bool {
  player.scrub_to(tick)
  while player.is_catching_up() { player.advance(0.0) }
  player.history.now().ground.terrain[pond.at.cell()] == :water
}

test "a dab that's made while a year is being lived again isn't there on an earlier day" {
  var player = Player.new(1)
  player.choose_winter(:mild)
  player.advance(0.0)
  player.paint(pond)
  expect has_pond_at(edit player, opening_tick)
  expect not has_pond_at(edit player, opening_tick - 1)
}

test "a dab that's made just after scrubbing back is there on that day" {
  var player = Player.new(1)
  player.scrub_to(900)
  player.paint(pond)
  expect has_pond_at(edit player, 900)
}
