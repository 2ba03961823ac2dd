import ./grid { Spot }

fn go(edit history: History, tick: Size) {
  history.seek(tick, tick)
  expect history.tick() == tick
}

const boulder = Dab { brush: :crags, at: Spot { x: 4200, y: 1900 } }

test "an earlier season is exactly as it was, even after years and later painting" {
  var history = History.new(1)
  go(edit history, 307)
  autumn = history.now()
  go(edit history, 320)
  history.paint(320, boulder)
  go(edit history, 4 * ticks_per_year)
  go(edit history, 307)
  expect history.now() == autumn
}

test "painting the past changes what follows, and later dabs are painted again" {
  var history = History.new(1)
  go(edit history, 400)
  history.paint(400, Dab { brush: :water, at: Spot { x: 50, y: 50 } })
  unblocked = history.now()
  go(edit history, 100)
  history.paint(100, boulder)
  go(edit history, 400)
  expect history.now().animals != unblocked.animals
  expect history.now().ground.terrain[0] == :water
  go(edit history, 99)
  expect history.now().ground.terrain[boulder.at.cell()] == :open
}

test "a long way is covered a few steps at a time, and a short way back at once" {
  var history = History.new(1)
  history.seek(100, 30)
  expect history.tick() == 30
  go(edit history, 100)
  history.seek(77, keep_every)
  expect history.tick() == 77
}

test "a tick's dabs are painted a few at a time, and only once" {
  var history = History.new(1)
  for k in 0..25 {
    history.paint(3, Dab { brush: :ferns, at: Spot.near(k * 300, 900) })
  }

  var at_once = copy history
  go(edit at_once, 5)
  for waiting in [15, 5] {
    history.work_toward(5, 48, 10)
    expect history.tick() == 3 and history.dabs_waiting() == waiting
  }

  history.work_toward(3, 48, 10)
  history.paint(3, boulder)
  expect history.dabs_waiting() == 1
  history.work_toward(5, 48, 10)
  at_once.paint(3, boulder)
  go(edit at_once, 5)
  expect history.now() == at_once.now()
}

test "only one world is kept from each distant year" {
  var history = History.new(1)
  go(edit history, 4 * ticks_per_year)
  expect history.kept.size == 3 + 2 * ticks_per_year / keep_every
}

test "later years' tallies are remembered on going back, until the past is painted" {
  var history = History.new(1)
  go(edit history, 1100)
  go(edit history, 100)
  expect history.tallies().size == 2 and history.tallies()[1].walkers.chose > 0
  history.paint(100, boulder)
  expect history.tallies() == [Tally {}]
}

test "the last year that was lived keeps its tally while much earlier ones are watched" {
  var history = History.new(1)
  go(edit history, 4 * ticks_per_year - 1)
  lived = history.tallies()
  go(edit history, 100)
  expect history.tallies() == lived
}

test "another winter changes who lives to spring, but nothing up to the last choice" {
  var history = History.new(1)
  history.choose_winter(0, :bitter)
  go(edit history, 280)
  autumn = history.now()
  go(edit history, 700)
  survivors = history.now().animals.size
  history.choose_winter(0, :mild)
  go(edit history, 700)
  expect history.now().animals.size > survivors
  go(edit history, 280)
  expect history.now() == autumn
}

test "another script is lived from its first difference, and one that's no different isn't" {
  var history = History.new(1)
  go(edit history, 600)
  (untouched, blank) = (history.now(), copy history.script)
  history.paint(250, boulder)
  history.choose_winter(0, if blank.winter_of(0) == :mild { :bitter } else { :mild })
  go(edit history, 600)
  history.rewrite(Script { ..history.script, winters: Map() })
  expect history.tick() == 288
  history.rewrite(blank)
  expect history.tick() == 240
  go(edit history, 600)
  expect history.now() == untouched

  var same = blank
  same.winters[0] = same.winter_of(0)
  history.rewrite(same)
  expect history.tick() == 600
}

// ## Against a plain replay

type Early = Int where 0 <= it <= 760
type Few = Int where 0 <= it <= 2

type Action =
  | seek(Early, most_steps: Early)
  | work_toward(Early, most_steps: Early, most_dabs: Few)
  | paint(Dab, tick: Early?)
  | choose_winter(Winter)

type Actions = List<Action> where it.size <= 8

// Lives every tick from the first, with each dab painted at its tick in the order that it came.
fn replayed(dabs: [(Int, Dab)], winters: [Winter], until: Int) -> World {
  var world = World.new(1)
  loop {
    for (tick, dab) in dabs {
      if tick == world.tick { world.paint(dab) }
    }

    if world.tick == until { return world }
    world.step(weather.weather_at(world.tick + 1, winters[(world.tick + 1) / ticks_per_year]))
  }
}

// The claims take `dawn_of` as the definition of a tick's world, and this checks that definition.
test "after any seeking, painting and choosing, the world is that of a plain replay" (
  actions: Actions,
  last: Early,
) {
  set_time_limit(120s)
  var history = History.new(1), dabs = List<(Int, Dab)>()
  var winters = [weather.winter_of(1, 0), weather.winter_of(1, 1)]
  for action in actions {
    year = history.tick() / ticks_per_year
    match action {
      :seek(target, most_steps) => history.seek(target, most_steps)
      :work_toward(target, steps, most_dabs) => history.work_toward(target, steps, most_dabs)
      :paint(dab, elsewhen) => {
        tick = elsewhen else history.tick()
        dabs.push((tick, dab))
        history.paint(tick, dab)
      }
      :choose_winter(winter) => {
        winters[year] = winter
        history.choose_winter(year, winter)
      }
    }
  }

  go(edit history, last)
  expect history.now() == replayed(dabs, winters, last)
}
