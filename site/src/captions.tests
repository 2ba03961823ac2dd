import ./helpers/strokes { dabs_across }
import ./helpers/worlds { run_to, world_at }
import ./rules/grid { Across, Along, Spot }
import ./rules/history { History }
import ./rules/land { Brush, Dab }
import ./rules/tally { Outcome }
import ./rules/world { keep_only, starve }

test "the caption of autumn counts the walkers who have left, and the stayers" {
  world = world_at(290)
  chosen = world.tallies[0]
  gone = world.animals.count(one => one.phase.plan == :walk and one.at.x >= 3500)
  expect of(world)
    == "{gone} of the {chosen.walkers.chose} walkers have left the forest, which leaves more ferns for the {chosen.stayers.chose} who stay."
}

test "the caption of spring counts those who starved" {
  world = world_at(700)
  expect world.tallies[0].walkers.starved == 0
  expect of(world).contains(
    "far {world.tallies[0].stayers.starved} of the stayers have starved, and none of the walkers"
  )
}

// A wall goes up in the first winter, so the walkers can't come home, and some then choose to stay.
fn shut_out(wall: Int, tick: Size) -> World {
  var history = History.new(1)
  for y in 0..3600 by 100 {
    history.paint(450, Dab { brush: :crags, at: Spot.near(wall, y) })
  }

  history.seek(tick, tick)
  history.now()
}

test "stayers who are shut out in the pasture aren't said to huddle under the southern lights" {
  world = shut_out(7300, 720 + 450)
  stayers = world.animals.filter(one => one.phase.plan == :stay)
  at_home = stayers.count(one => one.at.x < 7300)
  expect stayers.size > at_home + 10
  expect of(world).starts_with("{at_home} huddle under the southern lights")
}

test "wherever a wall shuts them out, the winter's caption agrees with where the animals stand" {
  world = shut_out(each(3000, 5000, 6500, 7300, 8500), 720 + each(400, 450, 539))
  figures = of(world).split_text(", and ").list().map(opening_figure)
  stayers = world.animals.filter(one => one.phase.plan == :stay)

  // Even at midwinter, the southern lights end before the last quarter of the land.
  expect stayers.count(one => one.at.x < 4000)
    <= figures[0]
    <= stayers.count(one => one.at.x < 7200)
  expect figures[1] == world.animals.count(one => one.at.x >= 7600 or one.phase == :abroad)
}

// ## The page's own world

// A wall of crags from the horizon to the near edge, as the pointer draws it.
fn walled(x: F32, tick: Size) -> History {
  var history = History.new(1)
  for dab in dabs_across(:crags, x) { history.paint(tick, dab) }
  history
}

fn caption_at(edit history: History, tick: Size) -> Text {
  history.seek(tick, tick)
  of(history.now())
}

const nesting = "The sun never sets, and the well fed are nesting."

test "the caption changes with the choosing, the winter and the first turn for home" {
  set_time_limit(120s)
  var history = History.new(1)
  for (tick, opening) in [
    (909, "The sun never sets"),
    (910, "The light is failing"),
    (999, "The light is failing"),
    (1000, "55 of the 93 walkers"),
    (1119, "93 of the 93 walkers"),
    (1120, "102 huddle"),
    (1259, "93 huddle"),
    (1260, "The sun is coming back. So far 9 of the stayers"),
  ] {
    expect caption_at(edit history, tick).starts_with(opening)
  }
}

test "walkers who starve behind a wall in summer count against last year's walk" {
  set_time_limit(120s)
  var history = walled(5000, 1170)
  history.seek(2159, 2159)
  expect history.now().ledger.grown == 31_419_613
  chart = history.tallies()
  expect chart[1..] == [
    Tally {
      stayers: Outcome { chose: 102, starved: 45 },
      walkers: Outcome { chose: 93, starved: 69 },
    },
    Tally {
      stayers: Outcome { chose: 79, starved: 24 },
      walkers: Outcome { chose: 32, starved: 28 },
    },
  ]
  expect caption_at(edit history, 1439).contains("So far 44 of the stayers and 1 of the walkers")
  expect history.tallies() == chart
}

test "the summer's caption counts those who have starved since the new year" {
  set_time_limit(120s)
  var history = walled(5000, 1170)
  expect caption_at(edit history, 1466) == nesting
  expect caption_at(edit history, 1560) == "{nesting} 26 have starved since spring."
  expect caption_at(edit history, 1629) == "{nesting} 49 have starved since spring."
}

test "in the untouched world, one stayer starves in the next summer" {
  set_time_limit(120s)
  var history = History.new(1)
  expect caption_at(edit history, 1466) == nesting and history.tallies()[1].stayers.starved == 44
  expect caption_at(edit history, 1467) == "{nesting} 1 has starved since spring."
  expect history.tallies()[1].stayers.starved == 45
  history.seek(2159, 2159)
  expect history.now().ledger.grown == 36_418_858
}

test "in autumn, only the walkers who are out of the forest have left it" {
  set_time_limit(120s)
  var untouched = History.new(1), penned = walled(3400, 820)
  expect caption_at(edit untouched, 1004)
    == "61 of the 93 walkers have left the forest, which leaves more ferns for the 102 who stay."
  expect caption_at(edit untouched, 1110).starts_with("93 of the 93 walkers have left the forest")
  expect caption_at(edit penned, 1110).starts_with("1 of the 93 walkers has left the forest")
}

test "in winter, walkers who stand at a wall inside the pasture have reached it" {
  set_time_limit(120s)
  (wall, reached) = each((some(8100), 91), (some(7900), 81), (none, 93))
  var history = if wall is some(x) { walled(F32(x), 820) } else { History.new(1) }
  expect caption_at(edit history, 1170)
    == "102 huddle under the southern lights, and {reached} have reached the sunlit pasture."
}

test "walkers wade a wall of water, and reach the pasture" {
  set_time_limit(120s)
  var history = History.new(1)
  for y in 0..=3540 by 60 {
    history.paint(820, Dab { brush: :water, at: Spot { x: 5000, y } })
  }

  expect caption_at(edit history, 1170)
    == "102 huddle under the southern lights, and 92 have reached the sunlit pasture."
  expect caption_at(edit history, 1439)
    == "The sun is coming back. So far 51 of the stayers and 2 of the walkers have starved."
  expect history.now().ledger.grown == 27_197_598
}

fn flooded(tick: Size) -> History {
  var history = History.new(1)
  for x in 100..9600 by 200 {
    for y in 100..3600 by 200 {
      history.paint(tick, Dab { brush: :water, at: Spot { x, y } })
    }
  }

  history
}

const no_strays = "The land is empty, and no stray can come until its northern edge is cleared."
const strays = "The land is empty. Strays may come in summer, and stay if there are ferns."

test "a flooded land promises no strays, until a part of its northern edge is cleared" {
  set_time_limit(120s)
  var history = flooded(1004)
  expect caption_at(edit history, 1439) == no_strays and caption_at(edit history, 3599) == no_strays
  history.paint(1439, Dab { brush: :clear, at: Spot { x: 9550, y: 1850 } })
  expect caption_at(edit history, 1439) == strays and caption_at(edit history, 1519) == strays
  expect caption_at(edit history, 1520).starts_with(nesting)
}

test "a caption puts none in words, and speaks of one in the singular" {
  set_time_limit(120s)
  var history = walled(3400, 820)
  expect caption_at(edit history, 1170).ends_with(", and 1 has reached the sunlit pasture.")
  history = walled(5000, 820)
  expect caption_at(edit history, 1170).ends_with(", and nobody has reached the sunlit pasture.")
}

// ## Wherever a wall stands

type EarlyDay = Int where 100 <= it < 280
type AutumnDay = Int where 280 <= it < 400
type WinterDay = Int where 400 <= it < 540

// A clause that counts nobody begins with a word.
fn opening_figure(clause: Str) -> Int { clause.cut(' ').0.to_int() else 0 }

test "wherever a wall stands, the captions count the walkers by where they are" (
  wall: Along,
  raised: EarlyDay,
  autumn: AutumnDay,
  winter: WinterDay,
) {
  set_time_limit(240s)
  var history = walled(F32(wall), raised)
  caption = caption_at(edit history, autumn)
  gone = history.now().animals.count(one => one.phase.plan == :walk and one.at.x >= 3500)
  expect opening_figure(caption) == gone
  expect caption.contains("more ferns") == (gone > 0)

  (_, some(of_the_pasture)) =
    caption_at(edit history, winter).cut_text(", and ") else panic("it has two clauses")
  expect opening_figure(of_the_pasture)
    == history.now().animals.count(one => one.at.x >= 7600 or one.phase == :abroad)
}

// ## However the empty land is painted

type NearTheEdge = Int where 9200 <= it < 9600
data Touch { brush: Brush, x: NearTheEdge, y: Across }
type Touches = List<Touch> where it.size <= 4

test "the empty land's caption holds out hope just when there's a way in from the north" (
  touches: Touches,
) {
  set_time_limit(240s)
  var history = flooded(0)
  history.seek(719, 719)
  var world = history.now()
  for touch in touches {
    world.paint(Dab { brush: touch.brush, at: Spot { x: touch.x, y: touch.y } })
  }

  edge = List.filled_by(36, row => world.ground.terrain[Spot.near(9599, row * 100).cell()])
  expect of(world) == (if edge.has(:open) { strays } else { no_strays })
  if edge.has(:open) { return }
  while world.tick < 900 {
    run_to(edit world, world.tick + 1)
    expect of(world) == no_strays
  }
}

// ## However few are left

type Id = Int where 0 <= it < 145
type Few = List<Id> where it.size <= 4
type LateDay = Int where 181 <= it < 720
type Deaths = List<LateDay> where it.size <= 3

fn expect_to_read_well(caption: Str, living: Size) {
  padded = " {caption.replace(".", " ").replace(",", " ")} "
  for slip in [
    " 0 ", " 1 have ", " 1 huddle ", " 1 walkers ", " 1 who stay ", " 2 has ", " 2 huddles ",
  ] {
    expect not padded.contains(slip)
  }

  if living == 1 { expect not padded.contains(" they ") }
}

// No strays or hatchlings come after the summer. `keep_only` and `starve` edit a world's own
// fields, so they're in world.tests and not in helpers/.
test "however few are left, and whenever they starve, every caption reads well" (
  few: Few,
  deaths: Deaths,
) {
  set_time_limit(240s)
  var world = world_at(180)
  keep_only(edit world, one => few.any(id => id == one.id))
  while world.tick < 730 {
    if deaths.any(day => day == world.tick) and not world.animals.is_empty() {
      starve(edit world, 0)
    }

    run_to(edit world, world.tick + 1)
    expect_to_read_well(of(world), world.animals.size)
  }
}

fn autumn_of(gone: Size, walking: Size, staying: Size) -> Text {
  autumn_caption(Census { staying, walking, undecided: 0 }, gone)
}

test "autumn promises more ferns only if a walker has left, and somebody stays to eat them" {
  expect autumn_of(0, 0, 1) == "There are no walkers to leave the forest."
  expect autumn_of(0, 1, 5) == "The only walker hasn't left the forest."
  expect autumn_of(0, 93, 102) == "None of the 93 walkers has left the forest."
  expect autumn_of(2, 3, 0) == "2 of the 3 walkers have left the forest."
  expect autumn_of(1, 1, 1)
    == "The only walker has left the forest, which leaves more ferns for the one who stays."
}

fn toll_of(stayers: Int, walkers: Int) -> Text {
  tally = Tally { stayers: Outcome { starved: stayers }, walkers: Outcome { starved: walkers } }
  spring_caption(tally).replace("The sun is coming back. ", "")
}

test "spring tells of one who starved, or of none" {
  expect toll_of(0, 0) == "So far none of the stayers or walkers has starved."
  expect toll_of(1, 0) == "So far 1 of the stayers has starved, and none of the walkers."
  expect toll_of(0, 2) == "So far 2 of the walkers have starved, and none of the stayers."
  expect toll_of(1, 1) == "So far 1 of the stayers and 1 of the walkers have starved."
}
