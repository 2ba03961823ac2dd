// How the population has divided itself, in numbers and in a sentence.
import ./rules/animal { Animal }
import ./rules/calendar { choosing_begins, choosing_ends, homing_begins }
import ./rules/land
import ./rules/tally { Tally }
import ./rules/world { World }

pub data Census { staying: Size, walking: Size, undecided: Size }

pub fn count(animals: [Animal]) -> Census {
  claim result.staying + result.walking + result.undecided == animals.size

  Census {
    staying: animals.count(one => one.phase.plan == :stay),
    walking: animals.count(one => one.phase.plan == :walk),
    undecided: animals.count(one => one.phase.plan is none),
  }
}

// A walker may be held up by a wall, so it has only left while it stands north of the forest.
fn have_left(animals: [Animal]) -> Size {
  claim result == animals.count(one => one.phase.plan == :walk and one.at.x >= 3500)

  animals.count(one => one.phase.plan == :walk and one.at.column() >= land.forest_edge)
}

// Whoever stands in the pasture has reached it, and so has a walker that got there and wandered
// out.
fn have_reached_the_pasture(animals: [Animal]) -> Size {
  claim result == animals.count(one => one.at.x >= 7600 or one.phase == :abroad)

  animals.count(one => one.at.column() >= land.pasture_edge or one.phase == :abroad)
}

// No rule changes at this time of year, but by then the herds have had time to reach the pasture.
const herds_arrived = 400

pub fn story(world: World) -> Text {
  if world.animals.is_empty() { return empty_story(world) }
  time = calendar.time_of_year(world.tick)
  if time < choosing_begins { return summer_story(world.starved_this_year) }
  if time < choosing_ends { return choosing_story(world.animals.size) }
  if time < herds_arrived {
    return autumn_story(count(world.animals), have_left(world.animals))
  }

  if time < homing_begins { return winter_story(world) }
  spring_story(world.tallies[calendar.year_of(world.tick)])
}

fn have_or_has(animals: Int) -> Str {
  if animals > 1 { "have" } else { "has" }
}

fn empty_story(world: World) -> Text {
  if world.has_way_in() {
    "The land is empty. Strays may come in summer, and stay if there are ferns."
  } else {
    "The land is empty, and no stray can come until its northern edge is cleared."
  }
}

fn summer_story(starved: Size) -> Text {
  nesting = "The sun never sets, and the well fed are nesting."
  if starved == 0 { return nesting }
  "{nesting} {starved} {have_or_has(starved)} starved since spring."
}

fn choosing_story(living: Size) -> Text {
  choosing = if living == 1 { "The only animal chooses" } else { "One by one, they choose" }
  "The light is failing. {choosing} whether to walk or stay."
}

fn autumn_story(census: Census, gone: Size) -> Text {
  leaving: Text = match (gone, census.walking) {
    (_, 0) => "There are no walkers to leave the forest"
    (0, 1) => "The only walker hasn't left the forest"
    (_, 1) => "The only walker has left the forest"
    (0, walking) => "None of the {walking} walkers has left the forest"
    (_, walking) => "{gone} of the {walking} walkers {have_or_has(gone)} left the forest"
  }

  if gone == 0 or census.staying == 0 { return "{leaving}." }
  stayers: Text = if census.staying == 1 { "one who stays" } else { "{census.staying} who stay" }
  "{leaving}, which leaves more ferns for the {stayers}."
}

// A stayer that a wall has shut out of the forest may be nowhere near the dark.
fn winter_story(world: World) -> Text {
  stayers = world.animals.filter(one => one.phase.plan == :stay)
  night_edge = calendar.night_edge(world.tick)
  in_the_dark = stayers.count(one => calendar.daylight(one.at.column(), night_edge) <= 50)
  in_the_sun = have_reached_the_pasture(world.animals)
  huddle: Text = if in_the_dark == 0 {
    "Nobody huddles"
  } else {
    in_the_dark.with_noun("huddles", "huddle")
  }

  have: Text = if in_the_sun == 0 { "nobody has" } else { in_the_sun.with_noun("has", "have") }
  "{huddle} under the southern lights, and {have} reached the sunlit pasture."
}

fn spring_story(tally: Tally) -> Text {
  toll: Text = match (tally.stayers.starved, tally.walkers.starved) {
    (0, 0) => "none of the stayers or walkers has starved"
    (stayers, 0) =>
      "{stayers} of the stayers {have_or_has(stayers)} starved, and none of the walkers"
    (0, walkers) =>
      "{walkers} of the walkers {have_or_has(walkers)} starved, and none of the stayers"
    (stayers, walkers) => "{stayers} of the stayers and {walkers} of the walkers have starved"
  }

  "The sun is coming back. So far {toll}."
}
