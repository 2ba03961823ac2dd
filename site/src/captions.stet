// The caption, which is the sentence over the picture that says what's happening.
import ./census { Census }
import ./rules/calendar { choosing_begins, choosing_ends, homing_begins }
import ./rules/tally { Tally }
import ./rules/world { World }

// No rule changes at this time of year, but by then the herds have had time to reach the pasture.
const herds_arrived = 400

pub fn of(world: World) -> Text {
  if world.animals.is_empty() { return empty_caption(world) }
  time = calendar.time_of_year(world.tick)
  if time < choosing_begins { return summer_caption(world.starved_this_year) }
  if time < choosing_ends { return choosing_caption(world.animals.size) }
  if time < herds_arrived {
    return autumn_caption(census.count(world.animals), census.have_left(world.animals))
  }

  if time < homing_begins { return winter_caption(world) }
  spring_caption(world.tallies[calendar.year_of(world.tick)])
}

fn have_or_has(animals: Int) -> Str {
  if animals > 1 { "have" } else { "has" }
}

fn empty_caption(world: World) -> Text {
  if world.has_way_in() {
    "The land is empty. Strays may come in summer, and stay if there are ferns."
  } else {
    "The land is empty, and no stray can come until its northern edge is cleared."
  }
}

fn summer_caption(starved: Size) -> Text {
  nesting = "The sun never sets, and the well fed are nesting."
  if starved == 0 { return nesting }
  "{nesting} {starved} {have_or_has(starved)} starved since spring."
}

fn choosing_caption(living: Size) -> Text {
  choosing = if living == 1 { "The only animal chooses" } else { "One by one, they choose" }
  "The light is failing. {choosing} whether to walk or stay."
}

fn autumn_caption(counted: Census, gone: Size) -> Text {
  leaving: Text = match (gone, counted.walking) {
    (_, 0) => "There are no walkers to leave the forest"
    (0, 1) => "The only walker hasn't left the forest"
    (_, 1) => "The only walker has left the forest"
    (0, walking) => "None of the {walking} walkers has left the forest"
    (_, walking) => "{gone} of the {walking} walkers {have_or_has(gone)} left the forest"
  }

  if gone == 0 or counted.staying == 0 { return "{leaving}." }
  stayers: Text = if counted.staying == 1 { "one who stays" } else { "{counted.staying} who stay" }
  "{leaving}, which leaves more ferns for the {stayers}."
}

// A stayer that a wall has shut out of the forest may be nowhere near the dark.
fn winter_caption(world: World) -> Text {
  stayers = world.animals.filter(one => one.phase.plan == :stay)
  night_edge = calendar.night_edge(world.tick)
  in_the_dark = stayers.count(one => calendar.daylight(one.at.column(), night_edge) <= 50)
  in_the_sun = census.have_reached_the_pasture(world.animals)
  huddle: Text = if in_the_dark == 0 {
    "Nobody huddles"
  } else {
    in_the_dark.with_noun("huddles", "huddle")
  }

  have: Text = if in_the_sun == 0 { "nobody has" } else { in_the_sun.with_noun("has", "have") }
  "{huddle} under the southern lights, and {have} reached the sunlit pasture."
}

fn spring_caption(tally: Tally) -> Text {
  toll: Text = match (tally.stayers.starved, tally.walkers.starved) {
    (0, 0) => "none of the stayers or walkers has starved"
    (stayers, 0) =>
      "{stayers} of the stayers {have_or_has(stayers)} starved, and none of the walkers"
    (0, walkers) =>
      "{walkers} of the walkers {have_or_has(walkers)} starved, and none of the stayers"
    (stayers, walkers) => "{stayers} of the stayers and {walkers} of the walkers have starved"
  }

  "The sun is coming back. So far {toll}."
}
