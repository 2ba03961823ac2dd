// How the population has divided itself, in numbers and in a sentence.
import ./rules/animal { Animal }
import ./rules/calendar
import ./rules/land
import ./rules/world { World }

pub data Census { staying: Size, walking: Size, undecided: Size }

pub fn count(animals: [Animal]) -> Census {
  claim result.staying + result.walking + result.undecided == animals.size

  Census {
    staying: animals.count(one => one.phase.plan == :stay),
    walking: animals.count(one => one.phase.plan == :walk),
    undecided: animals.count(one => one.phase.plan is none),
  }
}

// A walker may be held up by a wall, so it has only left while it stands north of the forest.
fn have_left(animals: [Animal]) -> Size {
  claim result == animals.count(one => one.phase.plan == :walk and one.at.x >= 3500)

  animals.count(one => one.phase.plan == :walk and one.at.column() >= land.forest_edge)
}

// Whoever stands in the pasture has reached it, and so has a walker that got there and wandered
// out.
fn have_reached_the_pasture(animals: [Animal]) -> Size {
  claim result == animals.count(one => one.at.x >= 7600 or one.phase == :abroad)

  animals.count(one => one.at.column() >= land.pasture_edge or one.phase == :abroad)
}

pub fn story(world: World) -> Text {
  if world.animals.is_empty() { return empty_story(world) }
  tally = world.tallies[calendar.year_of(world.tick)]
  match calendar.time_of_year(world.tick) {
    0..=189 => summer_story(world.starved_this_year)
    190..=279 => "The light is failing. One by one, they choose whether to walk or stay."
    280..=399 => autumn_story(count(world.animals), have_left(world.animals))
    400..=539 => winter_story(world)
    else => "The sun is coming back. So far {tally.stayers.starved} of the stayers and {tally.walkers.starved} of the walkers have starved."
  }
}

fn empty_story(world: World) -> Text {
  if world.has_way_in() {
    "The land is empty. Strays may come in summer, and stay if there are ferns."
  } else {
    "The land is empty, and no stray can come until its northern edge is cleared."
  }
}

fn summer_story(starved: Size) -> Text {
  nesting = "The sun never sets, and the well fed are nesting."
  if starved == 0 { return nesting }
  "{nesting} {starved.with_noun("has", "have")} starved since spring."
}

fn autumn_story(census: Census, gone: Size) -> Text {
  leaving = "{gone} of the {census.walking} walkers {if gone == 1 { "has" } else { "have" }} left the forest"
  if gone == 0 { return "{leaving}." }
  "{leaving}, which leaves more ferns for the {census.staying} who stay."
}

// A stayer that a wall has shut out of the forest may be nowhere near the dark.
fn winter_story(world: World) -> Text {
  stayers = world.animals.filter(one => one.phase.plan == :stay)
  night_edge = calendar.night_edge(world.tick)
  in_the_dark = stayers.count(one => calendar.daylight(one.at.column(), night_edge) <= 50)
  in_the_sun = have_reached_the_pasture(world.animals)
  "{in_the_dark} huddle under the southern lights, and {in_the_sun} have reached the sunlit pasture."
}
