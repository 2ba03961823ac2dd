// The counts of how the population has divided itself.
import ./rules/animal { Animal }
import ./rules/land

pub data Census { staying: Size, walking: Size, undecided: Size }

pub fn count(animals: [Animal]) -> Census {
  claim result.staying + result.walking + result.undecided == animals.size

  Census {
    staying: animals.count(one => one.phase.plan == :stay),
    walking: animals.count(one => one.phase.plan == :walk),
    undecided: animals.count(one => one.phase.plan is none),
  }
}

// A walker may be held up by a wall, so it has only left while it stands north of the forest.
pub fn have_left(animals: [Animal]) -> Size {
  claim result == animals.count(one => one.phase.plan == :walk and one.at.x >= 3500)

  animals.count(one => one.phase.plan == :walk and one.at.column() >= land.forest_edge)
}

// Whoever stands in the pasture has reached it, and so has a walker that got there and wandered
// out.
pub fn have_reached_the_pasture(animals: [Animal]) -> Size {
  claim result == animals.count(one => one.at.x >= 7600 or one.phase == :abroad)

  animals.count(one => one.at.column() >= land.pasture_edge or one.phase == :abroad)
}
