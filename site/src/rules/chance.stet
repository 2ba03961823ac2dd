// Chance without a generator to keep. A roll depends only on what it's asked about, so living a day
// again gives the same luck.

// A number from 0 up to `sides`, which looks unrelated to the roll for any other `who` or `when`.
pub fn roll(sides: Int, who: Int, when: Int) -> Int {
  require sides > 0
  claim 0 <= result < sides

  Int(scramble(scramble(u32.wrap(who)) +% u32.wrap(when))) % sides
}

// Two rolls with the same `who` and `when` have the same luck, so an animal's size might then give
// away its lifespan. A year or a tick is never below zero, which leaves those numbers free for an
// animal's other rolls. They only have to differ, though changing one changes every saved world.
pub table Trait  | when: Int {
  size           | -1
  lane           | -2
  age_on_arrival | -3
  lifespan       | -4
}

pub fn roll_for_life(sides: Int, id: Int, rolled: Trait) -> Int {
  require sides > 0

  roll(sides, id, rolled.when)
}

// The `when` of the day that an animal nests on. Its day to choose has the year itself.
pub fn nesting_in(year: Int) -> Int { -10 - year }

pub proof fn rolls_are_apart(one: Trait, other: Trait, year: Size) {
  claim one == other or one.when != other.when
  claim nesting_in(year) < one.when < 0
}

fn scramble(bits: u32) -> u32 {
  first = ((bits ^ (bits >> 16)) +% 0x9e3779b9) *% 0x7feb352d
  second = (first ^ (first >> 15)) *% 0x846ca68b
  second ^ (second >> 16)
}
