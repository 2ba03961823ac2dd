// One plant eater: its body, what its living costs, and the round of its year. Its fat is kept in
// the ledger.
import ./calendar { choosing_begins, choosing_ends, homing_begins }
import ./chance { roll, roll_for_life }
import ./choice { Bulk, Memory, Outlook, Percent, Plan }
import ./grid { Spot }

// `pace` is in paces a tick, and `nests` is how many of them the forest has room to raise.
pub table Species  | title: Str         | adult_size: Int | pace: Int | lifespan_years: Int | nests: Int {
  leaellynasaura   | "Leaellynasaura"   | 22              | 54        | 7                   | 110
  kunbarrasaurus   | "Kunbarrasaurus"   | 44              | 50        | 11                  | 45
  muttaburrasaurus | "Muttaburrasaurus" | 80              | 62        | 14                  | 40
}

pub table Phase | plan: Plan? | title: Str {
  summering     | none        | "Has not chosen yet"
  staying       | :stay       | "Staying for the dark"
  gathering     | :walk       | "Waiting for a herd"
  outbound      | :walk       | "Walking toward the sun"
  abroad        | :walk       | "Wintering in the north"
  homebound     | :walk       | "Walking home"
  returned      | :walk       | "Home again"
}

// `born` is a tick. `outlook` is what it knew at its latest choice, and `leanest` is the least fat
// that it has had since. A traveler that meets a wall forages there until `balked_until`.
// The fields after that are only its pose, which is kept here so that the past looks the same too.
pub data Animal {
  id: Int,
  species: Species,
  born: Int,
  size: Bulk,
  at: Spot,
  came_from: Spot,
  goal: Spot,
  phase: Phase = :summering,
  outlook: Outlook? = none,
  last_winter: Memory? = none,
  leanest: Percent = 100,
  balked_until: Int = 0,
  paces_walked: Int = 0,
  faces_north: Bool = true,
  is_eating: Bool = false,
  stoop: Int = 0,
  still_for: Int = 0,
}

pub fn Animal.adult(id: Int, species: Species, born: Int, at: Spot) -> Animal {
  size = full_size(id, species)
  Animal { id, species, born, size, at, came_from: at, goal: at, faces_north: id % 2 == 0 }
}

// Ids go in order of hatching, so once the past is changed, the same id may go to another animal.
// Anything outside the world remembers an animal by this.
pub type Identity { id: Int, species: Species, born: Int }

pub fn Animal.identity(self) -> Identity { Identity { id: @id, species: @species, born: @born } }

// ## The body

// Adults differ from their kind's usual size by up to a fifth.
pub fn full_size(id: Int, species: Species) -> Bulk {
  species.adult_size * (80 + roll_for_life(41, id, :size)) / 100
}

pub fn Animal.most_fat(self) -> Size { 4000 + @size * 550 }

pub fn Animal.fullness(self, fat: Size) -> Percent { min(fat * 100 / @most_fat(), 100) }

pub fn Animal.mouthful(self) -> Size { 90 + @size * 5 }

// The cost of a tick of life. Cold is hardest on the small, and companions take off up to half of
// it.
pub fn Animal.upkeep(self, chill: Percent, companions: Size) -> Size {
  claim result > 0

  warming = (30 + @size) * chill / 100
  14 + @size + warming * (10 - min(companions, 5)) / 10
}

// Cold costs fat. Any company takes off some of that, and no more than half.
pub proof fn company_eases_cold(animal: Animal, chill: Percent, companions: Size) {
  spec alone = animal.upkeep(chill, 0) - animal.upkeep(0, 0)
  spec together = animal.upkeep(chill, companions) - animal.upkeep(0, 0)
  claim if chill >= 10 { together > 0 }
  claim alone / 2 <= together <= alone
  claim if companions > 0 and alone > 0 { together < alone }
  claim if companions >= 5 { together == alone / 2 }
}

// A pace costs a small animal far more of its fat than it costs a large one.
pub fn Animal.walking_effort(self, paces: Size) -> Size { paces * (52 + @size / 3) / 100 }

// The head takes three ticks to go down to the ferns, or to come up.
pub fn Animal.settle_pose(edit self) {
  @stoop = (@stoop + (if @is_eating { 1 } else { -1 })).clamp(0, 3)
  @still_for = if @at == @came_from { @still_for + 1 } else { 0 }
}

// ## The year

// Each animal has its own moment in early autumn, so the late ones see what the early ones chose.
pub fn Animal.ticks_since_choosing(self, tick: Int) -> Int {
  claim 190 <= calendar.time_of_year(tick) - result < 280

  delay = roll(choosing_ends - choosing_begins, @id, calendar.year_of(tick))
  calendar.time_of_year(tick) - choosing_begins - delay
}

pub fn Animal.is_choosing(self, tick: Int) -> Bool { @ticks_since_choosing(tick) == 0 }

// An animal has a plan from its moment until the new year, and at no other time.
pub spec fn Animal.is_on_schedule(self, tick: Size) -> Bool {
  (@phase.plan is not none) == (@ticks_since_choosing(tick) >= 0)
}

// At the new year its plan becomes its memory. On any other day it keeps them both.
pub spec fn Animal.carries_on_from(self, before: Animal, tick: Int) -> Bool {
  if calendar.time_of_year(tick) == 0 and before.phase.plan is some(plan) {
    @phase.plan is none and @last_winter == Memory { plan, leanest: before.leanest }
  } else {
    @phase.plan == before.phase.plan and @last_winter == before.last_winter
  }
}

// Everyone chooses each autumn, so a choice that's only a memory now was last year's.
pub spec fn Animal.last_chose(self, plan: Plan, year: Int, tick: Int) -> Bool {
  if @phase.plan is none {
    @last_winter?.plan == plan and year == calendar.year_of(tick) - 1
  } else {
    @phase.plan == plan and year == calendar.year_of(tick)
  }
}

pub fn Animal.decide(edit self, outlook: Outlook) {
  claim @phase.plan == choice.choose(outlook)

  @phase = if choice.choose(outlook) == :walk { :gathering } else { :staying }
  (@outlook, @leanest) = (outlook, outlook.fullness)
}

// Herds set out together at these times of the year. The last waits until everyone has chosen.
const musters = [226, 244, 262, choosing_ends]

pub fn Animal.follow_calendar(edit self, tick: Int) {
  claim @carries_on_from(old self, tick)

  time = calendar.time_of_year(tick)
  if time == 0 and @phase.plan is some(plan) {
    (@last_winter, @phase) = (Memory { plan, leanest: @leanest }, :summering)
  } else if @phase == :gathering and musters.has(time) {
    @phase = :outbound
  } else if @phase is :outbound | :abroad and time >= homing_begins + @id % 3 * 20 {
    @phase = :homebound
  }
}

// The animal has come to the end of the way that it was on.
pub fn Animal.arrive(edit self) {
  if @phase == :outbound { @phase = :abroad } else if @phase == :homebound { @phase = :returned }
}
