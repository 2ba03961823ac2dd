// The autumn choice, between walking north and staying for the dark. An Outlook is all that an
// animal knows when it chooses, and there's no weather or date in it.

pub type Percent = Int where 0 <= it <= 100

// An animal's size, as a share of the very largest.
pub type Bulk = Int where 1 <= it <= 100

pub type Plan = stay | walk

// What an animal did last winter, and how much of its fat it had left at its leanest.
pub data Memory { plan: Plan, leanest: Percent }

// `leaving` counts the neighbors that have already chosen to walk, and `remaining` all the others.
pub data Outlook {
  fullness: Percent,
  size: Bulk,
  last_winter: Memory?,
  leaving: u16,
  remaining: u16,
}

// A reason above zero argues for walking, and one below it for staying.
pub data Reasons { fat: Int, size: Int, memory: Int, company: Int }

// With less fat than this, the walk is out of the question.
pub const too_lean_to_walk = 25

// A winter that left an animal leaner than this is remembered as a bad one.
pub const hard_winter = 30

// This many leavers are a herd to walk with. Any more only leave more ferns behind.
pub const enough_for_a_herd = 4

pub fn weigh(outlook: Outlook) -> Reasons {
  Reasons {
    fat: (outlook.fullness - 90) / 2,
    size: (outlook.size - 42) / 3,
    memory: outlook.last_winter.map(lesson_of) else 0,
    company: 3 * min(Int(outlook.leaving), enough_for_a_herd) + Int(outlook.remaining) / 2 - 12,
  }
}

// A good winter argues for doing the same again, and a bad one argues harder for the other way.
fn lesson_of(memory: Memory) -> Int {
  comfort = min(memory.leanest - hard_winter, 8)
  if memory.plan == :walk { comfort } else { -comfort }
}

pub fn Reasons.total(self) -> Int { @fat + @size + @memory + @company }

pub fn choose(outlook: Outlook) -> Plan {
  // No animal sets out starving, however many of its neighbors do.
  claim if outlook.fullness < too_lean_to_walk { result == :stay }
  claim if outlook.fullness >= too_lean_to_walk {
    reasons = weigh(outlook)
    (result == :walk) == (reasons.fat + reasons.size + reasons.memory + reasons.company > 0)
  }

  if outlook.fullness >= too_lean_to_walk and weigh(outlook).total() > 0 { :walk } else { :stay }
}

// More fat or a larger body never turns a walker into a stayer.
pub proof fn strength_favors_walking(weaker: Outlook, stronger: Outlook) {
  require stronger.fullness >= weaker.fullness and stronger.size >= weaker.size
  require stronger.last_winter == weaker.last_winter
  require stronger.leaving == weaker.leaving and stronger.remaining == weaker.remaining
  claim if choose(weaker) == :walk { choose(stronger) == :walk }
}

// Fat and size both count, and so does each leaving neighbor until there's a herd to walk with.
pub proof fn each_reason_counts(one: Outlook, other: Outlook) {
  claim if other.fullness >= one.fullness + 5 { weigh(other).fat > weigh(one).fat }
  claim if other.size >= one.size + 5 { weigh(other).size > weigh(one).size }
  claim if one.leaving < other.leaving <= enough_for_a_herd
      and Int(one.leaving) + one.remaining == Int(other.leaving) + other.remaining {
    weigh(other).company > weigh(one).company
  }
}

// Once there's a herd to walk with, further departures never turn a stayer into a walker.
pub proof fn departures_favor_staying(before: Outlook, after: Outlook) {
  require enough_for_a_herd <= before.leaving <= after.leaving
  require after.remaining <= before.remaining
  require after.fullness == before.fullness and after.size == before.size
  require after.last_winter == before.last_winter
  claim if choose(before) == :stay { choose(after) == :stay }
}

// A bad winter always counts against what the animal did then, and a good one counts for it.
pub proof fn learns_from_last_winter(outlook: Outlook, memory: Memory) {
  require outlook.last_winter == memory and memory.leanest != hard_winter
  claim weigh(outlook).memory != 0
  claim (weigh(outlook).memory > 0) == ((memory.plan == :walk) == (memory.leanest > hard_winter))
}
