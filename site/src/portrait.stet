// One animal's story, in the words that its card shows.
import ./rules/animal { Identity }
import ./rules/calendar { ticks_per_year }
import ./rules/choice { Memory, Outlook, Plan, Reasons }
import ./rules/herd
import ./rules/world { World }

// `weight` is above zero for a reason to walk, and below it for a reason to stay.
pub data Reason { key name: Text, fact: Text, weight: Int }

pub data Portrait {
  kind: Text,
  age: Text,
  doing: Text,
  fullness: Int,
  verdict: Text,
  reasons: List<Reason>,
}

// It's none if the animal is dead, hasn't hatched yet, or never does now that the past has changed.
pub fn of(who: Identity, world: World) -> Portrait? {
  account = try world.animals.find_where(one => one.identity() == who)
  (animal, fat) = (world.animals[account], world.ledger.fat[account])
  chosen_on = if animal.phase.plan is none { none } else { animal.outlook }
  outlook = chosen_on else herd.outlook_of(animal, fat, world.animals)
  years = (world.tick - animal.born) / ticks_per_year
  Portrait {
    kind: animal.species.title,
    age: if years == 0 { "In its first year" } else { "{years.with_noun("year", "years")} old" },
    doing: animal.phase.title,
    fullness: animal.fullness(fat),
    verdict: verdict(outlook, has_chosen: chosen_on is not none),
    reasons: reasons_of(outlook),
  }
}

fn verdict(outlook: Outlook, has_chosen: Bool = false) -> Text {
  plan = choice.choose(outlook).name
  if outlook.fullness < choice.too_lean_to_walk {
    if has_chosen { "It was too lean to walk" } else { "Today it's too lean to walk" }
  } else if has_chosen {
    "Why it chose to {plan}"
  } else {
    "Today it would {plan}"
  }
}

fn reasons_of(outlook: Outlook) -> List<Reason> {
  weights = choice.weigh(outlook)
  neighbors = Int(outlook.leaving) + outlook.remaining
  [
    Reason { name: "Fat", fact: "{outlook.fullness}% full", weight: weights.fat },
    Reason { name: "Size", fact: "{outlook.size} of 100", weight: weights.size },
    Reason { name: "Last winter", fact: recalled(outlook.last_winter), weight: weights.memory },
    Reason {
      name: "Neighbors",
      fact: "{outlook.leaving} of {neighbors} leaving",
      weight: weights.company,
    },
  ]
}

fn recalled(last_winter: Memory?) -> Text {
  memory = last_winter else return "none yet"
  "{if memory.plan == :walk { "walked" } else { "stayed" }}, fell to {memory.leanest}%"
}
