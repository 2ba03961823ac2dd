import ../helpers/worlds { world_at }
import ./animal { Phase }
import ./script { Script }

test "an animal counts only the others that are near it" {
  at = Spot { x: 1000, y: 1000 }
  chooser = Animal.adult(0, :kunbarrasaurus, 0, at)
  others = [
    (1, 1700, Phase.gathering),
    (2, 1701, :gathering),
    (3, 900, :staying),
    (4, 1000, :summering),
  ].map(((id, x, phase)) => Animal { ..chooser, id, phase, at: Spot { x, y: 1000 } })
  outlook = outlook_of(chooser, chooser.most_fat() / 2, others + [chooser])
  expect outlook
    == Outlook { fullness: 50, size: chooser.size, last_winter: none, leaving: 1, remaining: 2 }
}

// ## What a tick costs, in the page's own world

// What one animal does between a tick and the next, and the fat that it loses.
data Outlay { animal: Animal, paces: Int, darkness: Int, cold: Int, companions: Int, lost: Int }

fn outlay_of(id: Int, tick: Size) -> Outlay {
  (before, after) = (world_at(tick), world_at(tick + 1))
  was = before.animals.find_where(one => one.id == id) else panic("it's alive")
  now = after.animals.find_where(one => one.id == id) else panic("it survives")
  (from, animal) = (before.animals[was].at, after.animals[now])
  Outlay {
    animal,
    paces: from.distance_to(animal.at),
    darkness: 100 - calendar.daylight(animal.at.column(), calendar.night_edge(tick + 1)),
    cold: Script { seed: 1 }.weather_at(tick + 1).cold,
    companions: before.animals.count(
      other => other.id != id
        and (other.at.x / 100 - from.x / 100).abs() <= 1
        and (other.at.y / 100 - from.y / 100).abs() <= 1
    ),
    lost: before.ledger.fat[was] - after.ledger.fat[now],
  }
}

test "a traveler pays for its step along a road, as well as for living" {
  outlay = outlay_of(45, 1004)
  expect outlay.animal.phase == :outbound and outlay.animal.size == 25
  expect outlay.paces == 61 and outlay.darkness == 0
  expect outlay.lost == 39 + 26
}

test "a forager pays for its step over the pasture, as well as for living" {
  outlay = outlay_of(9, 1170)
  expect outlay.animal.phase == :abroad and outlay.animal.size == 23
  expect outlay.paces == 26 and outlay.darkness == 0
  expect outlay.lost == 37 + 15
}

test "a stayer that stands in the night with two companions loses less than it would alone" {
  outlay = outlay_of(108, 1170)
  expect outlay.animal.phase == :staying and outlay.animal.size == 37
  expect outlay.paces == 0 and outlay.darkness == 100 and outlay.cold == 99
  expect outlay.companions == 2
  expect outlay.lost == 103 and outlay.animal.upkeep(99, 0) == 117
}
