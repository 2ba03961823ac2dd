import ./animal { Phase }

test "an animal counts only the others that are near it" {
  at = Spot { x: 1000, y: 1000 }
  chooser = Animal.adult(0, :kunbarrasaurus, 0, at)
  others = [
    (1, 1700, Phase.gathering),
    (2, 1701, :gathering),
    (3, 900, :staying),
    (4, 1000, :summering),
  ].map(((id, x, phase)) => Animal { ..chooser, id, phase, at: Spot { x, y: 1000 } })
  outlook = outlook_of(chooser, chooser.most_fat() / 2, others + [chooser])
  expect outlook
    == Outlook { fullness: 50, size: chooser.size, last_winter: none, leaving: 1, remaining: 2 }
}
