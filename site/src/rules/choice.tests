// This animal's reasons add up to nothing, so any one of them can tip it.
const torn = Outlook { fullness: 90, size: 42, last_winter: none, leaving: 0, remaining: 24 }

expect weigh(torn) == Reasons { fat: 0, size: 0, memory: 0, company: 0 }
expect choose(torn) == :stay

test "fat or size can tip an animal into walking" {
  expect choose(Outlook { ..torn, fullness: 100 }) == :walk
  expect choose(Outlook { ..torn, size: 60 }) == :walk
}

test "an animal repeats a good winter, and tries the other way after a bad one" {
  expect choose(Outlook { ..torn, last_winter: Memory { plan: :walk, leanest: 60 } }) == :walk
  expect choose(Outlook { ..torn, last_winter: Memory { plan: :walk, leanest: 5 } }) == :stay
  expect choose(Outlook { ..torn, last_winter: Memory { plan: :stay, leanest: 60 } }) == :stay
  expect choose(Outlook { ..torn, last_winter: Memory { plan: :stay, leanest: 5 } }) == :walk
}

test "a few leavers draw an animal along, but an emptied forest keeps it home" {
  small = Outlook { ..torn, size: 30 }
  expect choose(small) == :stay
  expect choose(Outlook { ..small, leaving: 4, remaining: 20 }) == :walk
  expect choose(Outlook { ..small, leaving: 20, remaining: 4 }) == :stay
}

test "a starving giant stays, even in a crowd that's leaving" {
  desperate = Outlook { ..torn, fullness: 24, size: 100, leaving: 30, remaining: 200 }
  expect weigh(desperate).total() > 0
  expect choose(desperate) == :stay
}
