import ./change { Change, DatedDab }
import ./grid { Spot }
import ./land { Brush, Dab }

const sample = `{"changes":[{"deed":{"stroke":[1004050000007,1005150000007,1006250000007,1007350000007]}},{"deed":{"winter":[1100,"mild"]},"is_on":false}]}`

// The same journal, as the page wrote it before strokes could share a row.
const old_sample = `{"changes":[{"deed":{"stroke":[1004050000007,1005150000007,1006250000007,1007350000007]},"is_on":true},{"deed":{"winter":[1100,"mild"]},"is_on":false}]}`

// The numbers are in people's browsers, so each brush has to keep its digit.
test "a journal is saved in just this form" {
  at = Spot { x: 5000, y: 7 }
  dabs = [(1004, Brush.ferns), (1005, :crags), (1006, :water), (1007, :clear)].map(
    ((date, brush)) => DatedDab { date, dab: Dab { brush, at } }
  )
  changes: Changes = [
    Frozen.of(Change { deed: :stroke(dabs) }),
    Frozen.of(Change { deed: :winter(1100, :mild), is_on: false }),
  ]
  expect write(changes) == sample and read(sample) == changes
  expect read(old_sample) == changes
}

test "a stroke that shares a row is saved in just this form" {
  text = `{"changes":[{"deed":{"stroke":[1004050000007]}},{"deed":{"stroke":[1004050000007]},"shares_row":true}]}`
  dab = DatedDab { date: 1004, dab: Dab { brush: :ferns, at: Spot { x: 5000, y: 7 } } }
  changes = [false, true].map(shares_row => Frozen.of(Change { deed: :stroke([dab]), shares_row }))
  expect write(changes) == text and read(text) == changes
}

test "any journal reads back as it was" (changes: List<Change>) {
  frozen = changes.map(one => Frozen.of(one))
  expect read(write(frozen)) == frozen
}

test "a damaged journal isn't read, even in part" {
  (good, bad) = each(
    ("]},\"is_on\":false}]}", "]"),
    ("changes", "other"),
    ("1004050000007", "1004096000007"),
    ("1004050000007", "1004050003600"),
    ("1004050000007", "1004450000007"),
    ("1004050000007", "-1004050000007"),
    ("1004050000007", "9000000000050000007"),
    ("[1004050000007,1005150000007,1006250000007,1007350000007]", "[]"),
    ("1100", "-1"),
    ("mild", "balmy"),
  )
  expect sample.contains(good) and read(sample.replace(good, bad)) is none
}
