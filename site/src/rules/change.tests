import ./grid { Spot }
import ./land { Brush }

fn dab_of(brush: Brush) -> Dab { Dab { brush, at: Spot { x: 4850, y: 2250 } } }

fn stroke_of(brush: Brush, dates: [Date], is_on: Bool = true) -> Frozen<Change> {
  dabs = dates.map(date => DatedDab { date, dab: dab_of(brush) })
  Frozen.of(Change { deed: :stroke(dabs), is_on })
}

fn choice_of(winter: Winter, date: Date, is_on: Bool = true) -> Frozen<Change> {
  Frozen.of(Change { deed: :winter(date, winter), is_on })
}

test "a stroke is dated by its first dab, even if time then went back" {
  expect stroke_of(:crags, [1004, 824]).date() == 1004
}

test "a tick has the dabs of the strokes that are on, in their order, and then the one in hand" {
  changes = [
    stroke_of(:crags, [7, 8]),
    stroke_of(:clear, [7], is_on: false),
    stroke_of(:water, [6, 7]),
  ]
  script = script_of(1, changes, [DatedDab { date: 7, dab: dab_of(:ferns) }])
  expect script.dabs_at(7) == [dab_of(:crags), dab_of(:water), dab_of(:ferns)]
  expect script.dabs_at(6) == [dab_of(:water)] and script.dabs_at(8) == [dab_of(:crags)]
}

test "the last made of a year's winters that are on counts, whatever its date" {
  changes = [
    choice_of(:mild, 1439),
    choice_of(:ordinary, 720),
    choice_of(:bitter, 1004, is_on: false),
    choice_of(:mild, 1440, is_on: false),
  ]
  winters = script_of(1, changes, []).winters
  expect winters.size == 1 and winters.get(1) == :ordinary
}
