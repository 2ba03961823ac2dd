import ../helpers/strokes { frozen, stroke_of, switched_off }
import ./grid { Spot }
import ./land { Brush }

fn dab_of(brush: Brush) -> Dab { Dab { brush, at: Spot { x: 4850, y: 2250 } } }

fn choice_of(winter: Winter, date: Date) -> Change { Change { deed: :winter(date, winter) } }

test "a stroke is dated by its first dab, even if time then went back" {
  expect stroke_of(:crags, [(4850, 2250)], dates: [1004, 824]).date() == 1004
}

test "a tick has the dabs of the strokes that are on, in their order, and then the one in hand" {
  changes = [
    stroke_of(:crags, [(4850, 2250)], dates: [7, 8]),
    switched_off(stroke_of(:clear, [(4850, 2250)], dates: [7])),
    stroke_of(:water, [(4850, 2250)], dates: [6, 7]),
  ]
  script = script_of(1, frozen(changes), [DatedDab { date: 7, dab: dab_of(:ferns) }])
  expect script.dabs_at(7) == [dab_of(:crags), dab_of(:water), dab_of(:ferns)]
  expect script.dabs_at(6) == [dab_of(:water)] and script.dabs_at(8) == [dab_of(:crags)]
}

test "the last made of a year's winters that are on counts, whatever its date" {
  changes = [
    choice_of(:mild, 1439),
    choice_of(:ordinary, 720),
    switched_off(choice_of(:bitter, 1004)),
    switched_off(choice_of(:mild, 1440)),
  ]
  winters = script_of(1, frozen(changes), []).winters
  expect winters.size == 1 and winters.get(1) == :ordinary
}
