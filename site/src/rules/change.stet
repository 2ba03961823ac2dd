// One thing that the viewer has done to the world, and the script that a list of them makes.
import json { Json }
import ./calendar
import ./grid { Across, Along, Spot }
import ./land { Brush, Dab }
import ./script { Script }
import ./weather { Winter }

pub const last_date = 1_000_000_000

// A tick that the viewer can go to.
pub type Date = Int where 0 <= it <= last_date

// Time may pass during a stroke, so each dab has a date of its own.
pub data DatedDab { date: Date, dab: Dab }

// A browser keeps only about 5 MB, so a dab is saved as one number. Its digits are the date, one
// for the brush, and four each for x and y.
pub DatedDab is StandIn {
  fn stand_in(self) -> Int {
    ((@date * 10 + Int(@dab.brush)) * 10_000 + @dab.at.x) * 10_000 + @dab.at.y
  }

  fn from_stand_in(take digits: Int) -> DatedDab? {
    if digits < 0 { return none }
    at = Spot { x: try Along.of(digits / 10_000 % 10_000), y: try Across.of(digits % 10_000) }
    brush = try Brush.all.get(digits / 100_000_000 % 10)
    DatedDab { date: try Date.of(digits / 1_000_000_000), dab: Dab { brush, at } }
  }
}

pub type Dabs = List<DatedDab> where it.size > 0
pub type Deed = stroke(Dabs) | winter(chosen_on: Date, Winter)

// A change that `shares_row` is listed with the one before it. That's settled when it's made, so
// that no switch can join or part two rows.
pub data Change { deed: Deed, is_on: Bool = true, shares_row: Bool = false }
pub Change is Json { omits_defaults = true }

// They're in the order that they were made, and frozen so that Undo's copies share them.
pub type Changes = List<Frozen<Change>>

pub fn Change.date(self) -> Date {
  match @deed {
    :stroke(dabs) => dabs[0].date
    :winter(chosen_on, _) => chosen_on
  }
}

// Whether the chart marks a year.
pub fn any_on_in(changes: [Frozen<Change>], year: Int) -> Bool {
  changes.any(one => one.is_on and calendar.year_of(one.date()) == year)
}

// The changes that a journal has gained since an earlier copy of it, whatever their switches.
pub fn made_since(earlier: [Frozen<Change>], now: [Frozen<Change>]) -> Changes {
  var shared = 0
  while shared < min(earlier.size, now.size) and earlier[shared].deed == now[shared].deed {
    shared += 1
  }

  now[shared..]
}

// ## What the changes ask for

pub spec fn dabs_among(dabs: [DatedDab], tick: Int) -> [Dab] {
  dabs.filter(one => one.date == tick).map(one => one.dab)
}

// A tick has the dabs that the strokes which are on put there, in their order.
pub spec fn dabs_at(changes: [Frozen<Change>], tick: Int) -> [Dab] {
  last = changes.last() else return []
  earlier = dabs_at(changes[..changes.size - 1], tick)
  if last.is_on and last.deed is :stroke(dabs) { earlier + dabs_among(dabs, tick) } else { earlier }
}

// Of a year's chosen winters that are on, the last made counts.
pub spec fn winter_chosen(changes: [Frozen<Change>], year: Int) -> Winter? {
  last = try changes.last()
  if last.is_on and last.deed is :winter(date, winter) and calendar.year_of(date) == year {
    return winter
  }

  winter_chosen(changes[..changes.size - 1], year)
}

// Whether a script has just these changes, and then the dabs of a stroke that's still being drawn.
pub spec fn is_script_of(script: Script, changes: [Frozen<Change>], drawing: [DatedDab]) -> Bool {
  (every tick: Int {
    script.dabs_at(tick) == dabs_at(changes, tick) + dabs_among(drawing, tick)
  }) and every year: Int { script.winters.get(year) == winter_chosen(changes, year) }
}

pub fn script_of(seed: Int, changes: [Frozen<Change>], drawing: [DatedDab]) -> Script {
  claim result.seed == seed and is_script_of(result, changes, drawing)

  var script = Script { seed }
  for done, change in changes {
    invariant script.seed == seed and is_script_of(script, changes[..done], [])

    if not change.is_on { continue }
    match change.deed {
      :stroke(dabs) => add_dabs(edit script, dabs)
      :winter(chosen_on, winter) => script.winters[calendar.year_of(chosen_on)] = winter
    }
  }

  add_dabs(edit script, drawing)
  script
}

fn add_dabs(edit script: Script, dabs: [DatedDab]) {
  claim identical(script, Script { ..old script, dabs: script.dabs })
  claim every tick: Int {
    script.dabs_at(tick) == (old script).dabs_at(tick) + dabs_among(dabs, tick)
  }

  for done, one in dabs {
    invariant every tick: Int {
      script.dabs_at(tick) == (old script).dabs_at(tick) + dabs_among(dabs[..done], tick)
    }

    script.dabs.get_or_insert(one.date, []).push(one.dab)
  }
}

// Changes that are off might never have been made.
pub proof fn off_leaves_no_trace(changes: [Frozen<Change>]) {
  spec on = changes.filter(one => one.is_on)
  claim every tick: Int { dabs_at(changes, tick) == dabs_at(on, tick) }
  claim every year: Int { winter_chosen(changes, year) == winter_chosen(on, year) }

  if changes.size > 0 { off_leaves_no_trace(changes[..changes.size - 1]) }
}

// It makes no difference which of them share rows.
pub proof fn rows_leave_no_trace(one: [Frozen<Change>], other: [Frozen<Change>]) {
  require one.size == other.size
  require every at, made in one {
    made.deed == other[at].deed and made.is_on == other[at].is_on
  }

  claim every tick: Int { dabs_at(one, tick) == dabs_at(other, tick) }
  claim every year: Int { winter_chosen(one, year) == winter_chosen(other, year) }

  if one.size > 0 {
    rows_leave_no_trace(one[..one.size - 1], other[..other.size - 1])
  }
}
