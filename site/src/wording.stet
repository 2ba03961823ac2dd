// What the journal calls each row, and what Undo and Redo say that they did.
import ./rules/calendar
import ./rules/change { Change }
import ./rules/journal { Act }
import ./rules/land { Brush }

// A row of several strokes is named by the last made.
pub fn title_of(made: Change, count: Int = 1) -> Text {
  year = calendar.year_of(made.date()) + 1
  title = match made.deed {
    :winter(_, winter) => "{winter.name} winter, year {year}"
    :stroke(dabs) => {
      // A key can change the brush in mid-drag.
      var brushes = Set<Brush>()
      for one in dabs { brushes.add(one.dab.brush) }
      names = brushes.keys().map(brush => brush.name).join(" and ")
      times = if count > 1 { " ×{count}" } else { "" }
      "{names}{times}, {calendar.season_of(made.date()).name}, year {year}"
    }
  }

  title[..1].upper_ascii() + title[1..]
}

pub fn undone(act: Act) -> Text {
  match act {
    :make(made) => "Took back {title_of(made.value)}"
    :switch(made, count) => switched(made.value, count, to_on: not made.is_on)
    :start_over => "Brought the journal back"
  }
}

pub fn redone(act: Act) -> Text {
  match act {
    :make(made) => "Put back {title_of(made.value)}"
    :switch(made, count) => switched(made.value, count, to_on: made.is_on)
    :start_over => "Emptied the journal again"
  }
}

fn switched(made: Change, count: Int, to_on: Bool = true) -> Text {
  "Switched {if to_on { "on" } else { "off" }} {title_of(made, count: count)}"
}
