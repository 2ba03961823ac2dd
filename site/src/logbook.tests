import test_tabs { BrowserTab, css, open_tab, wait }
import ./helpers/pixels { any_near, is_stone, look }
import ./helpers/tabs {
  canvas, drag_a_wall, energy_figures, open_at, open_for_keys, open_paused, point_at, point_of,
  rows, scrub, watch_anyone,
}
import ./rules/grid { Spot }

with test_tabs

// Presses Undo until it's disabled, and returns what it said each time.
fn undo_all(tab: BrowserTab) -> List<Text> {
  var said = List<Text>()
  while tab.is_enabled("Undo") {
    tab.click("Undo")
    said.append(tab.texts(css(".toast")))
  }

  said
}

const took_ferns = "Took back Ferns, autumn, year 2"
const took_crags = "Took back Crags, autumn, year 2"

// ## Undo and Redo

test "Undo and Redo change the figures, say what they did, and are disabled with nothing to do" {
  set_time_limit(480s)
  tab = open_paused()
  expect tab.is_disabled("Undo") and tab.is_disabled("Redo")
  tab.focus(canvas)
  for _ in 0..31 { tab.press("right") }
  for key in ["down", "down", "down", "down", "enter"] { tab.press(key) }
  planted = energy_figures(tab)
  expect planted[0] == "8,253,740" and planted[3] == "24,147,658"

  tab.click("Zoom in")
  tab.click("Undo")
  expect energy_figures(tab)[0] == "8,129,135" and energy_figures(tab)[3] == "24,023,053"
  expect tab.texts(css(".toast")) == [took_ferns] and tab.is_disabled("Undo")
  tab.press("ctrl+shift+z")
  expect energy_figures(tab) == planted and tab.is_disabled("Redo")
  expect tab.texts(css(".toast")) == ["Put back Ferns, autumn, year 2"]
  tab.press("meta+z")
  expect energy_figures(tab)[3] == "24,023,053"
  expect tab.value("Time of year") == "284"
    and tab.is_visible("Play")
    and tab.is_enabled("Zoom out")
  wait(4s)
  expect tab.count(css(".toast")) == 0
}

test "Undo and Redo of Start over say what became of the journal" {
  set_time_limit(120s)
  tab = open_tab("/")
  for control in ["mild", "Journal", "Start over", "Undo"] { tab.click(control) }
  expect tab.texts(css(".toast")) == ["Brought the journal back"]
  tab.click("Redo")
  expect tab.texts(css(".toast")) == ["Emptied the journal again"]
}

test "a drag is one change, though time passes and the brush changes, and Undo waits for its end" {
  set_time_limit(480s)
  tab = open_paused()
  tab.click("mild")
  tab.click("Play")
  (x, _) = point_of(tab, Spot { x: 5000, y: 0 })
  tab.point_at(canvas, x, 120.0)
  tab.pointer_down()
  tab.press("ctrl+z")
  for y, key in ["ctrl+z", "1", "3", "shift+down"] {
    point_at(tab, Spot.near(5000, 500 + y * 500))
    wait(300ms)
    tab.press(key)
  }

  point_at(tab, Spot { x: 5000, y: 3000 })
  expect tab.count(css(".toast")) == 0
  tab.pointer_up()
  expect undo_all(tab)
    == ["Took back Ferns and crags, autumn, year 2", "Took back Mild winter, year 2"]
}

test "a finger's stroke ends at its lift, a second finger or an interruption" {
  set_time_limit(480s)
  tab = open_paused(has_touch: true)
  for ending in 0..3 {
    tab.finger_down(canvas, 300.0, 300.0)
    tab.finger_move(canvas, 400.0, 300.0)
    if ending == 1 {
      tab.finger_down(canvas, 600.0, 300.0, finger: 2)
      tab.finger_up(finger: 2)
    }

    if ending == 2 { tab.cancel_touch() } else { tab.finger_up() }
    expect undo_all(tab) == [took_ferns]
  }

  // This one is all in the sky, so it doesn't end Redo.
  tab.finger_down(canvas, 300.0, 100.0)
  tab.finger_move(canvas, 500.0, 100.0)
  tab.finger_up()
  expect tab.is_disabled("Undo") and tab.is_enabled("Redo")
}

test "each Enter is a change, even if it's held down" {
  tab = open_for_keys()
  expect tab.is_disabled("Undo")
  tab.press("enter")
  tab.key_down("enter")
  for _ in 0..3 { tab.key_repeat("enter") }
  tab.key_up("enter")
  expect undo_all(tab) == [took_ferns, took_ferns]
}

test "all that one brush draws while Shift stays down is one change" {
  tab = open_for_keys()
  tab.key_down("shift")
  for key in ["down", "down", "ctrl+z", "right"] { tab.press(key) }

  // This changes the brush and leaves the focus, as a digit does where it's typed with Shift.
  tab.fire_event("Crags", "click")
  for key in ["right", "up"] { tab.press(key) }
  tab.key_up("shift")
  tab.key_down("shift")
  tab.press("up")

  // The land loses the focus, so it won't hear Shift come up.
  tab.focus("Help")
  tab.key_up("shift")
  expect undo_all(tab) == [took_crags, took_crags, took_ferns]
}

// ## The journal

fn marked_years(tab: BrowserTab) -> List<Text> { tab.texts(css(".year.changed")) }

test "the journal lists the last made first, and the chart marks the years of those that are on" {
  set_time_limit(120s)
  tab = open_for_keys()
  tab.click("Journal")
  expect tab.is_visible("Nothing yet. Paint the land, or choose another winter.")
  tab.click("Year 3")
  tab.press_in(canvas, "shift+down")
  tab.click("Year 2")
  tab.click("Crags")
  tab.press_in(canvas, "shift+down")
  expect rows(tab) == ["Crags, autumn, year 2", "Ferns, autumn, year 3"]
  expect marked_years(tab) == ["2", "3"]
  expect tab.attribute("Year 3", "data-tip") == "You made a change. Go on to this year"

  tab.click("Undo")
  expect rows(tab) == ["Ferns, autumn, year 3"] and marked_years(tab) == ["3"]
  tab.click("Redo")
  tab.click("Include Ferns, autumn, year 3")
  expect rows(tab).size == 2 and marked_years(tab) == ["2"]
  expect not tab.is_checked("Include Ferns, autumn, year 3")
  tab.click("Undo")
  expect tab.is_checked("Include Ferns, autumn, year 3") and marked_years(tab) == ["2", "3"]
  expect tab.is_visible("Switched on Ferns, autumn, year 3")

  expect tab.is_visible("Pause") and tab.is_visible("Autumn, year 2")
  tab.click("Ferns, autumn, year 3")
  expect tab.is_visible("Play") and tab.is_visible("Autumn, year 3")
}

test "strokes by the keys share a row, with one switch, and Undo takes them one at a time" {
  set_time_limit(120s)
  tab = open_for_keys()
  for key in ["enter", "right", "enter", "shift+down", "j"] { tab.press(key) }
  bed = "Ferns ×3, autumn, year 2"
  expect rows(tab) == [bed]
  for key in ["tab", "tab", "tab", "tab", "space"] { tab.press(key) }
  expect tab.is_focused("Include {bed}") and not tab.is_checked("Include {bed}")
  expect marked_years(tab).is_empty()
  tab.press("ctrl+z")
  expect tab.is_checked("Include {bed}") and tab.texts(css(".toast")) == ["Switched on {bed}"]
  tab.press("ctrl+z")
  expect rows(tab) == ["Ferns ×2, autumn, year 2"] and tab.texts(css(".toast")) == [took_ferns]
  expect tab.is_focused("Include Ferns ×2, autumn, year 2")
  tab.press("ctrl+shift+z")
  expect rows(tab) == [bed]
}

test "a finger's taps and drags share a row while they touch it" {
  set_time_limit(480s)
  tab = open_paused(has_touch: true)
  for (from, to) in [(300.0, 300.0), (340.0, 420.0), (260.0, 260.0), (520.0, 520.0)] {
    tab.finger_down(canvas, from, 300.0)
    tab.finger_move(canvas, to, 300.0)
    tab.finger_up()
  }

  tab.tap("Journal")
  expect rows(tab) == ["Ferns, autumn, year 2", "Ferns ×3, autumn, year 2"]
}

test "the keys alone open the journal, work it and close it" {
  set_time_limit(120s)
  tab = open_for_keys()
  tab.press("]")
  tab.press("enter")
  tab.press("]")
  tab.press("j")
  for key in ["tab", "tab", "tab", "enter", "tab", "space"] { tab.press(key) }
  expect tab.is_visible("Winter, year 2") and not tab.is_checked("Include Ferns, winter, year 2")
  tab.press("ctrl+z")
  expect tab.is_checked("Include Ferns, winter, year 2")

  // The row that has the focus goes, and the journal still hears the keys.
  tab.press("ctrl+z")
  expect rows(tab).is_empty()
  tab.press("escape")
  expect tab.count(css(".journal")) == 0 and tab.is_focused("Journal")
}

test "the picture and the watched animal's card follow a switch" {
  set_time_limit(480s)
  (tab, wall) = (open_at(100), Spot { x: 5000, y: 1800 })
  watch_anyone(tab)
  scrub(tab, 450)
  free = tab.texts(css(".watched"))
  scrub(tab, 100)
  drag_a_wall(tab)
  tab.click("Journal")
  for is_on in [false, true] {
    tab.click("Include Crags, summer, year 2")
    look(tab)
    expect any_near(tab, wall, is_stone) == is_on
  }

  scrub(tab, 450)
  expect tab.texts(css(".watched")) != free
  tab.click("Include Crags, summer, year 2")
  wait(2s)
  expect tab.texts(css(".watched")) == free
}
