import test_tabs { BrowserTab, css, open_tab, wait }
import ./app { energy_figures, open_at, point_at }
import ./rules/grid { Spot }

with test_tabs

const canvas = "canvas"

// The page is paused at tick 1004. The slider starts there, and only pauses if it moves.
pub fn open_paused(has_touch: Bool = false) -> BrowserTab {
  tab = open_at(283, has_touch: has_touch)
  app.scrub(tab, 284)
  tab
}

// With no GPU the world stands still, but the keys paint and the journal works.
pub fn open_for_keys() -> BrowserTab {
  tab = open_tab("/")
  tab.press_in(css(canvas), "enter")
  tab
}

// Presses Undo until it's disabled, and returns what it said each time.
fn undo_all(tab: BrowserTab) -> List<Text> {
  var said = List<Text>()
  while tab.is_enabled("Undo") {
    tab.click("Undo")
    said.append(tab.texts(css(".toast")))
  }

  said
}

const took_ferns = "Took back Ferns, autumn, year 2"
const took_crags = "Took back Crags, autumn, year 2"

// ## Undo and Redo

test "Undo and Redo change the figures, say what they did, and are disabled with nothing to do" {
  set_time_limit(480s)
  tab = open_paused()
  expect tab.is_disabled("Undo") and tab.is_disabled("Redo")
  tab.focus(css(canvas))
  for _ in 0..31 { tab.press("right") }
  for key in ["down", "down", "down", "down", "enter"] { tab.press(key) }
  planted = energy_figures(tab)
  expect planted[0] == "8,253,740" and planted[3] == "24,147,658"

  tab.click("Undo")
  expect energy_figures(tab)[0] == "8,129,135" and energy_figures(tab)[3] == "24,023,053"
  expect tab.texts(css(".toast")) == [took_ferns] and tab.is_disabled("Undo")
  tab.press("ctrl+shift+z")
  expect energy_figures(tab) == planted and tab.is_disabled("Redo")
  expect tab.texts(css(".toast")) == ["Put back Ferns, autumn, year 2"]
  tab.press("meta+z")
  expect energy_figures(tab)[3] == "24,023,053"
  expect tab.value("Time of year") == "284" and tab.is_visible("Play")
  wait(4s)
  expect tab.count(css(".toast")) == 0
}

test "a drag is one change, though time passes and the brush changes, and Undo waits for its end" {
  set_time_limit(480s)
  tab = open_paused()
  tab.click("mild")
  tab.click("Play")
  (x, _) = app.point_of(tab, Spot { x: 5000, y: 0 })
  tab.point_at(css(canvas), x, 120.0)
  tab.pointer_down()
  tab.press("ctrl+z")
  for y, key in ["ctrl+z", "1", "3", "shift+down"] {
    point_at(tab, Spot.near(5000, 500 + y * 500))
    wait(300ms)
    tab.press(key)
  }

  point_at(tab, Spot { x: 5000, y: 3000 })
  expect tab.count(css(".toast")) == 0
  tab.pointer_up()
  expect undo_all(tab)
    == ["Took back Ferns and crags, autumn, year 2", "Took back Mild winter, year 2"]
}

test "a finger's stroke ends at its lift, a second finger or an interruption" {
  set_time_limit(480s)
  tab = open_paused(has_touch: true)
  for ending in 0..3 {
    tab.finger_down(css(canvas), 300.0, 300.0)
    tab.finger_move(css(canvas), 400.0, 300.0)
    if ending == 1 {
      tab.finger_down(css(canvas), 600.0, 300.0, finger: 2)
      tab.finger_up(finger: 2)
    }

    if ending == 2 { tab.cancel_touch() } else { tab.finger_up() }
    expect undo_all(tab) == [took_ferns]
  }

  // This one is all in the sky, so it doesn't end Redo.
  tab.finger_down(css(canvas), 300.0, 100.0)
  tab.finger_move(css(canvas), 500.0, 100.0)
  tab.finger_up()
  expect tab.is_disabled("Undo") and tab.is_enabled("Redo")
}

test "each Enter is a change, even if it's held down" {
  tab = open_for_keys()
  expect tab.is_disabled("Undo")
  tab.press("enter")
  tab.key_down("enter")
  for _ in 0..3 { tab.key_repeat("enter") }
  tab.key_up("enter")
  expect undo_all(tab) == [took_ferns, took_ferns]
}

test "all that one brush draws while Shift stays down is one change" {
  tab = open_for_keys()
  tab.key_down("shift")
  for key in ["down", "down", "ctrl+z", "right"] { tab.press(key) }

  // This changes the brush and leaves the focus, as a digit does where it's typed with Shift.
  tab.fire_event("Crags", "click")
  for key in ["right", "up"] { tab.press(key) }
  tab.key_up("shift")
  tab.key_down("shift")
  tab.press("up")

  // The land loses the focus, so it won't hear Shift come up.
  tab.focus("Help")
  tab.key_up("shift")
  expect undo_all(tab) == [took_crags, took_crags, took_ferns]
}
