import test_tabs { BrowserTab, becomes_true, css, open_blank_tab, open_tab, role, wait }
import ./helpers/pixels { any_near, color_on, is_stone, is_water, look }
import ./helpers/screens { expect_no_overlaps }
import ./helpers/strokes { stroke_of }
import ./helpers/tabs {
  canvas, drag_a_wall, energy_figures, open_for_keys, open_paused, paint, point_of, rows, scrub,
}
import ./rules/grid { Spot }
import ./rules/history { History }
import ./rules/land { Brush }

with test_tabs

const unsaved = "Your latest changes couldn't be saved."
const unreadable = "The saved journal couldn't be read."
const mild = "Mild winter, year 2"
const ferns = "Ferns, autumn, year 2"

fn open_journal() -> BrowserTab {
  tab = open_for_keys()
  tab.click("Journal")
  tab
}

fn plant(tab: BrowserTab) { tab.press_in(canvas, "shift+down") }

fn reload(tab: BrowserTab) {
  tab.reload()
  tab.click("Journal")
}

fn alerts(tab: BrowserTab) -> List<Text> { tab.texts(css(".trouble")) }

// ## Reloading

fn has_the_wall_and_no_winter(tab: BrowserTab) -> Bool {
  rows(tab) == [mild, "Crags, autumn, year 2"]
    and not tab.is_checked("Include {mild}")
    and tab.is_checked("Include Crags, autumn, year 2")
}

test "a reload gives back the journal and its world, and so does Undo after Start over" {
  set_time_limit(480s)
  tab = open_paused()
  drag_a_wall(tab)
  scrub(tab, 380)
  tab.click("mild")
  tab.click("Journal")
  tab.click("Include {mild}")
  wait(2s)
  before = energy_figures(tab)

  reload(tab)
  tab.set_gpu_drawing(false)
  wait(2s)
  expect tab.is_visible("Play") and tab.is_visible("Winter, year 2")
  expect tab.value("Time of year") == "380" and energy_figures(tab) == before
  expect has_the_wall_and_no_winter(tab) and tab.is_disabled("Undo")

  // Stone is only known by its color in daylight.
  scrub(tab, 719)
  look(tab)
  expect any_near(tab, Spot { x: 5000, y: 1800 }, is_stone)
  expect energy_figures(tab)[3] == "26,257,055"
  expect tab.has_text(css(".caption"), " and 69 of the walkers have starved.")

  tab.click("Start over")
  expect rows(tab).is_empty() and tab.value("Time of year") == "284"
  wait(1s)
  expect energy_figures(tab)[3] == "24,023,053"
  tab.click("Undo")
  expect has_the_wall_and_no_winter(tab)
  reload(tab)
  expect has_the_wall_and_no_winter(tab)
}

test "a reload opens paused at the top change's date, even with less motion, or else as ever" {
  set_time_limit(120s)
  tab = open_journal()
  tab.set_reduced_motion(each(false, true))
  tab.click("Year 5")
  plant(tab)
  tab.click("Year 3")
  plant(tab)
  reload(tab)
  expect tab.is_visible("Play") and tab.is_visible("Autumn, year 3")
  tab.click("Start over")
  tab.set_reduced_motion(false)
  reload(tab)
  expect tab.is_visible("Pause") and tab.is_visible("Autumn, year 2") and rows(tab).is_empty()
}

// Moves the ring so many cells, and dabs there. A pointer can't be put on an exact pace.
fn dab_by_keys(tab: BrowserTab, right: Int, down: Int) {
  tab.focus(canvas)
  for _ in 0..right { tab.press("right") }
  for _ in 0..down { tab.press("down") }
  tab.press("enter")
}

fn date_and_growth(tab: BrowserTab) -> (Text, Text) {
  wait(2s)
  expect tab.is_visible("Play") and tab.is_visible("Autumn, year 2")
  (tab.value("Time of year"), energy_figures(tab)[3])
}

// The ring starts at (1750, 1850), so these dabs are at (4850, 2250) and (5250, 2250).
test "picking a shared row, or a reload with it on top, pauses at its last stroke's date" {
  set_time_limit(480s)
  (tab, bed) = (open_paused(), "Ferns ×2, autumn, year 2")
  dab_by_keys(tab, 31, 4)
  scrub(tab, 320)
  dab_by_keys(tab, 4, 0)
  tab.click("Journal")
  scrub(tab, 284)
  expect rows(tab) == [bed] and date_and_growth(tab) == ("284", "24,147,658")
  tab.click(bed)
  expect date_and_growth(tab) == ("320", "24,395,728")
  reload(tab)
  tab.set_gpu_drawing(false)
  expect rows(tab) == [bed] and date_and_growth(tab) == ("320", "24,395,728")
}

test "a journal from before rows were shared opens with its world, and a stroke joins its top row" {
  set_time_limit(480s)
  tab = open_paused()
  strokes = [4450, 4850, 5250].map(x => `{"deed":{"stroke":[10040` + "{x}" + `2250]},"is_on":true}`)
  tab.store(:local, key, `{"changes":[` + strokes.join(",") + "]}")
  reload(tab)
  tab.set_gpu_drawing(false)
  expect rows(tab) == [ferns, ferns, ferns] and date_and_growth(tab) == ("284", "24,317,096")
  paint(tab, "Ferns", Spot { x: 4250, y: 2250 }, Spot { x: 4850, y: 2250 })
  expect rows(tab) == ["Ferns ×2, autumn, year 2", ferns, ferns]
}

// ## Two tabs

test "a tab follows the other's changes and switches, and forgets its Undo and Redo" {
  set_time_limit(120s)
  (one, other) = (open_journal(), open_journal())
  for _ in 0..2 { plant(one) }
  one.click("Undo")
  expect rows(other) == [ferns] and other.is_disabled("Undo")
  expect one.is_enabled("Undo") and one.is_enabled("Redo")
  one.click("Year 4")
  other.click("mild")
  expect rows(one) == [mild, ferns] and one.is_disabled("Undo") and one.is_disabled("Redo")
  expect one.is_visible("Autumn, year 4") and one.is_visible("Pause")
  one.click("Include {mild}")
  expect other.attribute("bitter", "aria-pressed") == "true" and other.is_disabled("Undo")
  other.click("Start over")
  expect rows(one).is_empty()
}

test "two tabs that draw at the same time keep both strokes whole" {
  set_time_limit(120s)
  (one, other) = (open_journal(), open_journal())
  one.focus(canvas)
  one.key_down("shift")
  one.press("down")
  other.click("Water")
  plant(other)
  one.press("down")
  one.key_up("shift")
  expect rows(one) == [ferns, "Water, autumn, year 2"] and rows(other) == rows(one)
}

test "a tab that slept through the other's change doesn't erase it" {
  set_time_limit(120s)
  tab = open_journal()
  plant(tab)
  with_one = tab.stored(:local, key)
  tab.click("mild")
  with_both = tab.stored(:local, key)
  tab.click("Undo")
  expect tab.stored(:local, key) == with_one
  tab.store(:local, key, with_both, is_heard: false)
  match each("stroke", "Undo", "Include {ferns}") {
    "stroke" => {
      plant(tab)
      expect rows(tab) == [ferns, mild, ferns]
    }
    button => {
      tab.click(button)
      expect rows(tab) == [mild, ferns] and tab.is_checked("Include {ferns}")
      expect tab.stored(:local, key) == with_both
    }
  }
}

// ## Trouble

test "what can't be saved stays on the page, and is saved with the next change that can be" {
  set_time_limit(120s)
  tab = open_journal()
  tab.set_storage_full(true)
  plant(tab)
  expect tab.texts(role(:alert)).has(unsaved) and rows(tab) == [ferns]
  tab.set_storage_full(false)
  tab.click("mild")
  expect alerts(tab).is_empty()
  reload(tab)
  expect rows(tab) == [mild, ferns]
}

test "a tab that follows the other keeps the changes that it couldn't save" {
  set_time_limit(120s)
  (one, other) = (open_journal(), open_journal())
  one.click("mild")
  one.set_storage_full(true)
  plant(one)
  one.set_storage_full(false)
  other.click("Start over")
  expect rows(one) == [ferns] and alerts(one) == [unsaved] and other.is_enabled("Undo")
  plant(one)
  expect rows(other) == ["Ferns ×2, autumn, year 2"] and alerts(one).is_empty()
}

test "an unsaved stroke leaves its row if the other tab's change comes between them" {
  set_time_limit(120s)
  (one, other) = (open_journal(), open_journal())
  plant(one)
  one.set_storage_full(true)
  for _ in 0..2 { plant(one) }
  expect rows(one) == ["Ferns ×3, autumn, year 2"]
  one.set_storage_full(false)
  other.click("mild")
  expect rows(one) == ["Ferns ×2, autumn, year 2", mild, ferns]
}

test "a journal that can't be read is said to be so, and the world opens untouched" {
  set_time_limit(120s)
  tab = open_blank_tab()
  damaged = each(
    "",
    `{"changes":[{"deed":{"winter":[1100,"mild"]}},7]}`,
    `{"changes":[{"deed":{"winter":[1100,"mild"]},"shares_row":true}]}`,
  )
  tab.store(:local, key, damaged)
  tab.visit("/")
  tab.click("Journal")
  expect alerts(tab) == [unreadable] and rows(tab).is_empty() and tab.is_visible("Pause")
  expect tab.texts(css(".energy dd"))[3] == "24,023,053"
  tab.click("mild")
  reload(tab)
  expect alerts(tab).is_empty() and rows(tab) == [mild]
}

test "damage to the saved journal takes nothing from a page that's open" {
  set_time_limit(120s)
  tab = open_journal()
  plant(tab)
  tab.store(:local, key, "damaged")
  expect alerts(tab) == [unreadable] and rows(tab) == [ferns]
}

test "on a phone whose storage is full, a stroke is painted, listed and undone, and all is in reach" {
  set_time_limit(480s)
  tab = open_paused(has_touch: true)
  tab.resize(390, 800)
  tab.set_storage_full(true)
  tab.tap("Journal")
  untouched = energy_figures(tab)
  tab.finger_down(canvas, 100.0, 380.0)
  tab.finger_move(canvas, 300.0, 400.0)
  tab.finger_up()
  expect energy_figures(tab) != untouched and rows(tab) == [ferns] and alerts(tab) == [unsaved]
  expect_no_overlaps(tab, 390, 800)
  tab.tap("Undo")
  expect energy_figures(tab) == untouched and rows(tab).is_empty()
  expect_no_overlaps(tab, 390, 800)
  tab.tap("Close the journal")

  // From here on, the land fills the canvas's width as it does in a wide window.
  tab.tap("Show all")
  expect tab.is_disabled("Show all")
  scrub(tab, 100)
  (river, pasture) = (Spot { x: 5750, y: 850 }, Spot { x: 9000, y: 2250 })
  look(tab)
  expect is_water(color_on(tab, river)) and not any_near(tab, pasture, is_stone)
  tab.tap("Crags")
  (x, y) = point_of(tab, pasture)
  tab.finger_down(canvas, x, y)
  tab.finger_up()
  look(tab)
  expect any_near(tab, pasture, is_stone)
}

// ## A thousand strokes

// They're all on one day, and each is as long as a wall.
fn thousand_strokes() -> Changes {
  List.filled_by(1000, k => {
    places = List.filled_by(60, j => (k * 37 % 9600, j * 60))
    Frozen.of(stroke_of(Brush.all[k % 4], places, dates: [1724]))
  })
}

test "a thousand strokes fit in storage, and the controls answer while the world catches up" {
  set_time_limit(480s)
  (tab, changes) = (open_paused(), thousand_strokes())
  expect saved.write(changes).size < 1_000_000
  tab.store(:local, key, saved.write(changes))
  reload(tab)
  tab.set_gpu_drawing(false)
  expect rows(tab)[..2] == ["Clear, autumn, year 3", "Water, autumn, year 3"]
  expect rows(tab).size < 50
  tab.click("bitter")
  expect rows(tab)[0] == "Bitter winter, year 3" and alerts(tab).is_empty()
  expect tab.bounding_box("Bitter winter, year 3").overlaps(tab.bounding_box(css(".journal ul")))

  var history = History.new(1)
  history.rewrite(change.script_of(1, changes, []))
  history.seek(1724, 1724)
  growth = history.now().ledger.grown.with_commas()
  expect energy_figures(tab)[3] != growth
  expect becomes_true(10s, () => tab.texts(css(".energy dd"))[3] == growth)

  tab.scroll_by(css(".journal ul"), 0.0, 100_000.0)
  wait(300ms)
  expect rows(tab).last() == "Ferns, autumn, year 3"
}
