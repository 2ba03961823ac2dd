// Opening the page and working it, for the tests that run in a browser.
import test_tabs { BrowserTab, css, open_blank_tab, wait }
import ../keeping
import ../rules/grid { Spot }
import ../rules/saved
import ./worlds { second_year, world_at }

pub const canvas = css("canvas")

// ## Opening it

// The page on a GPU. Drawing is slow, so it's off until a test looks.
pub fn open_playing(has_touch: Bool = false, is_large: Bool = false) -> BrowserTab {
  tab = open_blank_tab()
  tab.add_gpu()
  if has_touch { tab.add_touch_screen() }
  if is_large { tab.resize(1366, 768) } else { tab.resize(960, 600) }
  tab.set_frame_rate(10)
  tab.visit("/")
  tab.set_gpu_drawing(false)
  tab
}

// The same, paused at a time in its second year.
pub fn open_at(time_of_year: Int, has_touch: Bool = false, is_large: Bool = false) -> BrowserTab {
  tab = open_playing(has_touch: has_touch, is_large: is_large)
  scrub(tab, time_of_year)
  tab
}

// The page is paused at tick 1004. The slider starts there, and only pauses if it moves.
pub fn open_paused(has_touch: Bool = false) -> BrowserTab {
  tab = open_at(283, has_touch: has_touch)
  scrub(tab, 284)
  tab
}

// With no GPU the world stands still on its opening date, but the controls and the journal work.
pub fn open_still(has_touch: Bool = false) -> BrowserTab {
  tab = open_blank_tab()
  if has_touch { tab.add_touch_screen() }
  tab.visit("/")
  tab
}

// The same, with the keys' ring showing, so that the next Enter paints.
pub fn open_for_keys() -> BrowserTab {
  tab = open_still()
  tab.press_in(canvas, "enter")
  tab
}

// ## Working it

pub fn scrub(tab: BrowserTab, time_of_year: Int) {
  tab.type("Time of year", "{time_of_year}")
  wait(1600ms)
}

// The land fills the canvas's width, and the lower 68% of its height.
pub fn point_of(tab: BrowserTab, spot: Spot) -> (F64, F64) {
  box = tab.bounding_box(canvas)
  (box.width * F64(spot.x) / 9600.0, box.height * (0.32 + 0.68 * F64(spot.y) / 3600.0))
}

pub fn point_at(tab: BrowserTab, spot: Spot) {
  (x, y) = point_of(tab, spot)
  tab.point_at(canvas, x, y)
}

pub fn paint(tab: BrowserTab, tool: Str, from: Spot, to: Spot) {
  tab.click(tool)
  point_at(tab, from)
  tab.pointer_down()
  point_at(tab, to)
  tab.pointer_up()
}

// Raises crags along x = 5000, from the sky to below the picture.
pub fn drag_a_wall(tab: BrowserTab) {
  (x, bottom) = point_of(tab, Spot { x: 5000, y: 3599 })
  tab.click("Crags")
  tab.point_at(canvas, x + 0.01, 120.0)
  tab.pointer_down()
  tab.point_at(canvas, x + 0.01, bottom + 5.0)
  tab.pointer_up()
}

// The page has to be at 100 in its year.
pub fn watch_anyone(tab: BrowserTab) {
  feet = world_at(second_year + 100).animals[0].at
  paint(tab, "Watch", feet, feet)
  tab.point_at(canvas, 5.0, 5.0)
  expect tab.count(css(".watched")) == 1
}

// ## Reading it

pub fn energy_figures(tab: BrowserTab) -> List<Text> {
  wait(200ms)
  tab.texts(css(".energy dd"))
}

pub fn rows(tab: BrowserTab) -> List<Text> { tab.texts(css(".change")) }

// Where the view is, as told by where a click at one pixel lands.
pub fn spot_clicked(tab: BrowserTab, x: F64 = 300.0, y: F64 = 300.0) -> Spot {
  tab.point_at(canvas, x, y)
  tab.pointer_down()
  tab.pointer_up()
  changes = saved.read(tab.stored(:local, keeping.key) else "") else panic("it was saved")
  :stroke(dabs) = changes[changes.size - 1].deed else panic("it's a stroke")
  dabs[0].dab.at
}

// Goes on to midwinter, and tells whether the walkers have all been kept from the pasture.
pub fn holds_the_herd(tab: BrowserTab) -> Bool {
  scrub(tab, 450)
  tab.has_text(css(".caption"), ", and nobody has reached the sunlit pasture.")
}
