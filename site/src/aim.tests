// These work the land with only a keyboard.
import test_tabs { BrowserTab, css, wait }
import ./helpers/pixels { brightness, color_on, count_across, is_water, look }
import ./helpers/tabs { canvas, holds_the_herd, open_at, point_at, scrub }

with test_tabs

fn press_often(tab: BrowserTab, key: Str, times: Int) {
  for _ in 0..times { tab.press(key) }
}

test "the keys alone can wall off the north" {
  set_time_limit(480s)
  tab = open_at(100)
  tab.press("3")
  tab.focus(canvas)
  press_often(tab, "right", 32)
  press_often(tab, "up", 20)
  press_often(tab, "shift+down", 36)
  expect holds_the_herd(tab)
}

fn pick_up(tab: BrowserTab, brush: Brush?) {
  tab.press("{brush.map(held => Int(held) + 2) else 1}")
}

// What a tool has done by the next winter, as far as the page's words and figures tell.
fn outcome(tab: BrowserTab) -> List<Text> {
  scrub(tab, 400)
  tab.texts(css(".energy dd, .watched"))
}

// The ring starts in the forest, at (1750, 1850).
test "with any tool, Enter does at the ring what a click does there" {
  set_time_limit(480s)
  brush = each([none] + Brush.all.map(one => some(one)))
  tab = open_at(100)
  untouched = outcome(tab)
  scrub(tab, 100)
  pick_up(tab, brush)
  tab.focus(canvas)
  for key in ["left", "left", "left", "left", "left", "up", "up", "enter"] { tab.press(key) }
  by_keys = outcome(tab)
  expect by_keys != untouched

  tab.store(:local, "journal", none)
  tab.reload()
  tab.set_gpu_drawing(false)
  expect outcome(tab) == untouched
  scrub(tab, 100)
  pick_up(tab, brush)
  point_at(tab, Spot { x: 1250, y: 1650 })
  tab.pointer_down()
  tab.pointer_up()
  expect outcome(tab) == by_keys
}

test "a zoomed view follows the ring to the north" {
  set_time_limit(480s)
  tab = open_at(100)
  tab.press_in("Zoom in", "enter")
  tab.focus(canvas)
  press_often(tab, "right", 70)
  wait(2s)
  look(tab)

  // The view is now of the northern half, so the river is near its left edge.
  expect count_across(tab, 150, 330, 250.0, is_water) > 20
  expect count_across(tab, 540, 660, 250.0, is_water) == 0
}

test "the keys' ring shows over the forest, and goes when the land loses the focus" {
  set_time_limit(480s)
  tab = open_at(100)
  tab.focus(canvas)
  tab.press("enter")
  look(tab)
  rim = [(-240, 0), (240, 0), (0, -240), (0, 240)].map(((x, y)) => Spot.near(1750 + x, 1850 + y))
  expect rim.all(spot => brightness(color_on(tab, spot)) > 200)
  tab.press("tab")
  look(tab)
  expect rim.all(spot => brightness(color_on(tab, spot)) < 200)
}
