import test_tabs { BrowserTab, TestColor, css, open_blank_tab, wait }
import ./helpers/pixels { brightness, color_on, count_across, is_water, look }
import ./helpers/tabs { canvas, holds_the_herd, open_at, paint, point_at, scrub }
import ./helpers/worlds { loners, second_year, world_at }
import ./rules/choice { Plan }
import ./rules/grid { Spot }
import ./rules/land { Brush }

with test_tabs

// ## The controls

test "the film can be played, paused and sped up" {
  set_time_limit(480s)
  tab = open_at(280)
  expect tab.is_visible("Autumn, year 2")
  tab.click("Play")
  wait(5s)
  tab.click("Pause")
  paused_at = tab.value("Time of year").to_int() else 0
  expect 319 <= paused_at <= 321
  wait(2s)
  expect tab.value("Time of year") == "{paused_at}"
  tab.click("10×")
  tab.click("Play")
  wait(1s)
  expect tab.is_visible("Winter, year 2")
}

test "the chart tells how each year went, and jumps to the same day of another" {
  set_time_limit(480s)
  tab = open_at(450)
  first = world_at(second_year + 450).tallies[0]
  expect tab.attribute("Year 1", "data-tip")
    == "{first.stayers.chose} stayed, and {first.stayers.starved} of them starved. "
      + "{first.walkers.chose} walked, and {first.walkers.starved} starved."
  expect tab.attribute("Year 3", "data-tip") == "Go on to this year"
  tab.click("Year 3")
  wait(2s)
  expect tab.is_visible("Winter, year 3") and tab.value("Time of year") == "450"
  expect tab.attribute("Year 3", "data-tip")?.contains("stayed") == true
  tab.click("Year 12")
  expect tab.is_visible("Year 15") and not tab.is_visible("Year 3")
}

test "the captions give the world's own counts, and the energy on the page adds up" {
  set_time_limit(480s)
  (tab, world) = (open_at(240), world_at(second_year + 240))
  counts = [Plan.stay, Plan.walk].map(plan => world.animals.count(one => one.phase.plan == plan))
  expect tab.texts(css(".headcount dd"))
    == ["{counts[0]}", "{counts[1]}", "{world.animals.size - counts.sum()}"]
  expect tab.is_visible("The light is failing. One by one, they choose whether to walk or stay.")
  energy = tab.texts(css(".energy dd")).filter_map(text => text.replace(",", "").to_int())
  expect energy[..3] == [world.ledger.ferns.sum(), world.ledger.fat.sum(), world.ledger.spent]
  expect energy[..3].sum() == energy[3]
}

test "choosing a mild winter lives the year again, and more of the stayers survive it" {
  set_time_limit(480s)
  tab = open_at(700)
  expect tab.attribute("bitter", "aria-pressed") == "true"
  before = tab.texts(css(".headcount dd"))[0].to_int() else 0
  tab.click("mild")
  wait(2s)
  expect tab.attribute("mild", "aria-pressed") == "true" and tab.value("Time of year") == "700"
  expect (tab.texts(css(".headcount dd"))[0].to_int() else 0) > before + 20
}

test "picking an animal rings it, and shows the reasons for its choice" {
  set_time_limit(480s)
  (tab, world) = (open_at(330), world_at(second_year + 330))
  walker = loners(world, :muttaburrasaurus, :walk)[0]
  outlook = walker.outlook else panic("it has chosen")
  body = Spot.near(walker.at.x, walker.at.y - 60)
  paint(tab, "Watch", body, body)
  expect tab.texts(css(".watched h2")) == ["Muttaburrasaurus"]
    and tab.is_visible("Why it chose to walk")
  expect tab.texts(css(".reason"))[..2]
    == ["Fat {outlook.fullness}% full", "Size {outlook.size} of 100"]

  // So large an animal's size argues for walking, and its bar is on that side.
  expect tab.count(css(".reason:nth-of-type(2) i.walk")) == 1

  below = Spot.near(walker.at.x, walker.at.y + 60)
  look(tab)
  ringed = brightness(color_on(tab, below))
  tab.click("Stop watching")
  look(tab)
  expect tab.count(css(".watched")) == 0 and brightness(color_on(tab, below)) < ringed - 15
}

// ## Keys, phones and missing GPUs

test "the keys skip seasons, change tools and open the help" {
  set_time_limit(480s)
  tab = open_at(100)
  for _ in 0..6 { tab.press("[") }
  tab.press("]")
  expect tab.is_visible("Autumn, year 1") and tab.value("Time of year") == "180"
  tab.press("3")
  expect tab.attribute("Crags", "aria-pressed") == "true"
  expect tab.is_visible("Drag across a road to wall it off")
  tab.press("?")
  expect tab.is_visible("A long walk, or a lean winter")
  tab.click("Back to the forest")
  expect not tab.is_visible("A long walk, or a lean winter")
}

test "it opens playing, unless the viewer has asked for less motion" {
  is_reduced = each(false, true)
  tab = open_blank_tab()
  tab.set_reduced_motion(is_reduced)
  tab.visit("/")
  expect tab.is_visible("Autumn, year 2")
    and tab.is_visible(if is_reduced { "Play" } else { "Pause" })
}

test "without a GPU, the page says so" {
  tab = open_blank_tab()
  tab.visit("/")
  wait(100ms)
  expect tab.is_visible("This page needs a browser with WebGPU.")
}

test "the world and its paint survive the loss of the GPU" {
  set_time_limit(480s)
  (tab, lake) = (open_at(100), Spot { x: 7200, y: 2100 })
  paint(tab, "Water", lake, lake)
  tab.lose_gpu(missing_for: 1s)
  wait(5s)
  look(tab)
  expect is_water(color_on(tab, lake)) and tab.value("Time of year") == "100"
}

// ## With only a keyboard

fn press_often(tab: BrowserTab, key: Str, times: Int) {
  for _ in 0..times { tab.press(key) }
}

test "the keys alone can wall off the north" {
  set_time_limit(480s)
  tab = open_at(100)
  tab.press("3")
  tab.focus(canvas)
  press_often(tab, "right", 32)
  press_often(tab, "up", 20)
  press_often(tab, "shift+down", 36)
  expect holds_the_herd(tab)
}

fn pick_up(tab: BrowserTab, brush: Brush?) {
  tab.press("{brush.map(held => Int(held) + 2) else 1}")
}

// What a tool has done by the next winter, as far as the page's words and figures tell.
fn outcome(tab: BrowserTab) -> List<Text> {
  scrub(tab, 400)
  tab.texts(css(".energy dd, .watched"))
}

// The ring starts in the forest, at (1750, 1850).
test "with any tool, Enter does at the ring what a click does there" {
  set_time_limit(480s)
  brush = each([none] + Brush.all.map(one => some(one)))
  tab = open_at(100)
  untouched = outcome(tab)
  scrub(tab, 100)
  pick_up(tab, brush)
  tab.focus(canvas)
  for key in ["left", "left", "left", "left", "left", "up", "up", "enter"] { tab.press(key) }
  by_keys = outcome(tab)
  expect by_keys != untouched

  tab.store(:local, "journal", none)
  tab.reload()
  tab.set_gpu_drawing(false)
  expect outcome(tab) == untouched
  scrub(tab, 100)
  pick_up(tab, brush)
  point_at(tab, Spot { x: 1250, y: 1650 })
  tab.pointer_down()
  tab.pointer_up()
  expect outcome(tab) == by_keys
}

test "a zoomed view follows the ring to the north" {
  set_time_limit(480s)
  tab = open_at(100)
  tab.press_in("Zoom in", "enter")
  tab.focus(canvas)
  press_often(tab, "right", 70)
  wait(2s)
  look(tab)

  // The view is now of the northern half, so the river is near its left edge.
  expect count_across(tab, 150, 330, 250.0, is_water) > 20
  expect count_across(tab, 540, 660, 250.0, is_water) == 0
}

test "the keys' ring shows over the forest, and goes when the land loses the focus" {
  set_time_limit(480s)
  tab = open_at(100)
  tab.focus(canvas)
  tab.press("enter")
  look(tab)
  rim = [(-240, 0), (240, 0), (0, -240), (0, 240)].map(((x, y)) => Spot.near(1750 + x, 1850 + y))
  expect rim.all(spot => brightness(color_on(tab, spot)) > 200)
  tab.press("tab")
  look(tab)
  expect rim.all(spot => brightness(color_on(tab, spot)) < 200)
}

test "whatever has a tooltip can take the focus" {
  tab = open_blank_tab()
  tab.visit("/")
  expect tab.count(css("[data-tip]")) > 5
  expect tab.count(css(`[data-tip]:not(button, [tabindex="0"])`)) == 0
}
