import test_tabs { BrowserTab, TestColor, css, open_blank_tab, wait }
import ./helpers/pixels {
  any_near, brightness, color_on, colors_over, count_across, is_fern_green, is_stone, is_water,
  look,
}
import ./helpers/tabs { canvas, energy_figures, open_at, paint, point_at, point_of, scrub }
import ./helpers/worlds { loners, second_year, world_at }
import ./rules/choice { Plan }
import ./rules/grid { Spot }
import ./rules/land { Brush }

with test_tabs

// ## Painting

test "each brush paints along the drag, and going back in time unpaints it" {
  set_time_limit(480s)
  tab = open_at(100)
  (bed, ridge, lake) =
    (Spot { x: 7200, y: 800 }, Spot { x: 7200, y: 1500 }, Spot { x: 7200, y: 2100 })
  for (tool, middle) in [("Ferns", bed), ("Crags", ridge), ("Water", lake)] {
    paint(tab, tool, Spot.near(middle.x - 500, middle.y), Spot.near(middle.x + 500, middle.y))
  }

  river = Spot { x: 5750, y: 850 }
  paint(tab, "Clear", river, river)
  look(tab)
  expect colors_over(tab, bed).count(is_fern_green) > 7 and any_near(tab, ridge, is_stone)
  expect is_water(color_on(tab, lake)) and not is_water(color_on(tab, river))

  scrub(tab, 99)
  look(tab)
  expect colors_over(tab, bed).count(is_fern_green) < 4 and not any_near(tab, ridge, is_stone)
  expect not is_water(color_on(tab, lake)) and is_water(color_on(tab, river))
}

test "a ring under the pointer shows the brush's reach" {
  set_time_limit(480s)
  (tab, heath) = (open_at(100), Spot { x: 7200, y: 1500 })
  point_at(tab, heath)
  look(tab)
  expect color_on(tab, Spot.near(heath.x + 240, heath.y)).b
    > color_on(tab, Spot.near(heath.x + 300, heath.y)).b + 60
}

test "a finger's tap paints, and a pinch zooms without painting" {
  set_time_limit(480s)
  tab = open_at(100, has_touch: true)
  growth = tab.texts(css(".energy dd"))[3]
  tab.finger_down(canvas, 600.0, 300.0)
  tab.finger_down(canvas, 700.0, 300.0, finger: 2)
  tab.finger_move(canvas, 800.0, 300.0, finger: 2)
  tab.finger_up(finger: 2)
  tab.finger_move(canvas, 560.0, 300.0)
  tab.finger_up()
  wait(200ms)
  expect tab.is_enabled("Zoom out") and tab.texts(css(".energy dd"))[3] == growth
  tab.tap(canvas)
  wait(200ms)
  expect tab.texts(css(".energy dd"))[3] != growth
}

// ## Strokes and the land's edges

// In the large window, the picture is 1366 by 657 pixels and the horizon is at 210.
type Pixel = (Int, Int)

fn point_at_pixel(tab: BrowserTab, pixel: Pixel) {
  tab.point_at(canvas, F64(pixel.0), F64(pixel.1))
}

// Presses at the first pixel, goes to each of the others in one move, and lets go.
fn draw(tab: BrowserTab, tool: Str, path: [Pixel]) {
  tab.click(tool)
  point_at_pixel(tab, path[0])
  tab.pointer_down()
  for pixel in path[1..] { point_at_pixel(tab, pixel) }
  tab.pointer_up()
}

fn wet_ones(tab: BrowserTab, pixels: [Pixel]) -> List<Pixel> {
  pixels.filter(((x, y)) => is_water(tab.color_at(canvas, F64(x), F64(y))))
}

fn holds_the_herd(tab: BrowserTab) -> Bool {
  scrub(tab, 450)
  tab.has_text(css(".caption"), ", and nobody has reached the sunlit pasture.")
}

test "a wall that's drawn briskly down from the sky, or up into it, holds the herd" {
  set_time_limit(480s)
  (from, step, moves) = each((205, 30, 15), (655, -30, 16))
  tab = open_at(100, is_large: true)
  draw(tab, "Crags", List.filled_by(moves + 1, k => (700, from + k * step)))
  expect holds_the_herd(tab)
}

test "a wall that's drawn in one move holds the herd, and isn't there the tick before" {
  set_time_limit(480s)
  (tab, wall) = (open_at(100, is_large: true), Spot { x: 4920, y: 1800 })
  draw(tab, "Crags", [(700, 150), (700, 655)])
  look(tab)
  expect any_near(tab, wall, is_stone)
  expect holds_the_herd(tab)
  scrub(tab, 99)
  look(tab)
  expect not any_near(tab, wall, is_stone)
}

test "a slanting stroke meets the horizon where its path crosses it" {
  set_time_limit(480s)
  tab = open_at(100, is_large: true)
  draw(tab, "Water", [(1000, 110), (1200, 310)])
  look(tab)
  wet: List<Pixel> = [(1105, 215), (1150, 260), (1200, 310)]
  expect wet_ones(tab, wet + [(1000, 215), (1200, 215)]) == wet
}

test "a stroke that goes round by the sky doesn't paint the horizon in between" {
  set_time_limit(480s)
  tab = open_at(100, is_large: true)
  draw(tab, "Water", [(1000, 300), (1000, 100), (1250, 100), (1250, 300)])
  look(tab)
  wet: List<Pixel> = [(1000, 215), (1000, 255), (1250, 215), (1250, 255)]
  expect wet_ones(tab, wet + [(1125, 215), (1125, 300)]) == wet
}

test "a stroke that goes round below the picture doesn't paint its edge in between" {
  set_time_limit(480s)
  tab = open_at(100, is_large: true)
  draw(tab, "Water", [(1000, 550), (1000, 740), (1200, 740), (1200, 550)])
  look(tab)
  wet: List<Pixel> = [(1000, 600), (1000, 652), (1200, 600), (1200, 652)]
  expect wet_ones(tab, wet + [(1100, 652), (1100, 600)]) == wet
}

test "a stroke that's all in the sky plants nothing" {
  set_time_limit(480s)
  tab = open_at(100, is_large: true)
  before = energy_figures(tab)
  draw(tab, "Ferns", [(600, 100), (1000, 200)])
  expect energy_figures(tab) == before
}

test "a finger's stroke from the sky reaches the horizon" {
  set_time_limit(480s)
  tab = open_at(100, has_touch: true, is_large: true)
  tab.click("Water")
  tab.finger_down(canvas, 1000.0, 20.0)
  tab.finger_move(canvas, 1000.0, 640.0)
  tab.finger_up()
  look(tab)
  expect wet_ones(tab, [(1000, 215), (1100, 215)]) == [(1000, 215)]
}

test "a stroke meets the horizon when the view is zoomed in" {
  set_time_limit(480s)
  tab = open_at(100, is_large: true)

  // This zooms about the middle of the picture, and lifts the horizon to 169.
  tab.scroll_by(canvas, 0.0, -600.0)
  draw(tab, "Water", [(1250, 319), (1100, 19)])
  look(tab)
  wet: List<Pixel> = [(1178, 175), (1215, 250), (1250, 319)]
  expect wet_ones(tab, wet + [(1100, 175), (1250, 175)]) == wet
}

test "Watch paints nothing as it crosses the horizon, even if a brush is then picked up" {
  set_time_limit(480s)
  tab = open_at(100, is_large: true)
  before = energy_figures(tab)
  tab.click("Watch")
  point_at_pixel(tab, (1000, 400))
  tab.pointer_down()
  point_at_pixel(tab, (1000, 100))
  tab.press("2")
  point_at_pixel(tab, (900, 100))
  tab.pointer_up()
  expect tab.attribute("Ferns", "aria-pressed") == "true" and energy_figures(tab) == before
}

test "a pinch paints nothing, though its first finger has slipped across the horizon" {
  set_time_limit(480s)
  tab = open_at(100, has_touch: true, is_large: true)
  before = energy_figures(tab)
  tab.finger_down(canvas, 1000.0, 206.0)
  tab.finger_move(canvas, 1000.0, 214.0)
  tab.finger_down(canvas, 1100.0, 300.0, finger: 2)
  tab.finger_move(canvas, 1200.0, 400.0, finger: 2)
  tab.finger_up()
  tab.finger_up(finger: 2)
  expect tab.is_enabled("Zoom out") and energy_figures(tab) == before
}

test "a click that slips from the sky onto the land plants it" {
  set_time_limit(480s)
  tab = open_at(100, is_large: true)
  before = energy_figures(tab)
  draw(tab, "Ferns", [(1000, 209), (1000, 211)])
  expect energy_figures(tab) != before
}

// A test's finger slides in eight moves, so going on to the window's edge makes them brisker. A
// crag is drawn up to 140 paces to each side of its cell's center.
test "a wall is two cells wide, though the finger that drew it wavered as it pressed" {
  set_time_limit(480s)
  tab = open_at(100, has_touch: true)
  tab.click("Crags")
  (left, top) = point_of(tab, Spot { x: 4930, y: 1050 })
  (right, bottom) = point_of(tab, Spot { x: 5010, y: 3050 })
  tab.finger_down(canvas, left, top)
  tab.finger_move(canvas, right, top)
  tab.finger_move(canvas, right, each(bottom, 599.0))
  tab.finger_up()
  look(tab)
  for y in 1250..3100 by 100 {
    stony = [4790, 4950, 5050, 5210].filter(x => is_stone(color_on(tab, Spot.near(x, y))))
    expect stony == [4950, 5050]
  }
}

// The figures were recorded from the page, so that a change in where dabs fall is noticed.
test "strokes and taps that stay on the land plant just so many ferns" {
  set_time_limit(480s)
  tab = open_at(100, has_touch: true, is_large: true)
  draw(tab, "Ferns", [
    (900, 300), (903, 301), (907, 300), (912, 420), (1100, 425), (1104, 430), (950, 640),
  ])
  expect energy_figures(tab)[3] == "21,553,487"

  tab.finger_down(canvas, 500.0, 400.0)
  tab.finger_move(canvas, 509.0, 400.0)
  tab.finger_up()
  expect energy_figures(tab)[3] == "21,652,643"

  tab.finger_down(canvas, 700.0, 400.0)
  for (x, y) in [(709.0, 400.0), (700.0, 420.0), (760.0, 560.0)] { tab.finger_move(canvas, x, y) }

  tab.finger_up()
  expect energy_figures(tab)[3] == "22,237,776"
}

// ## The controls

test "the film can be played, paused and sped up" {
  set_time_limit(480s)
  tab = open_at(280)
  expect tab.is_visible("Autumn, year 2")
  tab.click("Play")
  wait(5s)
  tab.click("Pause")
  paused_at = tab.value("Time of year").to_int() else 0
  expect 319 <= paused_at <= 321
  wait(2s)
  expect tab.value("Time of year") == "{paused_at}"
  tab.click("10×")
  tab.click("Play")
  wait(1s)
  expect tab.is_visible("Winter, year 2")
}

test "the chart tells how each year went, and jumps to the same day of another" {
  set_time_limit(480s)
  tab = open_at(450)
  first = world_at(second_year + 450).tallies[0]
  expect tab.attribute("Year 1", "data-tip")
    == "{first.stayers.chose} stayed, and {first.stayers.starved} of them starved. "
      + "{first.walkers.chose} walked, and {first.walkers.starved} starved."
  expect tab.attribute("Year 3", "data-tip") == "Go on to this year"
  tab.click("Year 3")
  wait(2s)
  expect tab.is_visible("Winter, year 3") and tab.value("Time of year") == "450"
  expect tab.attribute("Year 3", "data-tip")?.contains("stayed") == true
  tab.click("Year 12")
  expect tab.is_visible("Year 15") and not tab.is_visible("Year 3")
}

test "the captions give the world's own counts, and the energy on the page adds up" {
  set_time_limit(480s)
  (tab, world) = (open_at(240), world_at(second_year + 240))
  counts = [Plan.stay, Plan.walk].map(plan => world.animals.count(one => one.phase.plan == plan))
  expect tab.texts(css(".headcount dd"))
    == ["{counts[0]}", "{counts[1]}", "{world.animals.size - counts.sum()}"]
  expect tab.is_visible("The light is failing. One by one, they choose whether to walk or stay.")
  energy = tab.texts(css(".energy dd")).filter_map(text => text.replace(",", "").to_int())
  expect energy[..3] == [world.ledger.ferns.sum(), world.ledger.fat.sum(), world.ledger.spent]
  expect energy[..3].sum() == energy[3]
}

test "choosing a mild winter lives the year again, and more of the stayers survive it" {
  set_time_limit(480s)
  tab = open_at(700)
  expect tab.attribute("bitter", "aria-pressed") == "true"
  before = tab.texts(css(".headcount dd"))[0].to_int() else 0
  tab.click("mild")
  wait(2s)
  expect tab.attribute("mild", "aria-pressed") == "true" and tab.value("Time of year") == "700"
  expect (tab.texts(css(".headcount dd"))[0].to_int() else 0) > before + 20
}

test "picking an animal rings it, and shows the reasons for its choice" {
  set_time_limit(480s)
  (tab, world) = (open_at(330), world_at(second_year + 330))
  walker = loners(world, :muttaburrasaurus, :walk)[0]
  outlook = walker.outlook else panic("it has chosen")
  body = Spot.near(walker.at.x, walker.at.y - 60)
  paint(tab, "Watch", body, body)
  expect tab.texts(css(".watched h2")) == ["Muttaburrasaurus"]
    and tab.is_visible("Why it chose to walk")
  expect tab.texts(css(".reason"))[..2]
    == ["Fat {outlook.fullness}% full", "Size {outlook.size} of 100"]

  // So large an animal's size argues for walking, and its bar is on that side.
  expect tab.count(css(".reason:nth-of-type(2) i.walk")) == 1

  below = Spot.near(walker.at.x, walker.at.y + 60)
  look(tab)
  ringed = brightness(color_on(tab, below))
  tab.click("Stop watching")
  look(tab)
  expect tab.count(css(".watched")) == 0 and brightness(color_on(tab, below)) < ringed - 15
}

test "a click on a giant's head picks the giant, and not the small one at its feet" {
  set_time_limit(480s)
  (tab, world) = (open_at(100, is_large: true), world_at(second_year + 100))
  giant = world.animals.first_where(one => one.id == 140) else panic("it's alive")
  expect giant.size == 95 and giant.faces_north and giant.stoop == 0
  head = Spot.near(giant.at.x + 120, giant.at.y - 170)
  paint(tab, "Watch", head, head)
  expect tab.texts(css(".watched h2")) == ["Muttaburrasaurus"]
}

// ## Keys, phones and missing GPUs

test "the keys skip seasons, change tools and open the help" {
  set_time_limit(480s)
  tab = open_at(100)
  for _ in 0..6 { tab.press("[") }
  tab.press("]")
  expect tab.is_visible("Autumn, year 1") and tab.value("Time of year") == "180"
  tab.press("3")
  expect tab.attribute("Crags", "aria-pressed") == "true"
  expect tab.is_visible("Drag across a road to wall it off")
  tab.press("?")
  expect tab.is_visible("A long walk, or a lean winter")
  tab.click("Back to the forest")
  expect not tab.is_visible("A long walk, or a lean winter")
}

test "zooming in enlarges the land, and the Watch tool drags it" {
  set_time_limit(480s)
  tab = open_at(100)
  tab.click("Zoom in")
  paint(tab, "Watch", Spot { x: 9000, y: 1800 }, Spot { x: 1000, y: 1800 })
  look(tab)

  // The view is now of the northern half, so the river is near its left edge.
  expect count_across(tab, 150, 330, 250.0, is_water) > 20
  expect count_across(tab, 540, 660, 250.0, is_water) == 0
}

test "it opens playing, unless the viewer has asked for less motion" {
  is_reduced = each(false, true)
  tab = open_blank_tab()
  tab.set_reduced_motion(is_reduced)
  tab.visit("/")
  expect tab.is_visible("Autumn, year 2")
    and tab.is_visible(if is_reduced { "Play" } else { "Pause" })
}

test "without a GPU, the page says so" {
  tab = open_blank_tab()
  tab.visit("/")
  wait(100ms)
  expect tab.is_visible("This page needs a browser with WebGPU.")
}

test "the world and its paint survive the loss of the GPU" {
  set_time_limit(480s)
  (tab, lake) = (open_at(100), Spot { x: 7200, y: 2100 })
  paint(tab, "Water", lake, lake)
  tab.lose_gpu(missing_for: 1s)
  wait(5s)
  look(tab)
  expect is_water(color_on(tab, lake)) and tab.value("Time of year") == "100"
}

test "on an upright phone, a pinch reaches the whole land" {
  set_time_limit(480s)
  tab = open_at(100, has_touch: true)
  tab.resize(390, 800)
  wait(200ms)
  expect tab.is_enabled("Show all")
  tab.finger_down(canvas, 40.0, 300.0)
  tab.finger_down(canvas, 350.0, 300.0, finger: 2)
  tab.finger_move(canvas, 100.0, 300.0, finger: 2)
  tab.finger_up(finger: 2)
  tab.finger_up()
  look(tab)
  expect tab.is_disabled("Show all") and is_water(color_on(tab, Spot { x: 5750, y: 850 }))
}

// ## With only a keyboard

fn press_often(tab: BrowserTab, key: Str, times: Int) {
  for _ in 0..times { tab.press(key) }
}

test "the keys alone can wall off the north" {
  set_time_limit(480s)
  tab = open_at(100)
  tab.press("3")
  tab.focus(canvas)
  press_often(tab, "right", 32)
  press_often(tab, "up", 20)
  press_often(tab, "shift+down", 36)
  expect holds_the_herd(tab)
}

fn pick_up(tab: BrowserTab, brush: Brush?) {
  tab.press("{brush.map(held => Int(held) + 2) else 1}")
}

// What a tool has done by the next winter, as far as the page's words and figures tell.
fn outcome(tab: BrowserTab) -> List<Text> {
  scrub(tab, 400)
  tab.texts(css(".energy dd, .watched"))
}

// The ring starts in the forest, at (1750, 1850).
test "with any tool, Enter does at the ring what a click does there" {
  set_time_limit(480s)
  brush = each([none] + Brush.all.map(one => some(one)))
  tab = open_at(100)
  untouched = outcome(tab)
  scrub(tab, 100)
  pick_up(tab, brush)
  tab.focus(canvas)
  for key in ["left", "left", "left", "left", "left", "up", "up", "enter"] { tab.press(key) }
  by_keys = outcome(tab)
  expect by_keys != untouched

  tab.store(:local, "journal", none)
  tab.reload()
  tab.set_gpu_drawing(false)
  expect outcome(tab) == untouched
  scrub(tab, 100)
  pick_up(tab, brush)
  point_at(tab, Spot { x: 1250, y: 1650 })
  tab.pointer_down()
  tab.pointer_up()
  expect outcome(tab) == by_keys
}

test "a zoomed view follows the ring to the north" {
  set_time_limit(480s)
  tab = open_at(100)
  tab.press_in("Zoom in", "enter")
  tab.focus(canvas)
  press_often(tab, "right", 70)
  wait(2s)
  look(tab)

  // The view is now of the northern half, so the river is near its left edge.
  expect count_across(tab, 150, 330, 250.0, is_water) > 20
  expect count_across(tab, 540, 660, 250.0, is_water) == 0
}

test "the keys' ring shows over the forest, and goes when the land loses the focus" {
  set_time_limit(480s)
  tab = open_at(100)
  tab.focus(canvas)
  tab.press("enter")
  look(tab)
  rim = [(-240, 0), (240, 0), (0, -240), (0, 240)].map(((x, y)) => Spot.near(1750 + x, 1850 + y))
  expect rim.all(spot => brightness(color_on(tab, spot)) > 200)
  tab.press("tab")
  look(tab)
  expect rim.all(spot => brightness(color_on(tab, spot)) < 200)
}

test "whatever has a tooltip can take the focus" {
  tab = open_blank_tab()
  tab.visit("/")
  expect tab.count(css("[data-tip]")) > 5
  expect tab.count(css(`[data-tip]:not(button, [tabindex="0"])`)) == 0
}
