// These paint and look around with a mouse or a finger, and find what that did in the picture.
import test_tabs { BrowserTab, css, wait }
import ./helpers/pixels {
  any_near, color_on, colors_over, count_across, is_fern_green, is_stone, is_water, look,
}
import ./helpers/tabs { canvas, energy_figures, holds_the_herd, open_at, point_at, scrub }
import ./helpers/worlds { second_year, world_at }
import ./rules/grid { Spot }

with test_tabs

// ## Painting

test "each brush paints along the drag, and going back in time unpaints it" {
  set_time_limit(480s)
  tab = open_at(100)
  (bed, ridge, lake) =
    (Spot { x: 7200, y: 800 }, Spot { x: 7200, y: 1500 }, Spot { x: 7200, y: 2100 })
  for (tool, middle) in [("Ferns", bed), ("Crags", ridge), ("Water", lake)] {
    tabs.paint(tab, tool, Spot.near(middle.x - 500, middle.y), Spot.near(middle.x + 500, middle.y))
  }

  river = Spot { x: 5750, y: 850 }
  tabs.paint(tab, "Clear", river, river)
  look(tab)
  expect colors_over(tab, bed).count(is_fern_green) > 7 and any_near(tab, ridge, is_stone)
  expect is_water(color_on(tab, lake)) and not is_water(color_on(tab, river))

  scrub(tab, 99)
  look(tab)
  expect colors_over(tab, bed).count(is_fern_green) < 4 and not any_near(tab, ridge, is_stone)
  expect not is_water(color_on(tab, lake)) and is_water(color_on(tab, river))
}

test "a ring under the pointer shows the brush's reach" {
  set_time_limit(480s)
  (tab, heath) = (open_at(100), Spot { x: 7200, y: 1500 })
  point_at(tab, heath)
  look(tab)
  expect color_on(tab, Spot.near(heath.x + 240, heath.y)).b
    > color_on(tab, Spot.near(heath.x + 300, heath.y)).b + 60
}

test "a finger's tap paints, and a pinch zooms without painting" {
  set_time_limit(480s)
  tab = open_at(100, has_touch: true)
  growth = tab.texts(css(".energy dd"))[3]
  tab.finger_down(canvas, 600.0, 300.0)
  tab.finger_down(canvas, 700.0, 300.0, finger: 2)
  tab.finger_move(canvas, 800.0, 300.0, finger: 2)
  tab.finger_up(finger: 2)
  tab.finger_move(canvas, 560.0, 300.0)
  tab.finger_up()
  wait(200ms)
  expect tab.is_enabled("Zoom out") and tab.texts(css(".energy dd"))[3] == growth
  tab.tap(canvas)
  wait(200ms)
  expect tab.texts(css(".energy dd"))[3] != growth
}

// ## Strokes and the land's edges

// In the large window, the picture is 1366 by 657 pixels and the horizon is at 210.
type Pixel = (Int, Int)

fn point_at_pixel(tab: BrowserTab, pixel: Pixel) {
  tab.point_at(canvas, F64(pixel.0), F64(pixel.1))
}

// Presses at the first pixel, goes to each of the others in one move, and lets go.
fn draw(tab: BrowserTab, tool: Str, path: [Pixel]) {
  tab.click(tool)
  point_at_pixel(tab, path[0])
  tab.pointer_down()
  for pixel in path[1..] { point_at_pixel(tab, pixel) }
  tab.pointer_up()
}

fn wet_ones(tab: BrowserTab, pixels: [Pixel]) -> List<Pixel> {
  pixels.filter(((x, y)) => is_water(tab.color_at(canvas, F64(x), F64(y))))
}

test "a wall that's drawn briskly down from the sky, or up into it, holds the herd" {
  set_time_limit(480s)
  (from, step, moves) = each((205, 30, 15), (655, -30, 16))
  tab = open_at(100, is_large: true)
  draw(tab, "Crags", List.filled_by(moves + 1, k => (700, from + k * step)))
  expect holds_the_herd(tab)
}

test "a wall that's drawn in one move holds the herd, and isn't there the tick before" {
  set_time_limit(480s)
  (tab, wall) = (open_at(100, is_large: true), Spot { x: 4920, y: 1800 })
  draw(tab, "Crags", [(700, 150), (700, 655)])
  look(tab)
  expect any_near(tab, wall, is_stone)
  expect holds_the_herd(tab)
  scrub(tab, 99)
  look(tab)
  expect not any_near(tab, wall, is_stone)
}

test "a slanting stroke meets the horizon where its path crosses it" {
  set_time_limit(480s)
  tab = open_at(100, is_large: true)
  draw(tab, "Water", [(1000, 110), (1200, 310)])
  look(tab)
  wet: List<Pixel> = [(1105, 215), (1150, 260), (1200, 310)]
  expect wet_ones(tab, wet + [(1000, 215), (1200, 215)]) == wet
}

test "a stroke that goes round by the sky doesn't paint the horizon in between" {
  set_time_limit(480s)
  tab = open_at(100, is_large: true)
  draw(tab, "Water", [(1000, 300), (1000, 100), (1250, 100), (1250, 300)])
  look(tab)
  wet: List<Pixel> = [(1000, 215), (1000, 255), (1250, 215), (1250, 255)]
  expect wet_ones(tab, wet + [(1125, 215), (1125, 300)]) == wet
}

test "a stroke that goes round below the picture doesn't paint its edge in between" {
  set_time_limit(480s)
  tab = open_at(100, is_large: true)
  draw(tab, "Water", [(1000, 550), (1000, 740), (1200, 740), (1200, 550)])
  look(tab)
  wet: List<Pixel> = [(1000, 600), (1000, 652), (1200, 600), (1200, 652)]
  expect wet_ones(tab, wet + [(1100, 652), (1100, 600)]) == wet
}

test "a stroke that's all in the sky plants nothing" {
  set_time_limit(480s)
  tab = open_at(100, is_large: true)
  before = energy_figures(tab)
  draw(tab, "Ferns", [(600, 100), (1000, 200)])
  expect energy_figures(tab) == before
}

test "a finger's stroke from the sky reaches the horizon" {
  set_time_limit(480s)
  tab = open_at(100, has_touch: true, is_large: true)
  tab.click("Water")
  tab.finger_down(canvas, 1000.0, 20.0)
  tab.finger_move(canvas, 1000.0, 640.0)
  tab.finger_up()
  look(tab)
  expect wet_ones(tab, [(1000, 215), (1100, 215)]) == [(1000, 215)]
}

test "a stroke meets the horizon when the view is zoomed in" {
  set_time_limit(480s)
  tab = open_at(100, is_large: true)

  // This zooms about the middle of the picture, and lifts the horizon to 169.
  tab.scroll_by(canvas, 0.0, -600.0)
  draw(tab, "Water", [(1250, 319), (1100, 19)])
  look(tab)
  wet: List<Pixel> = [(1178, 175), (1215, 250), (1250, 319)]
  expect wet_ones(tab, wet + [(1100, 175), (1250, 175)]) == wet
}

test "Watch paints nothing as it crosses the horizon, even if a brush is then picked up" {
  set_time_limit(480s)
  tab = open_at(100, is_large: true)
  before = energy_figures(tab)
  tab.click("Watch")
  point_at_pixel(tab, (1000, 400))
  tab.pointer_down()
  point_at_pixel(tab, (1000, 100))
  tab.press("2")
  point_at_pixel(tab, (900, 100))
  tab.pointer_up()
  expect tab.attribute("Ferns", "aria-pressed") == "true" and energy_figures(tab) == before
}

test "a pinch paints nothing, though its first finger has slipped across the horizon" {
  set_time_limit(480s)
  tab = open_at(100, has_touch: true, is_large: true)
  before = energy_figures(tab)
  tab.finger_down(canvas, 1000.0, 206.0)
  tab.finger_move(canvas, 1000.0, 214.0)
  tab.finger_down(canvas, 1100.0, 300.0, finger: 2)
  tab.finger_move(canvas, 1200.0, 400.0, finger: 2)
  tab.finger_up()
  tab.finger_up(finger: 2)
  expect tab.is_enabled("Zoom out") and energy_figures(tab) == before
}

test "a click that slips from the sky onto the land plants it" {
  set_time_limit(480s)
  tab = open_at(100, is_large: true)
  before = energy_figures(tab)
  draw(tab, "Ferns", [(1000, 209), (1000, 211)])
  expect energy_figures(tab) != before
}

// A test's finger slides in eight moves, so going on to the window's edge makes them brisker. A
// crag is drawn up to 140 paces to each side of its cell's center.
test "a wall is two cells wide, though the finger that drew it wavered as it pressed" {
  set_time_limit(480s)
  tab = open_at(100, has_touch: true)
  tab.click("Crags")
  (left, top) = tabs.point_of(tab, Spot { x: 4930, y: 1050 })
  (right, bottom) = tabs.point_of(tab, Spot { x: 5010, y: 3050 })
  tab.finger_down(canvas, left, top)
  tab.finger_move(canvas, right, top)
  tab.finger_move(canvas, right, each(bottom, 599.0))
  tab.finger_up()
  look(tab)
  for y in 1250..3100 by 100 {
    stony = [4790, 4950, 5050, 5210].filter(x => is_stone(color_on(tab, Spot.near(x, y))))
    expect stony == [4950, 5050]
  }
}

// The figures were recorded from the page, so that a change in where dabs fall is noticed.
test "strokes and taps that stay on the land plant just so many ferns" {
  set_time_limit(480s)
  tab = open_at(100, has_touch: true, is_large: true)
  draw(tab, "Ferns", [
    (900, 300), (903, 301), (907, 300), (912, 420), (1100, 425), (1104, 430), (950, 640),
  ])
  expect energy_figures(tab)[3] == "21,553,487"

  tab.finger_down(canvas, 500.0, 400.0)
  tab.finger_move(canvas, 509.0, 400.0)
  tab.finger_up()
  expect energy_figures(tab)[3] == "21,652,643"

  tab.finger_down(canvas, 700.0, 400.0)
  for (x, y) in [(709.0, 400.0), (700.0, 420.0), (760.0, 560.0)] { tab.finger_move(canvas, x, y) }

  tab.finger_up()
  expect energy_figures(tab)[3] == "22,237,776"
}

// ## Looking around

test "a click on a giant's head picks the giant, and not the small one at its feet" {
  set_time_limit(480s)
  (tab, world) = (open_at(100, is_large: true), world_at(second_year + 100))
  giant = world.animals.first_where(one => one.id == 140) else panic("it's alive")
  expect giant.size == 95 and giant.faces_north and giant.stoop == 0
  head = Spot.near(giant.at.x + 120, giant.at.y - 170)
  tabs.paint(tab, "Watch", head, head)
  expect tab.texts(css(".watched h2")) == ["Muttaburrasaurus"]
}

test "zooming in enlarges the land, and the Watch tool drags it" {
  set_time_limit(480s)
  tab = open_at(100)
  tab.click("Zoom in")
  tabs.paint(tab, "Watch", Spot { x: 9000, y: 1800 }, Spot { x: 1000, y: 1800 })
  look(tab)

  // The view is now of the northern half, so the river is near its left edge.
  expect count_across(tab, 150, 330, 250.0, is_water) > 20
  expect count_across(tab, 540, 660, 250.0, is_water) == 0
}

test "on an upright phone, a pinch reaches the whole land" {
  set_time_limit(480s)
  tab = open_at(100, has_touch: true)
  tab.resize(390, 800)
  wait(200ms)
  expect tab.is_enabled("Show all")
  tab.finger_down(canvas, 40.0, 300.0)
  tab.finger_down(canvas, 350.0, 300.0, finger: 2)
  tab.finger_move(canvas, 100.0, 300.0, finger: 2)
  tab.finger_up(finger: 2)
  tab.finger_up()
  look(tab)
  expect tab.is_disabled("Show all") and is_water(color_on(tab, Spot { x: 5750, y: 850 }))
}
