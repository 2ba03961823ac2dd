// Looking at the picture. These work out where things should be from the rules, and not from the
// drawing code.
import test_tabs { BrowserTab, TestColor, wait }
import ../rules/grid { Spot }
import ./tabs { canvas, point_of }

// Draws the picture, which is then there to be read.
pub fn look(tab: BrowserTab) {
  tab.set_gpu_drawing(true)
  wait(200ms)
  tab.set_gpu_drawing(false)
}

// `raised` is in pixels above the ground.
pub fn color_on(tab: BrowserTab, spot: Spot, raised: F64 = 0.0) -> TestColor {
  (x, y) = point_of(tab, spot)
  tab.color_at(canvas, x, y - raised)
}

// The colors from an animal's feet up past its back.
pub fn colors_over(tab: BrowserTab, spot: Spot) -> List<TestColor> {
  List.filled_by(15, k => color_on(tab, spot, raised: F64(k)))
}

pub fn any_near(tab: BrowserTab, spot: Spot, is_wanted: fn(TestColor) -> Bool) -> Bool {
  [-40, 0, 40].any(aside => colors_over(tab, Spot.near(spot.x + aside, spot.y)).any(is_wanted))
}

// How many of the pixels along a line across the canvas are of a wanted color.
pub fn count_across(
  tab: BrowserTab,
  from: Int,
  to: Int,
  y: F64,
  is_wanted: fn(TestColor) -> Bool,
) -> Int {
  List.filled_by((to - from) / 2, k => tab.color_at(canvas, F64(from + k * 2), y)).count(is_wanted)
}

// ## Colors

pub fn brightness(color: TestColor) -> Int { (color.r + color.g + color.b) / 3 }

pub fn is_stone(color: TestColor) -> Bool { color.r >= color.g and (color.g - color.b).abs() < 18 }

pub fn is_water(color: TestColor) -> Bool { color.b > color.r + 25 }

pub fn is_fern_green(color: TestColor) -> Bool { color.g > color.r + 55 and color.g > color.b + 70 }
