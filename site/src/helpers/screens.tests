// The screens that the page has to fit, and the check that nothing on one covers anything else.
import random
import test_tabs { BoundingBox, BrowserTab, css }

pub const phones = [
  (320, 460), (320, 700), (375, 553), (360, 700), (390, 664), (412, 600), (430, 830), (568, 280),
  (568, 320), (640, 280), (667, 375), (740, 360), (844, 340), (844, 390), (932, 430),
]

// Those, with some taller phones, a tablet, and windows up to the widest.
pub const usual_screens =
  phones[..] + [(390, 800), (412, 800), (701, 360), (800, 390), (1024, 768), (1920, 1000)]

fn is_catered_for(width: Int, height: Int) -> Bool {
  if height >= width { width >= 320 and height >= 460 } else { width >= 568 and height >= 280 }
}

// All of those, the sizes on both sides of each change of layout, and others at random.
pub fn every_size() -> List<(Int, Int)> {
  var sizes = copy usual_screens, rng = random.new(1)
  for width in [
    320, 359, 360, 389, 390, 400, 401, 560, 561, 568, 667, 700, 701, 980, 981, 1240, 1241, 1920,
  ] {
    for height in [280, 359, 360, 430, 460, 480, 481, 599, 600, 659, 660, 699, 700, 1000] {
      sizes.push((width, height))
    }
  }

  for _ in 0..80 { sizes.push((320 + rng.below(700), 280 + rng.below(660))) }
  sizes.filter(((width, height)) => is_catered_for(width, height))
}

pub fn expect_apart_on_screen(boxes: [BoundingBox], width: Int, height: Int) {
  for k, box in boxes {
    expect box.x >= 0.0 and box.x + box.width <= F64(width)
    expect box.y >= 0.0 and box.y + box.height <= F64(height)
    expect not boxes[..k].any(other => other.overlaps(box))
  }
}

// Whatever scrolls inside a panel counts as that panel.
pub fn expect_no_overlaps(tab: BrowserTab, width: Int, height: Int) {
  parts = css(":is(button, input):not(.panels *), dl, .panels > *, .trouble, .toast")
  expect_apart_on_screen(tab.bounding_boxes(parts), width, height)
}
