// Measuring the page on a screen of some size.
import test_tabs { BrowserTab, css }

// Whatever scrolls inside a panel counts as that panel.
pub fn expect_no_overlaps(tab: BrowserTab, width: Int, height: Int) {
  boxes =
    tab.bounding_boxes(css(":is(button, input):not(.panels *), dl, .panels > *, .trouble, .toast"))
  for k, box in boxes {
    expect box.x >= 0.0 and box.x + box.width <= F64(width)
    expect box.y >= 0.0 and box.y + box.height <= F64(height)
    expect not boxes[..k].any(other => other.overlaps(box))
  }
}
