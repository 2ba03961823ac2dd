// These measure the page on small screens.
import test_tabs { BoundingBox, BrowserTab, css }
import ./app { open_at }
import ./logbook { expect_no_overlaps }

with test_tabs

const canvas = "canvas"

fn area(box: BoundingBox) -> F64 { box.width * box.height }

// With the card and the journal closed.
fn expect_room_for_the_picture(tab: BrowserTab, width: Int, height: Int) {
  (story, picture) = (tab.bounding_box(css(".story")), tab.bounding_box(css(canvas)))
  expect picture.height * 2.0 >= F64(height)
  expect_no_overlaps(tab, width, height)
  expect story.x >= 0.0 and story.x + story.width <= picture.width
  expect story.y >= 0.0 and story.y + story.height <= picture.height
  expect not tab.overflows_horizontally(css(".story"))
  others = tab.bounding_boxes(css("button, .winter, .hint, .compass, .date"))
  expect not others.any(box => box.overlaps(story))
}

fn expect_room_beside_the_journal(tab: BrowserTab, width: Int, height: Int) {
  expect_no_overlaps(tab, width, height)
  expect area(tab.bounding_box(css(".journal"))) * 2.0 <= area(tab.bounding_box(css(canvas)))
}

test "a short phone has half of its height for the picture, and nothing covers the controls" {
  set_time_limit(480s)
  tab = open_at(450, has_touch: true)
  for (width, height) in [(640, 280), (568, 320), (320, 460), (375, 553)] {
    tab.resize(width, height)
    expect tab.texts(css(".story"))
      == ["102 huddle under the southern lights, and 93 have reached the sunlit pasture."]
    expect_room_for_the_picture(tab, width, height)
    tab.tap("Journal")
    expect_room_beside_the_journal(tab, width, height)
    tab.tap("Close the journal")
  }
}
