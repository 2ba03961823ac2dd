// These measure the layouts in style.css, at the sizes in helpers/screens.tests.
import test_tabs { BoundingBox, BrowserTab, css, wait }
import ./helpers/screens { every_size, expect_apart_on_screen, expect_no_overlaps, usual_screens }
import ./helpers/tabs { canvas, open_at, open_still }

with test_tabs

// ## The picture and the dock

// With the card and the journal closed.
fn expect_room_for_the_picture(tab: BrowserTab, width: Int, height: Int) {
  (caption, picture) = (tab.bounding_box(css(".caption")), tab.bounding_box(canvas))
  expect picture.height * 2.0 >= F64(height)
  expect_no_overlaps(tab, width, height)
  expect caption.x >= 0.0 and caption.x + caption.width <= picture.width
  expect caption.y >= 0.0 and caption.y + caption.height <= picture.height
  expect not tab.overflows_horizontally(css(".caption"))
  others = tab.bounding_boxes(css("button, .winter, .hint, .compass, .date"))
  expect not others.any(box => box.overlaps(caption))
}

// The opening date's caption is as long as any.
test "at every size, the picture has half of the height, and a finger fits every control" {
  set_time_limit(480s)
  has_touch = each(true, false)
  tab = open_still(has_touch: has_touch)
  for (width, height) in every_size() {
    tab.resize(width, height)
    expect_room_for_the_picture(tab, width, height)
    if not has_touch { continue }

    // Only the chart's bars are narrower, where it's in the dock.
    controls = tab.bounding_boxes(css("button:not(.dock .year), input"))
    expect controls.size >= 20 and controls.all(box => min(box.width, box.height) >= 30.0)
  }
}

test "the winter's caption is all in the picture too, and a finger can open and close the journal" {
  set_time_limit(480s)
  has_touch = each(true, false)
  tab = open_at(450, has_touch: has_touch)
  for (width, height) in usual_screens {
    tab.resize(width, height)
    expect tab.texts(css(".caption"))
      == ["102 huddle under the southern lights, and 93 have reached the sunlit pasture."]
    expect_room_for_the_picture(tab, width, height)
    if not has_touch { continue }
    tab.tap("Journal")
    expect_room_beside_the_journal(tab, width, height)
    tab.tap("Close the journal")
  }
}

test "a small phone's picture has just the height that its dock leaves, and its chart is on a sheet" {
  set_time_limit(480s)
  tab = open_still(has_touch: true)
  for (width, height, left) in [
    (320, 460, 325), (375, 553, 418), (640, 280, 179), (667, 375, 274),
  ] {
    tab.resize(width, height)
    expect tab.bounding_box(canvas).height == F64(left)
    expect tab.is_visible("Chart and figures")
  }

  for (width, height) in [(390, 664), (844, 390)] {
    tab.resize(width, height)
    expect not tab.is_visible("Chart and figures")
  }
}

test "on a desk, a touch screen's larger controls take 12 pixels from the picture" {
  set_time_limit(480s)
  (has_touch, height) = each((true, 645.0), (false, 657.0))
  tab = open_still(has_touch: has_touch)
  tab.resize(1366, 768)
  expect tab.bounding_box(canvas).height == height
}

test "in a narrow window with a mouse, the journal's buttons take no row from the picture" {
  set_time_limit(480s)
  tab = open_still()
  tab.resize(360, 700)
  expect tab.bounding_box(canvas).height > 430.0
}

test "on a short phone, the chart and the figures are one tap away" {
  set_time_limit(480s)
  (width, height) = each((320, 460), (568, 280))
  tab = open_still(has_touch: true)
  figures = tab.texts(css("dd"))
  expect not tab.is_visible("Chart and figures")
  tab.resize(width, height)
  expect not tab.is_visible("Year 3")
  tab.tap("Chart and figures")
  wait(1s)
  expect tab.texts(css("dd")) == figures and figures.size == 7
  boxes = tab.bounding_boxes(css("dialog :is(button, dl)"))
  expect_apart_on_screen(boxes, width, height)
  expect boxes.all(box => box.width >= 44.0)
  tab.tap("Year 3")
  tab.tap("Close the chart")
  expect tab.count(css("dialog")) == 0 and tab.is_visible("Autumn, year 3")
}

// ## The card and the journal

fn area(box: BoundingBox) -> F64 { box.width * box.height }

// The land is the lower 68% of the picture.
fn expect_room_beside_the_journal(tab: BrowserTab, width: Int, height: Int) {
  expect_no_overlaps(tab, width, height)
  (journal, picture) = (tab.bounding_box(css(".journal")), tab.bounding_box(canvas))
  expect area(journal) * 2.0 <= area(picture)
  over_land = journal.y + journal.height - max(journal.y, picture.height * 0.32)
  expect journal.width * over_land * 2.0 < area(picture) * 0.68
}

// Fills the journal, and picks the animal at the keys' ring.
fn open_busy(has_touch: Bool) -> BrowserTab {
  tab = open_still(has_touch: has_touch)
  for _ in 0..8 {
    tab.click("mild")
    tab.click("bitter")
  }

  tab.focus(canvas)
  for key in ["1", "enter", "enter", "j"] { tab.press(key) }
  expect tab.count(css(".watched, .journal")) == 2
  tab
}

fn holds(outer: BoundingBox, inner: BoundingBox) -> Bool {
  inner.y >= outer.y and inner.y + inner.height <= outer.y + outer.height
}

test "at every size, a card covers no control, and can be closed" {
  set_time_limit(480s)
  tab = open_busy(each(true, false))
  tab.click("Close the journal")
  for (width, height) in every_size() {
    tab.resize(width, height)
    expect_no_overlaps(tab, width, height)
    expect holds(tab.bounding_box(css(".watched")), tab.bounding_box("Stop watching"))
  }
}

test "at every size, the journal leaves half of the land, and it and the card can be worked" {
  set_time_limit(960s)
  (has_touch, has_card) = (each(true, false), each(true, false))
  tab = open_busy(has_touch)
  if not has_card { tab.click("Stop watching") }
  for (width, height) in every_size() {
    tab.resize(width, height)
    expect_room_beside_the_journal(tab, width, height)
    expect holds(tab.bounding_box(css(".journal")), tab.bounding_boxes(css(".change"))[0])
    if has_card {
      expect holds(tab.bounding_box(css(".watched")), tab.bounding_box("Stop watching"))
    }
  }
}
