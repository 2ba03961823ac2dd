// These follow an animal, mostly on a phone, and find where the view has put it.
import math
import test_tabs { BoundingBox, BrowserTab, css, wait }
import ./helpers/pixels { brightness, look }
import ./helpers/screens { phones }
import ./helpers/tabs { canvas, open_at, open_paused, paint, scrub, spot_clicked, watch_anyone }
import ./helpers/worlds { room_around, second_year, world_at }
import ./rules/animal { Animal }
import ./rules/grid { Spot }
import ./scene/dinosaur

with test_tabs

// Of the stayers in the middle of the forest, the one with most room around it.
fn lone_stayer(is_giant: Bool) -> Animal {
  world = world_at(1004)
  stayers = world.animals.filter(
    one => one.phase.plan == :stay
      and (one.size > 60) == is_giant
      and one.at.distance_to(Spot { x: 1900, y: 1800 }) < 700
  )
  stayers.max_by(one => room_around(one, world)) else panic("some stay there")
}

// The page is paused at tick 1004, with the animal picked by a finger.
fn open_watching(watched: Animal, width: Int, height: Int) -> BrowserTab {
  tab = open_paused(has_touch: true)
  tab.resize(width, height)
  tab.tap("Watch")
  wait(200ms)
  picture = tab.bounding_box(canvas)
  per_cell = max(picture.width / 96.0, picture.height / 62.0)
  feet = picture.height * (0.32 + 0.68 * F64(watched.at.y) / 3600.0)
  tab.finger_down(canvas, F64(watched.at.x) / 100.0 * per_cell, feet - per_cell / 2.0)
  tab.finger_up()
  expect tab.has_text(css(".watched"), "Size {watched.size} of 100")
  tab
}

// The box of an animal and the ring at its feet. Two dabs, which are taken back, tell where the
// view is.
fn box_around(tab: BrowserTab, watched: Animal) -> BoundingBox {
  picture = tab.bounding_box(canvas)
  (across, down) = (picture.width - 4.0, picture.height - 4.0)
  tab.press("5")
  (near, far) = (spot_clicked(tab, 2.0, 2.0), spot_clicked(tab, 2.0 + across, 2.0 + down))
  for key in ["ctrl+z", "ctrl+z", "1"] { tab.press(key) }
  x = 2.0 + across * F64(watched.at.x - near.x) / F64(far.x - near.x)
  y = 2.0 + down * F64(watched.at.y - near.y) / F64(far.y - near.y)
  unit = across * 100.0 / F64(far.x - near.x) * F64(dinosaur.scale_of(watched.size))
  BoundingBox { x: x - 1.5 * unit, y: y - unit, width: 3.0 * unit, height: 1.6 * unit }
}

fn expect_in_sight(
  tab: BrowserTab,
  watched: Animal,
  after: Duration = 3s,
) -> ignorable BoundingBox {
  wait(after)
  (box, picture) = (box_around(tab, watched), tab.bounding_box(canvas))
  expect box.x >= 0.0 and box.x + box.width <= picture.width
  expect box.y >= 0.0 and box.y + box.height <= picture.height
  covers = tab.bounding_boxes(css(".watched, .journal, .winter, button:not(.panels *)"))
  expect not covers.any(cover => cover.overlaps(box))
  box
}

test "on a phone, a followed animal and its ring are in sight beside its card, even after a drag" {
  set_time_limit(480s)
  (stayer, (width, height)) = (lone_stayer(false), each((390, 664), (844, 390), (667, 375)))
  tab = open_watching(stayer, width, height)
  for _ in 0..2 { tab.tap("Zoom in") }
  settled = expect_in_sight(tab, stayer)
  expect not settled.overlaps(tab.bounding_box(css(".caption")))
  tab.finger_down(canvas, 30.0, 120.0)
  tab.finger_move(canvas, 200.0, 60.0)
  tab.finger_up()
  box = expect_in_sight(tab, stayer)

  // The ring is drawn just there, though a tree stands in front of much of it.
  look(tab)
  unit = box.width / 3.0
  rim = List.filled_by(16, k => {
    angle = F64(k) * math.pi / 8.0
    tab.color_at(
      canvas,
      box.x + unit * 1.5 * (1.0 + angle.cos()),
      box.y + unit * (1.0 + 0.6 * angle.sin()),
    )
  })

  expect rim.count(color => brightness(color) > 230) >= 3
}

test "on any phone, there's room for a giant at the closest zoom, with the journal open or shut" {
  set_time_limit(1200s)
  giant = lone_stayer(true)
  tab = open_watching(giant, 844, 390)
  for _ in 0..3 { tab.tap("Zoom in") }
  if each(false, true) {
    // The last of these is the year's own winter, so the world is as it was.
    for _ in 0..4 {
      tab.tap("mild")
      tab.tap("bitter")
    }

    tab.tap("Journal")
  }

  for (width, height) in phones {
    tab.resize(width, height)
    expect_in_sight(tab, giant)
  }
}

test "at any speed, a walker doesn't outrun the view or slip under its card" {
  set_time_limit(480s)
  (width, height) = each((390, 664), (667, 375))
  (speed, time) = each(("1×", 3s), ("3×", 1500ms), ("10×", 600ms))
  world = world_at(1004)
  walkers = world.animals.filter(one => one.phase == :outbound and 2500 < one.at.x < 3500)
  walker = walkers.max_by(one => room_around(one, world)) else panic("some are on their way")
  tab = open_watching(walker, width, height)
  for _ in 0..2 { tab.tap("Zoom in") }
  expect_in_sight(tab, walker)
  for control in [speed, "Play"] { tab.tap(control) }
  wait(time)
  tab.tap("Pause")
  time_of_year = tab.value("Time of year").to_int() else panic("it's a number")
  later = world_at(second_year + time_of_year)
  moved = later.animals.first_where(one => one.id == walker.id) else panic("it's alive")
  expect moved.at.x > walker.at.x + 800
  expect_in_sight(tab, moved, after: 100ms)
}

test "a view that follows a walker stays where it is while its walk is lived again" {
  set_time_limit(480s)
  tab = open_at(100)
  paint(tab, "Ferns", Spot { x: 6500, y: 200 }, Spot { x: 6500, y: 200 })
  watch_anyone(tab)
  scrub(tab, 450)
  tab.click("Zoom in")
  tab.click("Clear")
  tab.click("Journal")
  wait(3s)
  before = spot_clicked(tab)
  expect before.x > 5000
  tab.click("Include Ferns, summer, year 2")
  wait(400ms)
  expect spot_clicked(tab) == before
}
