import ../helpers/lenses { lens_of }

fn is_at(lens: Lens, x: F32, y: F32, spot: Spot) -> Bool {
  lens.spot_under(vec2(x, y)) is some(found) and found.distance_to(spot) <= 2
}

test "a wide window shows all of the land, under a sky that can't be painted" {
  lens = lens_of(each(960, 1440), 500)
  expect is_at(lens, 0, 160.1, Spot { x: 0, y: 0 })
  expect is_at(lens, lens.size.x, 500, Spot { x: 9599, y: 3599 })
  expect lens.spot_under(vec2(300, 159)) is none
  expect lens.spot_under(vec2(300, 501)) is none and lens.spot_under(vec2(-1, 300)) is none
}

test "zooming keeps the same ground under the pointer" {
  var lens = lens_of(960, 500)
  lens.follow(Motion { x: 240.0, y: 330.0, scale: 3.0 })
  expect is_at(lens, 240, 330, Spot { x: 2400, y: 1800 })
  expect is_at(lens, 540, 330, Spot { x: 3400, y: 1800 })
}

test "a phone pans along the land, and stops at its end" {
  var lens = lens_of(310, 620)
  expect is_at(lens, 310, 620, Spot { x: 3100, y: 3599 })
  lens.follow(Motion { x: 0.0, y: 0.0, dx: -5000.0, dy: -5000.0 })
  expect is_at(lens, 0, 620, Spot { x: 6500, y: 3599 })
}

test "a zoomed view drifts to a place, and a whole one stays put" {
  var lens = lens_of(960, 500)
  lens.drift_toward(vec2(70, 18 * lens.tilt()), 1)
  expect is_at(lens, 480, 330, Spot { x: 4800, y: 1800 })
  lens.follow(Motion { x: 0.0, y: 0.0, scale: 3.0 })
  lens.drift_toward(vec2(70, 18 * lens.tilt()), 1)
  expect is_at(lens, 480, 250, Spot { x: 7000, y: 1800 })
}

fn shows_all(lens: Lens) -> Bool {
  is_at(lens, 0, lens.size.y * 0.3201, Spot { x: 0, y: 0 })
    and is_at(lens, lens.size.x, lens.size.y, Spot { x: 9599, y: 3599 })
}

test "a phone zooms out to all of the land and no further, and keeps it as its window changes" {
  var lens = lens_of(310, 620)
  lens.follow(Motion { x: 100.0, y: 500.0, scale: each(1.0, 4.0) })
  lens.follow(Motion { x: 100.0, y: 400.0, scale: each(0.0, 0.05) })
  expect shows_all(lens) and lens.zoom == lens.least_zoom()
  for height in [680, 560, 150] {
    lens.resize(vec2(310, F32(height)))
    expect shows_all(lens)
  }
}

test "a phone's pinch keeps the same ground under the fingers, out to the whole land and in again" {
  var lens = lens_of(310, 620)
  lens.follow(Motion { x: 0.0, y: 0.0, dx: -325.0 })
  for scale in [0.8, 0.5, 0.1, 2.0, 4.0, 0.3] {
    lens.follow(Motion { x: 155.0, y: 409.2, scale })
    expect is_at(lens, 155, 409.2, Spot { x: 4800, y: 1800 })
  }
}
