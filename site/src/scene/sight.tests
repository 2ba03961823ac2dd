import ../helpers/lenses { lens_of }
import ../rules/grid { Spot }

fn standing_at(spot: Spot, lens: Lens) -> Subject {
  foot = vec2(F32(spot.x), F32(spot.y) * lens.tilt()) / 100
  Subject { foot, extent: Box { low: vec2(-1.5, -1), high: vec2(1.5, 0.6) }, stride: Vec2.zero() }
}

// Whether the animal is all on the canvas and under nothing, with so many pixels to spare.
fn is_in_sight(lens: Lens, subject: Subject, covers: [Box], spare: F32) -> Bool {
  low = lens.point_of(subject.foot + subject.extent.low) - spare
  high = lens.point_of(subject.foot + subject.extent.high) + spare
  low.x >= 0
    and low.y >= 0
    and high.x <= lens.size.x
    and high.y <= lens.size.y
    and covers.all(
      cover => high.x <= cover.low.x
        or cover.high.x <= low.x
        or high.y <= cover.low.y
        or cover.high.y <= low.y
    )
}

const card = Box { low: vec2(72, 54), high: vec2(382, 238) }

test "the animal goes to the middle, or else to the nearest place that's clear" {
  var lens = lens_of(390, 370, zoom: 4.0)
  subject = standing_at(Spot { x: 4800, y: 1800 }, lens)
  follow(edit lens, subject, Covers {}, 1)
  expect (lens.point_of(subject.foot) - vec2(195, 185)).length() < 0.1

  // The animal is 24 pixels tall.
  follow(edit lens, subject, Covers { solid: [card] }, 1)
  expect (lens.point_of(subject.foot) - vec2(195, 238 + 24 + margin)).length() < 0.5
}

test "where the land's edge bars the nearest clear place, the animal goes to another" {
  var lens = lens_of(390, 370, zoom: 4.0)
  subject = standing_at(Spot { x: 9000, y: 3400 }, lens)
  zoom_buttons = Box { low: vec2(0, 238), high: vec2(300, 370) }
  follow(edit lens, subject, Covers { solid: [card, zoom_buttons] }, 1)
  expect is_in_sight(lens, subject, [card, zoom_buttons], 0)
}

test "the animal keeps out from behind the caption, unless that's the only place for it" {
  var lens = lens_of(390, 370, zoom: 4.0)
  subject = standing_at(Spot { x: 4800, y: 1800 }, lens)
  caption = Box { low: vec2(0, 238), high: vec2(390, 300) }
  follow(edit lens, subject, Covers { solid: [card], words: [caption] }, 1)
  expect is_in_sight(lens, subject, [card, caption], 0)
  follow(
    edit lens,
    subject,
    Covers { solid: [card], words: [Box { low: vec2(0, 0), high: lens.size }] },
    1,
  )
  expect is_in_sight(lens, subject, [card], 0)
}

test "an animal that's partly beyond the near edge is followed without a twitch" {
  var lens = lens_of(1366, 657, zoom: 5.0)
  for y in 3550..3600 {
    for x in 4000..4040 {
      subject = standing_at(Spot { x, y }, lens)
      follow(edit lens, subject, Covers { solid: [card] }, 1)
      expect (lens.point_of(subject.foot).x - 683).abs() < 1
    }
  }
}

test "a picture that has had no height can still follow" {
  var lens = lens_of(each(0, 300, 4000), 0, zoom: 5.0)
  for size in [lens.size, vec2(390, 370)] {
    lens.resize(size)
    follow(edit lens, standing_at(Spot { x: 4800, y: 1800 }, lens), Covers { solid: [card] }, 1)
  }

  expect is_in_sight(lens, standing_at(Spot { x: 4800, y: 1800 }, lens), [card], 0)
}

type Pixels = Int where 0 <= it <= 400
type Zoom = Int where 1 <= it <= 5
data Panel { x: Pixels, y: Pixels, width: Pixels, height: Pixels }
type Panels = List<Panel> where it.size <= 4

fn Panel.box(self) -> Box {
  low = vec2(F32(@x), F32(@y))
  Box { low, high: low + vec2(F32(@width), F32(@height)) }
}

test "if any pan would show the animal, the view settles on one that does" (
  spot: Spot,
  zoom: Zoom,
  panels: Panels,
  caption: Panel,
  is_upright: Bool,
) {
  (width, height): (F32, F32) = if is_upright { (390, 370) } else { (667, 276) }
  var lens = lens_of(width, height, zoom: F64(zoom))
  (subject, covers) = (standing_at(spot, lens), panels.map(panel => panel.box()))
  for _ in 0..60 {
    follow(edit lens, subject, Covers { solid: covers, words: [caption.box()] }, 0.2)
  }

  if is_in_sight(lens, subject, covers, 0) { return }
  for x in 0..=667 by 15 {
    for y in 0..=370 by 15 {
      lens.shift(subject.foot - lens.under(vec2(F32(x), F32(y))))
      expect not is_in_sight(lens, subject, covers, margin)
    }
  }
}

test "a walker that's in sight stays there in every frame, at any pace and either way" {
  var lens = lens_of(667, 276, zoom: 4.0)
  beside: List<Box> = [Box { low: vec2(233, 54), high: vec2(543, 272) }]
  var subject = standing_at(Spot { x: 4800, y: 1800 }, lens)
  follow(edit lens, subject, Covers { solid: beside }, 1)
  subject.stride = vec2(each(-0.8, -0.08, 0.08, 0.8), 0)
  for _ in 0..40 {
    subject.foot += subject.stride
    follow(edit lens, subject, Covers { solid: beside }, 0.05)
    expect is_in_sight(lens, subject, beside, 0)
  }
}
