// These open the page on a GPU and look at the picture. They work out where things should be from
// the rules, and not from the drawing code.
import test_tabs { BrowserTab, TestColor }
import ../helpers/pixels {
  any_near, brightness, color_on, colors_over, count_across, is_fern_green, is_stone, look,
}
import ../helpers/tabs { canvas, open_at, scrub }
import ../helpers/worlds { loners, second_year, world_at }
import ../rules/animal { Species }
import ../rules/grid { Spot }

with test_tabs

// A place between the ridge and the river where nothing has walked or lain.
fn untouched_ground(world: World) -> Spot {
  ground = world.ground
  cell = List
    .filled_by(20, k => (k + 15) * grid.columns + 51)
    .first_where(
      cell => grid.cells_around(grid.center_of(cell), 200)
        .all(near => ground.wear(near) == 0 and ground.bedded[near] == 0)
    )
  grid.center_of(cell else panic("it's all trampled"))
}

// ## The sky

fn sky_column(tab: BrowserTab, x: F64) -> List<TestColor> {
  List.filled_by(10, k => tab.color_at(canvas, x, 10.0 + F64(k) * 10.0))
}

fn is_aurora_green(color: TestColor) -> Bool { color.g > color.r + 50 and color.g > color.b + 15 }

test "midwinter has southern lights over dark snow, and the sun over green pasture" {
  set_time_limit(480s)
  tab = open_at(450)
  look(tab)
  expect [100.0, 250.0, 400.0].any(x => sky_column(tab, x).any(is_aurora_green))
  expect not sky_column(tab, 930.0).any(is_aurora_green)
  expect brightness(color_on(tab, Spot { x: 8700, y: 0 }, raised: 37.0)) > 245
  (snow, pasture) = (
    color_on(tab, untouched_ground(world_at(second_year + 450))),
    color_on(tab, Spot { x: 9550, y: 1800 }),
  )
  expect snow.b > snow.r + 30 and 50 < brightness(snow) < 120
  expect pasture.g > pasture.b + 50
  expect tab.browser_messages().is_empty()
}

test "midsummer has a blue sky over the pole, and an open river" {
  set_time_limit(480s)
  tab = open_at(90)
  look(tab)
  expect sky_column(tab, 100.0).all(color => brightness(color) > 130 and not is_aurora_green(color))
  river = color_on(tab, Spot { x: 5750, y: 850 })
  expect river.b > river.r + 25
}

test "snow falls in the night, and pterosaurs fly over the sun" {
  set_time_limit(480s)
  tab = open_at(450)
  look(tab)
  flakes =
    [300.0, 303.0, 450.0, 453.0].sum(y => count_across(tab, 470, 550, y, color => color.r > 130))
  expect 0 < flakes < 30
  wings = [58.0, 62.0, 66.0, 70.0].sum(
    y => count_across(tab, 780, 830, y, color => brightness(color) < 110)
  )
  expect 0 < wings < 30
}

// ## The animals

fn is_amber(color: TestColor) -> Bool { color.r > 170 and color.r > color.g + 45 and color.b < 85 }

fn is_teal(color: TestColor) -> Bool {
  color.g > color.r + 60 and color.b > color.r + 60 and color.g > 150
}

test "each kind of animal is drawn where it is, amber if it walks and teal if it stays" {
  set_time_limit(480s)
  (tab, world) = (open_at(290), world_at(second_year + 290))
  look(tab)
  for species in Species.all {
    // A tree may stand in front of one of the three.
    walkers = loners(world, species, :walk).map(one => colors_over(tab, one.at))
    stayers = loners(world, species, :stay).map(one => colors_over(tab, one.at))
    expect walkers.count(colors => colors.any(is_amber) and not colors.any(is_teal)) >= 2
    expect stayers.count(colors => colors.any(is_teal) and not colors.any(is_amber)) >= 2
  }
}

test "scrubbing away and back shows the very same animals in the same places" {
  set_time_limit(480s)
  (tab, world) = (open_at(320), world_at(second_year + 320))
  spots = world.animals[..30].map(one => one.at)
  look(tab)
  before = spots.map(spot => color_on(tab, spot, raised: 5.0))
  scrub(tab, 600)
  look(tab)
  expect spots.map(spot => color_on(tab, spot, raised: 5.0)) != before
  scrub(tab, 320)
  look(tab)
  expect spots.map(spot => color_on(tab, spot, raised: 5.0)) == before
}

test "a ripple spreads from an animal that has just chosen to stay" {
  set_time_limit(480s)
  (tab, world) = (open_at(230), world_at(second_year + 230))
  fresh = world.animals.filter(
    one => one.phase.plan == :stay and one.ticks_since_choosing(world.tick) <= 2
  )
  look(tab)
  expect fresh.any(one => colors_over(tab, Spot.near(one.at.x, one.at.y + 130))[..9].any(is_teal))
}

// ## The land

fn is_bone_white(color: TestColor) -> Bool { color.r > 225 and color.g > 215 and color.b > 180 }

test "summer shows fern beds, crags, trees and last winter's bones" {
  set_time_limit(480s)
  (tab, world) = (open_at(10), world_at(second_year + 10))
  look(tab)
  (bed, ridge, heath) =
    (Spot { x: 5050, y: 950 }, Spot { x: 4000, y: 2500 }, untouched_ground(world))
  expect any_near(tab, bed, is_fern_green) and not any_near(tab, heath, is_fern_green)
  expect any_near(tab, ridge, is_stone) and not any_near(tab, heath, is_stone)

  // Only trees reach this far above the horizon with a color that's greener than it's blue.
  skyline = List.filled_by(40, k => color_on(tab, Spot.near(k * 80, 0), raised: 28.0))
  expect skyline.count(color => color.g > color.b + 15) >= 4

  // Bones fade with time, and those in a bed are soon hidden by its ferns.
  in_view = world.bones.filter(
    bones => world.tick - bones.died < 140 and world.ground.soil[bones.at.cell()] < 55
  )
  expect in_view.any(bones => any_near(tab, bones.at, is_bone_white))
  expect not any_near(tab, heath, is_bone_white)
}

// The places where a mark on the ground is deepest.
fn deepest(marks: [u16], is_wanted: fn(Int) -> Bool) -> List<Spot> {
  cells =
    List.filled_by(grid.cell_count, cell => cell).filter(cell => is_wanted(grid.column_of(cell)))
  cells.sorted_by(cell => -Int(marks[cell]))[..9].map(cell => grid.center_of(cell))
}

test "roads show brown in the snow, and refuges glow green and gold" {
  set_time_limit(480s)
  (tab, ground) = (open_at(450), world_at(second_year + 450).ground)
  look(tab)

  // No crag or fern bed stands in front of this stretch.
  roads = deepest(ground.trodden, column => 53 <= column <= 55).map(spot => color_on(tab, spot))
  expect roads.count(color => color.r > color.g + 25 and color.g > color.b) >= 7

  // The animals that made a refuge lie on much of it.
  refuges = deepest(ground.bedded, column => column < 35)
  expect refuges.count(
    spot => any_near(tab, spot, color => color.g > color.b + 50 and color.g > 110)
  ) >= 7
}
