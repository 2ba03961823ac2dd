const start = Spot { x: 1050, y: 1050 }
const far_north = Spot { x: 9000, y: 1050 }

fn walker() -> Animal {
  Animal { ..Animal.adult(1, :muttaburrasaurus, 0, start), size: 50 }
}

test "a walker turns toward its goal, and stops on it" {
  var animal = walker()
  expect walk(edit animal, far_north, 50, Land {}) == 34
  expect animal.at == Spot { x: 1100, y: 1050 } and animal.faces_north
  _ = walk(edit animal, Spot { x: 1080, y: 1050 }, 50, Land {})
  expect animal.at.x == 1080 and not animal.faces_north
}

test "a road is cheaper than open ground, and water is slower and dearer" {
  var road = Land {}, lake = Land {}, on_road = walker(), in_lake = walker()
  road.tread(start, land.deepest_mark)
  lake.terrain[start.cell()] = :water
  expect walk(edit on_road, far_north, 50, road) == 23
  expect walk(edit in_lake, far_north, 50, lake) == 85 and in_lake.at.x == 1075
}

test "a walker stops at a crag, but climbs off one that rose under it" {
  var ground = Land {}, animal = walker()
  ground.terrain[start.cell()] = :crag
  for row in 0..grid.rows { ground.terrain[row * grid.columns + 13] = :crag }
  for _ in 0..20 { _ = walk(edit animal, far_north, 50, ground) }
  expect animal.at.column() == 12
}
