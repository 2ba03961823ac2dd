import shading { vec2 }
import vectors
import ./rules/land { Brush, Dab, Land }

test "a stroke has no gaps, and ends near the pointer" (from: Spot, to: Spot) {
  var last = from
  for spot in dabs_between(from, to) {
    expect last.distance_to(spot) <= spacing + 3
    last = spot
  }

  expect last.distance_to(to) <= spacing + 3
}

expect dabs_between(Spot { x: 5, y: 5 }, Spot { x: 5, y: 5 }).is_empty()

fn dabs_of_tap(press: Vec2, lift: Vec2) -> List<Spot> {
  var stroke = Stroke.new(press)
  stroke.drag_to(lift)
  stroke.lift_at(lift, true)
  stroke.take_dabs()
}

test "a finger's tap is dabbed where it lifts, or else on its way to the horizon" {
  expect dabs_of_tap(vec2(500, 90), vec2(540, 20)) == [Spot { x: 540, y: 20 }]
  expect dabs_of_tap(vec2(500, 90), vec2(740, 220)) == [Spot { x: 740, y: 220 }]
  expect dabs_of_tap(vec2(500, 20), vec2(540, -20)).last() == Spot { x: 520, y: 0 }
  expect dabs_of_tap(vec2(500, -20), vec2(540, 20)) == [Spot { x: 520, y: 0 }]
  expect dabs_of_tap(vec2(500, -20), vec2(540, -0.5)).is_empty()
}

test "a stroke along the horizon is dabbed, but not one just above it or past a corner" {
  expect draw(place(0, 0), [], [:jump(600, 0)]).dabs.size == 11
  expect draw(place(0, -1), [], [:jump(600, -1)]).dabs.is_empty()
  expect draw(place(-300, 100), [], [:jump(100, -300)]).dabs.is_empty()
}

// Each dab takes room in storage, and is painted again whenever its tick is lived again.
test "a stroke isn't dabbed at every move, or more often for its speed" {
  pace = each(5, 25, 40, 75)
  drawn = draw(place(500, each(-10, 10)), [], List.filled(3000 / pace, Move.creep(0, pace)))
  expect 50 <= drawn.dabs.size <= 60
}

// ## Any stroke, on the land or off it

type Place = vectors.Vec2<F64>
type FarAlong = Int where -3000 <= it <= 12_600
type FarAcross = Int where -3000 <= it <= 6600
type Short = Int where -80 <= it <= 80
type Tiny = Int where -15 <= it <= 15

type Move = jump(FarAlong, FarAcross) | creep(Short, Short)
type Moves = List<Move> where it.size <= 8
type Wavers = List<(Tiny, Tiny)> where it.size <= 3

// The pointer's positions, and the dabs that they gave.
data Drawn { path: List<Place>, dabs: List<Spot> = [] }

fn place(x: Int, y: Int) -> Place { Place { x: F64(x), y: F64(y) } }

fn path_of(press: Place, wavers: [(Slip, Slip)], moves: [Move]) -> List<Place> {
  var path: List<Place> = [press]
  for (x, y) in wavers { path.push(press + place(x, y)) }
  for move in moves {
    next = match move {
      :jump(x, y) => place(x, y)
      :creep(x, y) => path[path.size - 1] + place(x, y)
    }

    path.push(next)
  }

  path
}

// The last move is only heard of as the pointer lifts.
fn draw(press: Place, wavers: [(Slip, Slip)], moves: [Move]) -> Drawn {
  path = path_of(press, wavers, moves)
  var stroke = Stroke.new(press.to_f32()), drawn = Drawn { path }
  for k, at in path {
    if k == path.size - 1 {
      stroke.lift_at(at.to_f32(), false)
    } else if k > 0 {
      stroke.drag_to(at.to_f32())
    }

    drawn.dabs.append(stroke.take_dabs())
  }

  drawn
}

fn is_within(margin: F64, at: Place) -> Bool {
  -margin <= at.x <= 9600.0 + margin and -margin <= at.y <= 3600.0 + margin
}

// The points of each move that are within a margin of the land, found by walking it pace by pace.
fn Drawn.stretches(self, margin: F64) -> List<List<Place>> {
  List
    .filled_by(@path.size, k => {
      (from, to) = (@path[max(k - 1, 0)], @path[k])
      paces = (to - from).length().to_int_clamped(0, 99_999) + 1
      List
        .filled_by(paces + 1, gone => from.mix(to, F64(gone) / F64(paces)))
        .filter(at => is_within(margin, at))
    })
    .filter(points => not points.is_empty())
}

fn Drawn.has_dab_within(self, paces: F64, at: Place) -> Bool {
  @dabs.any(dab => (place(dab.x, dab.y) - at).length() <= paces)
}

fn is_beside(stretch: [Place], paces: F64, dab: Spot) -> Bool {
  (from, to, at) = (stretch[0], stretch[stretch.size - 1], place(dab.x, dab.y))
  share = (at - from).dot(to - from) / max((to - from).length_squared(), 0.001)
  (at - from.mix(to, share.clamp(0.0, 1.0))).length() <= paces
}

// The narrowest brush reaches 130 paces.
test "all of a path that's on the land is dabbed, right up to its edges" (
  x: FarAlong,
  y: FarAcross,
  wavers: Wavers,
  moves: Moves,
) {
  drawn = draw(place(x, y), wavers.map(((right, down)) => (Slip(right), Slip(down))), moves)
  for stretch in drawn.stretches(-0.25) {
    for k in 0..stretch.size by 10 { expect drawn.has_dab_within(75.0, stretch[k]) }
  }

  for k in 1..drawn.path.size {
    (from, to) = (drawn.path[k - 1], drawn.path[k])
    if (from.y < 0.0) == (to.y < 0.0) { continue }
    crossing = from.mix(to, from.y / (from.y - to.y))
    if 1.0 <= crossing.x <= 9599.0 { expect drawn.has_dab_within(2.0, crossing) }
  }
}

// Dabs are rounded to whole paces, by up to three each way at the land's far edges.
test "nothing is dabbed but the part of a path that's on the land" (
  x: FarAlong,
  y: FarAcross,
  wavers: Slips,
  moves: Moves,
) {
  drawn = draw(place(x, y), wavers, moves)
  stretches = drawn.stretches(2.0)
  for dab in drawn.dabs {
    expect stretches.any(stretch => is_beside(stretch, 4.25, dab))
  }
}

// ## The cells under a stroke

// Paints the dabs on ground that shows no such brush yet.
fn Drawn.painted_cells(self, brush: Brush) -> Set<grid.Cell> {
  var ground = Land {
    terrain: List.filled(grid.cell_count, if brush == :crags { :open } else { :crag }),
  }

  before = copy ground
  for at in @dabs { ground.paint(Dab { brush, at }) }
  Set.of(
    List
      .filled_by(grid.cell_count, cell => grid.Cell(cell))
      .filter(
        cell => ground.terrain[cell] != before.terrain[cell]
          or ground.soil[cell] != before.soil[cell]
      )
  )
}

// Each pace of the path that's within a margin of the land.
fn Drawn.spots(self, margin: F64) -> List<Spot> {
  @stretches(margin)
    .flat_map(points => points.map(at => Spot.near(at.x.to_int_clamped(), at.y.to_int_clamped())))
}

fn Drawn.bare_cells(self, brush: Brush) -> List<grid.Cell> {
  painted = @painted_cells(brush)
  @spots(-0.25).map(spot => spot.cell()).filter(cell => not painted.has(cell))
}

// A finger may waver by ten pixels and still be a tap, which in a small window is this many paces.
type Slip = Int where -250 <= it <= 250
type Slips = List<(Slip, Slip)> where it.size <= 3

test "every cell that a path passes over is painted, by any brush" (
  x: FarAlong,
  y: FarAcross,
  wavers: Slips,
  moves: Moves,
  brush: Brush,
) {
  expect draw(place(x, y), wavers, moves).bare_cells(brush).is_empty()
}

type Turns = List<(Short, Short, Bool)> where it.size <= 6

// These start on the land and mostly stay there, and mix short slides with brisk moves.
test "a stroke paints every cell under its path, and none beyond its brush's reach from there" (
  press: Spot,
  wavers: Slips,
  turns: Turns,
  brush: Brush,
) {
  var at = (Int(press.x), Int(press.y)), moves = List<Move>()
  for (right, down, is_brisk) in turns {
    scale = if is_brisk { 12 } else { 1 }
    at = (at.0 + right * scale, at.1 + down * scale)
    moves.push(:jump(at.0.clamp(-3000, 12_600), at.1.clamp(-3000, 6600)))
  }

  drawn = draw(place(press.x, press.y), wavers, moves)
  expect drawn.bare_cells(brush).is_empty()

  // The dab and the path are both rounded to whole paces, which can part them by three.
  path = drawn.spots(2.0)
  for cell in drawn.painted_cells(brush) {
    expect path.any(spot => spot.distance_to(grid.center_of(cell)) <= brush.radius + 3)
  }
}

// Generated paths almost never turn just so. These cut across a corner of the cell at (1050, 1050),
// after a first move that's too short for a dab.
test "a sharp turn that grazes a cell's corner still raises a crag there" {
  (right, down) = (each(-1, 1), each(-1, 1))
  for aside in 0..=60 by 3 {
    for lag in 30..=43 {
      (x, y) = (1050 + right * (48 - aside), 1050 + down * (48 + aside))
      turn = [Move.jump(x, y), :jump(x + right * 900, y - down * 900)]
      expect draw(place(x + right * lag, y + down * lag), [], turn).bare_cells(:crags).is_empty()
    }
  }
}

test "a press that wavers one way and is then dragged the other raises crags under both" {
  expect draw(place(1010, 1050), [(110, 0)], [:jump(500, 1050)]).bare_cells(:crags).is_empty()
}

// The columns of each row that a stroke raises crags in, from y = 1200 to y = 3100.
fn Drawn.columns_raised(self) -> List<List<Int>> {
  var ground = Land {}
  for at in @dabs { ground.paint(Dab { brush: :crags, at }) }
  List.filled_by(19, k => {
    row = ground.terrain[(12 + k) * grid.columns..]
    List.filled_by(grid.columns, column => column).filter(column => row[column] == :crag)
  })
}

test "a wall that starts with a slide or a waver to the right is no wider on its left" {
  down = Move.jump(5010, 3050)
  drawn = each(
    draw(place(4960, 1050), [], [:jump(5010, 1050), down]),
    draw(place(4930, 1050), [(80, 0)], [down]),
  )
  expect drawn.columns_raised().all(columns => columns == [49, 50])
}

// Animals step along the land or across it, and never both at once.
fn has_a_way_north(ground: Land) -> Bool {
  var reached = Set.of([0]), frontier: List<Int> = [0]
  while frontier.pop() is some(cell) {
    if grid.column_of(cell) == grid.columns - 1 { return true }
    for (right, down) in [(1, 0), (-1, 0), (0, 1), (0, -1)] {
      next = grid.cell_at(grid.column_of(cell) + right, grid.row_of(cell) + down) else continue
      if ground.terrain[next] == :crag or reached.has(next) { continue }
      reached.add(next)
      frontier.push(next)
    }
  }

  false
}

type Inland = Int where 300 <= it <= 9300
type Beyond = Int where 1 <= it <= 3000
type Bends = List<(Inland, FarAcross)> where it.size <= 5

expect has_a_way_north(Land {})

test "crags drawn between the sky and the bottom of the picture leave no way north" (
  top: (Inland, Beyond),
  bends: Bends,
  bottom: Inland,
  is_upward: Bool,
) {
  var path: List<(Inland, FarAcross)> = [(top.0, -top.1)]
  path.extend(bends)
  path.push((bottom, 3599))
  if is_upward { path.reverse() }
  var ground = Land {}
  drawn = draw(place(path[0].0, path[0].1), [], path[1..].map(((x, y)) => Move.jump(x, y)))
  for at in drawn.dabs { ground.paint(Dab { brush: :crags, at }) }
  expect not has_a_way_north(ground)
}
