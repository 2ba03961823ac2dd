// The ground: what it's made of, how well ferns grow in it, and the marks that animals leave on it.
import ./choice { Percent }
import ./grid { Cell, Spot, cell_count, cell_paces }

pub type Terrain = open | water | crag

// The polar forest lies south of this column, and the sunlit pasture starts at the other.
pub const forest_edge = 35
pub const pasture_edge = 76

// A mark on the ground is at most this deep.
pub const deepest_mark = 4000

// `soil` runs from 0 to 100, which is a fern bed, and `ordinary_soil` is what it is with no bed on
// it. `trodden` is worn by migrating feet, and `bedded` by animals that shelter through the night.
pub data Land {
  terrain: List<Terrain> = List.filled(cell_count, Terrain.open),
  soil: List<u8> = List.filled(cell_count, u8(0)),
  ordinary_soil: List<u8> = List.filled(cell_count, u8(0)),
  trodden: List<u16> = List.filled(cell_count, u16(0)),
  bedded: List<u16> = List.filled(cell_count, u16(0)),
} where terrain.size == soil.size == ordinary_soil.size == trodden.size == bedded.size == cell_count

pub table Brush | radius: Int {
  ferns         | 240
  crags         | 130
  water         | 170
  clear         | 210
}

// One touch of a brush.
pub data Dab { brush: Brush, at: Spot }

pub spec fn Dab.reaches(self, cell: Cell) -> Bool {
  grid.center_of(cell).distance_to(@at) <= @brush.radius
}

// Any brush paints the cell of every place that's within 60 paces of its dab.
pub proof fn paints_nearby_cells(dab: Dab, place: Spot) {
  require place.distance_to(dab.at) <= 60
  claim dab.reaches(place.cell())
}

// Whether a cell shows a brush's work. Ferns move no crag or water and spoil no soil, crags and
// water leave the soil under them, and Clear leaves ordinary ground.
spec fn Land.is_painted(self, cell: Cell, before: Land, brush: Brush) -> Bool {
  (terrain, soil) = (@terrain[cell], @soil[cell])
  match brush {
    :ferns => terrain == before.terrain[cell] and soil >= max(before.soil[cell], 70)
    :crags => terrain == :crag and soil == before.soil[cell]
    :water => terrain == :water and soil == before.soil[cell]
    :clear => terrain == :open and soil == before.ordinary_soil[cell]
  }
}

// Every cell in a dab's reach is painted, and no other. No brush touches a road or a refuge, or
// changes what's ordinary.
pub spec fn Land.is_painting_of(self, before: Land, dab: Dab) -> Bool {
  self == Land { ..before, terrain: @terrain, soil: @soil } and every cell: Cell {
    if dab.reaches(cell) {
      @is_painted(cell, before, dab.brush)
    } else {
      @terrain[cell] == before.terrain[cell] and @soil[cell] == before.soil[cell]
    }
  }
}

// A brush changes only the ground. Standing ferns wait under rock or water until it's cleared.
pub fn Land.paint(edit self, dab: Dab) {
  claim @is_painting_of(old self, dab)

  cells = grid.cells_around(dab.at, dab.brush.radius)
  for done, cell in cells {
    invariant every other: Cell {
      if cells[..done].has(other) {
        @is_painted(other, old self, dab.brush)
      } else {
        @terrain[other] == old @terrain[other] and @soil[other] == old @soil[other]
      }
    }

    match dab.brush {
      :ferns => {
        richness = 130 - 60 * grid.center_of(cell).distance_to(dab.at) / dab.brush.radius
        @soil[cell] = max(@soil[cell], u8(min(richness, 100)))
      }
      :crags => @terrain[cell] = :crag
      :water => @terrain[cell] = :water
      :clear => (@terrain[cell], @soil[cell]) = (:open, @ordinary_soil[cell])
    }
  }
}

pub fn Land.has_crag_beside(self, cell: Cell) -> Bool {
  grid.cells_around(grid.center_of(cell), 150).any(near => @terrain[near] == :crag)
}

// ## Ferns

// The most energy that a cell's ferns grow to hold. Only a bed's stand taller than deep snow.
pub fn Land.fern_limit(self, cell: Cell) -> Int {
  soil = Int(@soil[cell])
  if @terrain[cell] == :open { soil * 80 + soil * soil * soil / 100 } else { 0 }
}

// How much a cell's ferns grow in so many ticks. They grow badly on a road.
pub fn Land.growth(self, cell: Cell, ferns: Size, light: Percent, ticks: u8) -> Size {
  claim if light == 0 { result == 0 }

  vigor = Int(@soil[cell]) * (100 - @wear(cell) * 3 / 4) / 100
  max(min(vigor * light * ticks / 125, @fern_limit(cell) - ferns), 0)
}

// The part of a cell's ferns that an animal can get at.
pub fn Land.within_reach(self, cell: Cell, ferns: Size, snow: Percent) -> Size {
  if @terrain[cell] == :open { max(ferns - snow * 50, 0) } else { 0 }
}

// ## Marks

// How much of a road a cell is.
pub fn Land.wear(self, cell: Cell) -> Percent { min(Int(@trodden[cell]) * 100 / deepest_mark, 100) }

pub fn Land.tread(edit self, at: Spot, depth: Int) { press(edit @trodden, at, depth) }

pub fn Land.bed_down(edit self, at: Spot, depth: Int) { press(edit @bedded, at, depth) }

// A mark is shared by the four nearest cells, so that a slanting road has no stairs in it.
fn press(edit marks: [u16], at: Spot, depth: Int) {
  corner = Spot.near(at.x - cell_paces / 2, at.y - cell_paces / 2)
  for down in 0..2 {
    for right in 0..2 {
      cell = grid.cell_at(corner.column() + right, corner.y / cell_paces + down) else continue
      center = grid.center_of(cell)
      along = max(cell_paces - (center.x - at.x).abs(), 0)
      across = max(cell_paces - (center.y - at.y).abs(), 0)
      share = depth * along * across / (cell_paces * cell_paces)
      marks[cell] = u16(min(marks[cell] + share, deepest_mark))
    }
  }
}

// Roads grow over in a year or two, and beds are lost in a few weeks.
pub fn Land.heal(edit self, cell: Cell, light: Percent) {
  if light > 0 { @trodden[cell] -= @trodden[cell].ceil_div(160) }
  @bedded[cell] -= @bedded[cell].ceil_div(24)
}
