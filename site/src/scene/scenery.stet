// What stands on each cell of the land. A cell's own luck places things, so they never move.
import shading { Vec2, mix, random, saturate, smoothstep, vec2 }
import ../rules/grid { Cell, cell_count }
import ../rules/land { forest_edge, pasture_edge }
import ../rules/lifetime { Bones, bones_last }
import ../rules/world { World }
import ./air { Air }
import ./dinosaur
import ./figures { Figure }
import ./plants { Plant }
import ./stones { Crag, Skeleton }

pub fn of(world: World, air: Air) -> List<Figure> {
  var figures = List<Figure>()
  for cell in 0..cell_count {
    match world.ground.terrain[cell] {
      :crag => figures.push(:crag(crag_on(cell, air)))
      :open => {
        if fern_on(cell, world, air) is some(fern) { figures.push(:plant(fern)) }
        if tree_on(cell, world, air) is some(tree) { figures.push(:plant(tree)) }
      }
      :water => {}
    }
  }

  for bones in world.bones { figures.push(:skeleton(skeleton_of(bones, world.tick, air))) }
  figures
}

// One of a cell's own numbers from 0 to 1.
fn luck(cell: Cell, which: Int) -> F32 { random(cell * 8 + which) }

fn foot_on(cell: Cell, scatter: F32, air: Air) -> Vec2 {
  air.place_of(grid.center_of(cell)) + (vec2(luck(cell, 0), luck(cell, 1)) - 0.5) * scatter
}

fn crag_on(cell: Cell, air: Air) -> Crag {
  Crag {
    foot: foot_on(cell, 0.5, air) + vec2(0, 0.3),
    height: 1.4 + luck(cell, 2).powi(2) * 2,
    quirk: luck(cell, 3),
  }
}

// A fern's height follows the food that an animal could get from it, so grazing and snow both show.
// Every cell of a bed has one, whose tips stand out of the snow. Poorer ground has only a few.
fn fern_on(cell: Cell, world: World, air: Air) -> Plant? {
  soil = F32(world.ground.soil[cell]) / 100

  // A bed that's been cleared stops growing, but its ferns stand until they're eaten.
  lushness =
    max(smoothstep(0.55, 0.75, soil), smoothstep(7000, 11_000, F32(world.ledger.ferns[cell])))
  if luck(cell, 4) > 0.06 + soil * 0.9 + lushness { return none }
  foot = foot_on(cell, 0.9, air)
  snow = (air.snow * (1 - air.day(foot.x)) * 100).to_int_clamped(0, 100)
  food = world.ground.within_reach(cell, world.ledger.ferns[cell], snow)
  showing = mix(F32(food), F32(world.ledger.ferns[cell]), lushness * 0.35)
  flattened = F32(world.ground.wear(cell)) / 100
  height =
    (showing / 8000).sqrt() * mix(0.8, 1.15, luck(cell, 2)) * (1 - flattened * (1 - lushness * 0.7))
  if height < 0.2 { return none }
  Plant { kind: :fern, foot, height, quirk: luck(cell, 3), lushness }
}

// Trees are only scenery. The forest is thickest at the back and toward the pole, where it hides
// fewest animals.
fn tree_on(cell: Cell, world: World, air: Air) -> Plant? {
  (column, row) = (grid.column_of(cell), grid.row_of(cell))
  if world.ground.soil[cell] > 55 { return none }
  in_forest = smoothstep(F32(forest_edge + 6), F32(forest_edge - 8), F32(column))
  at_rim = smoothstep(3, 0, F32(row)) + smoothstep(3, 0, F32(column)) * 0.4
  chance = if column >= pasture_edge { 0.03 } else { 0.003 + in_forest * (0.035 + at_rim * 0.35) }
  if luck(cell, 5) > chance { return none }
  kind: plants.Kind = if column > forest_edge + 14 {
    :cycad
  } else if luck(cell, 6) < 0.3 {
    :ginkgo
  } else {
    :conifer
  }

  tallest: F32 = if kind == :cycad { 3.2 } else { 6.2 }
  Plant {
    kind,
    foot: foot_on(cell, 0.8, air),
    height: tallest * mix(0.6, 1, luck(cell, 7)),
    quirk: luck(cell, 3),
  }
}

fn skeleton_of(bones: Bones, tick: Int, air: Air) -> Skeleton {
  Skeleton {
    foot: air.place_of(bones.at),
    scale: dinosaur.scale_of(bones.size),
    facing: if bones.died % 2 == 0 { 1 } else { -1 },
    freshness: saturate(1 - F32(tick - bones.died) / F32(bones_last)),
  }
}
