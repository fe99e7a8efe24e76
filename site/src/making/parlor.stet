// Furnishes the parlor, as it stands by day. A hidden passage runs round three sides of it.
import random { Rng }
import ../art/furniture
import ../art/layers { Layer, Paving }
import ../art/paints { Cloth, cloths, gold, plaster }
import ../art/shapes { Figure, Thing, bar, box }
import ../rules/colors { Color }
import ../rules/geometry { Point }

// The outer faces of the parlor's walls, in inches. Its south wall is the house's own. Each wall
// is centered on a line of pegs, so that half a turn about one of those leaves the wall whole.
pub const west = 34.0
pub const east = 158.0
pub const north = 34.0
pub const south = 132.0
const wall = 4.0
const middle = (west + east) / 2.0

const floorboards = Paving {
  slab_length: 28,
  row_height: 4,
  shades: [Color(0xdcb076), Color(0xd4a569), Color(0xe3ba83), Color(0xcf9f63), Color(0xd9ab70)],
  joints: Color(0xa87a45),
}

pub fn has(point: Point) -> Bool { west <= point.x() < east and point.y() >= north }

pub fn furnish(edit rng: Rng) -> Layer {
  chosen = rng.sample(cloths, 2)
  (upholstery, carpet) = (chosen[0], chosen[1])
  things = sitting_area(edit rng, upholstery, carpet) + along_walls(edit rng, upholstery) + walls()
  Layer { paving: floorboards, things }
}

fn walls() -> List<Thing> {
  (across, down) = (east - west, south - north)
  [
    Thing { figure: paneling(down), x: west + wall / 2.0, y: north + down / 2.0, steps: 9 },
    Thing { figure: paneling(down), x: east - wall / 2.0, y: north + down / 2.0, steps: 3 },
    Thing { figure: paneling(across), x: middle, y: north + wall / 2.0 },
  ]
}

fn paneling(length: F64) -> Figure {
  rail = length / 2.0 - wall / 2.0
  marks = [box(0, 0, length, wall, plaster), bar(-rail, 0, rail, 0, 0.5, gold)]
  Figure { width: length, depth: wall, marks, is_flat: true }
}

fn sitting_area(edit rng: Rng, upholstery: Cloth, carpet: Cloth) -> List<Thing> {
  rug = if rng.chance(0.6) { furniture.rug(carpet) } else { furniture.oval_rug(carpet) }
  table = if rng.chance(0.6) { furniture.tea_table() } else { furniture.chess_table() }
  armchair = furniture.seat(1, upholstery)
  [
    Thing { figure: rug, x: middle, y: 85 },
    Thing { figure: furniture.doormat(carpet), x: middle, y: 126.5 },
    Thing { figure: table, x: middle, y: 84 },
    Thing { figure: furniture.seat(3, upholstery), x: middle, y: 106, steps: 6 },
    Thing { figure: armchair, x: middle - 23.0, y: 76, steps: 9 + rng.below(2) },
    Thing { figure: armchair, x: middle + 23.0, y: 76, steps: 3 - rng.below(2) },
    Thing {
      figure: furniture.cat(),
      x: middle + F64(rng.between(-9, 9)),
      y: 61,
      steps: rng.below(12),
    },
  ]
}

fn along_walls(edit rng: Rng, cloth: Cloth) -> List<Thing> {
  var large = [
    furniture.piano(cloth),
    furniture.writing_desk(cloth),
    furniture.sideboard(),
    furniture.bookcase(),
  ]
  var small = [furniture.fern(), furniture.tall_clock(), furniture.lamp(), furniture.fern()]
  rng.shuffle(edit large)
  rng.shuffle(edit small)
  [
    on_north_wall(furniture.fireplace(), middle),
    on_north_wall(furniture.bookcase(), middle - 31.0),
    on_north_wall(furniture.bookcase(), middle + 31.0),
    on_north_wall(small[0], west + 11.0),
    on_north_wall(small[1], east - 11.0),
    on_west_wall(large[0], 71),
    on_west_wall(large[1], 103),
    on_west_wall(small[2], 124.5),
    on_east_wall(large[2], 71),
    on_east_wall(large[3], 103),
    on_east_wall(small[3], 124.5),
  ]
}

fn on_north_wall(figure: Figure, x: F64) -> Thing {
  Thing { figure, x, y: north + wall + figure.depth / 2.0 }
}

fn on_west_wall(figure: Figure, y: F64) -> Thing {
  Thing { figure, x: west + wall + figure.depth / 2.0, y, steps: 9 }
}

fn on_east_wall(figure: Figure, y: F64) -> Thing {
  Thing { figure, x: east - wall - figure.depth / 2.0, y, steps: 3 }
}
