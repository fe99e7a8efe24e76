// Fits out the workshop, as it stands after dark. Its machines go wherever the turns have left the
// stone floor of the hidden passage, so by day they're all behind the walls, and often in pieces.
import random { Rng }
import ../art/layers { Layer, Paving }
import ../art/machines
import ../art/shapes { Figure, Thing }
import ../rules/colors { Color }
import ../rules/plans { Cell, cell_count, cell_size, cells_across, cells_down, middle_of }
import ../rules/turntable { Turn, carry, reversed }
import ./parlor

const flagstones = Paving {
  slab_length: 14,
  row_height: 9,
  shades: [Color(0x4a5a68), Color(0x52636f), Color(0x445361), Color(0x586875), Color(0x4c5f66)],
  joints: Color(0x27313b),
}

// How many cells are kept clear round each thing.
const gap_in_room = 1
const gap_in_passage = 9

pub fn fit_out(edit rng: Rng, turns: [Turn]) -> Layer {
  var floor = Floor.left_by(turns)
  spots = shuffled(edit rng, List.filled_by(cell_count, cell => cell))

  // The largest machines get first pick, and each goes as near the middle of the room as it fits.
  wanted = shuffled(edit rng, machines.large()) + shuffled(edit rng, machines.small())
  in_room = spots.filter(is_in_room).sorted_by(distance_from_middle)
  placed = floor.place_all(wanted + List.filled(2, machines.lantern()), in_room, gap_in_room)

  stores = [machines.crate(), machines.barrel()].flat_map(figure => List.filled(4, figure))
  stored = floor.place_all(stores, spots.filter(cell => not is_in_room(cell)), gap_in_passage)
  Layer { paving: flagstones, things: pipes_between(placed) + placed + stored }
}

fn shuffled<T>(edit rng: Rng, take items: List<T>) -> List<T> {
  rng.shuffle(edit items)
  items
}

fn is_in_room(cell: Cell) -> Bool { parlor.has(middle_of(cell)) }

fn distance_from_middle(cell: Cell) -> Int {
  (cell % cells_across - cells_across / 2).pow(2)
    + (cell / cells_across - cells_down * 5 / 8).pow(2)
}

// Each machine is piped to the nearest of those before it.
fn pipes_between(things: [Thing]) -> List<Thing> {
  var pipes = List<Thing>()
  for index, to in things {
    from =
      things[..index].min_by(other => (other.x - to.x).abs() + (other.y - to.y).abs()) else continue
    figure = machines.pipe(to.x - from.x, to.y - from.y)
    pipes.push(Thing { figure, x: (from.x + to.x) / 2.0, y: (from.y + to.y) / 2.0 })
  }

  pipes
}

// Which cells are bare stone.
type Floor { is_free: List<Bool> }

fn Floor.left_by(turns: [Turn]) -> Floor {
  way_back = reversed(turns)
  Floor {
    is_free: List.filled_by(cell_count, cell => not parlor.has(carry(way_back, middle_of(cell)))),
  }
}

// Leaves out those that don't fit.
fn Floor.place_all(edit self, figures: [Figure], spots: [Int], gap: Int) -> List<Thing> {
  var placed = List<Thing>()
  for figure in figures {
    if @place(figure, spots, gap) is some(thing) { placed.push(thing) }
  }

  placed
}

// Stands a figure at the first of the spots where it fits, either way round.
fn Floor.place(edit self, figure: Figure, spots: [Int], gap: Int) -> Thing? {
  (wide, deep) = (cells_from_middle(figure.width), cells_from_middle(figure.depth))
  for spot in spots {
    if not @is_free[spot] { continue }
    (x, y) = (spot % cells_across, spot / cells_across)
    for (steps, half_x, half_y) in [(0, wide, deep), (3, deep, wide)] {
      if not @is_clear(x, y, half_x, half_y) { continue }
      @occupy(x, y, half_x + gap, half_y + gap)
      return Thing { figure, x: F64(x * cell_size), y: F64(y * cell_size), steps }
    }
  }

  none
}

fn cells_from_middle(inches: F64) -> Int { (inches / F64(2 * cell_size)).ceil().to_int_clamped(0) }

fn Floor.is_clear(self, x: Int, y: Int, half_x: Int, half_y: Int) -> Bool {
  if not (half_x <= x <= cells_across - half_x and half_y <= y <= cells_down - half_y) {
    return false
  }

  for row in y - half_y..y + half_y {
    if @is_free[row * cells_across + x - half_x..row * cells_across + x + half_x].has(false) {
      return false
    }
  }

  true
}

fn Floor.occupy(edit self, x: Int, y: Int, half_x: Int, half_y: Int) {
  for row in max(y - half_y, 0)..min(y + half_y, cells_down) {
    for column in max(x - half_x, 0)..min(x + half_x, cells_across) {
      @is_free[row * cells_across + column] = false
    }
  }
}
