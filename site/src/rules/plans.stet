// A floor plan as the rules see it: the color in the middle of each two-inch cell.
import ./colors { Color }
import ./geometry { Point }
import ./turntable { Turn, carry, columns, foot, reversed, rows }

pub const cell_size = 2
pub const cells_across = columns * foot / cell_size
pub const cells_down = rows * foot / cell_size
pub const cell_count = cells_across * cells_down

// Cells are numbered in reading order.
pub type Cell = Int where 0 <= it < cell_count

pub fn middle_of(cell: Cell) -> Point {
  Point(cell % cells_across * cell_size + 1, cell / cells_across * cell_size + 1)
}

// Returns none for a place that's off the plan.
pub fn cell_at(x: F64, y: F64) -> Cell? {
  across = try (x / F64(cell_size)).floor().to_int(0, cells_across - 1)
  down = try (y / F64(cell_size)).floor().to_int(0, cells_down - 1)
  down * cells_across + across
}

pub data Plan { cells: List<Color> } where cells.size == cell_count

pub fn Plan.painted_by(color_at: fn(Point) -> Color) -> Plan {
  Plan { cells: List.filled_by(cell_count, cell => color_at(middle_of(cell))) }
}

fn Plan.color_at(self, point: Point) -> Color {
  @cells[cell_at(point.x(), point.y()) else panic("a turn took some floor off the plan")]
}

// How the plan looks after these turns. Each cell is traced back through all of them at once, since
// rounding to a cell after each turn would smear the picture.
pub fn Plan.after(self, turns: [Turn]) -> Plan {
  way_back = reversed(turns)
  Plan.painted_by(point => @color_at(carry(way_back, point)))
}

// The cells whose colors differ at all.
pub fn Plan.differences(self, other: Plan) -> List<Cell> {
  claim every cell: Cell { result.has(cell) == (@cells[cell] != other.cells[cell]) }

  var found = List<Cell>()
  for cell in 0..cell_count {
    if @cells[cell] != other.cells[cell] { found.push(cell) }
  }

  found
}

// A difference is visible if it's a plain one, over at least a square foot in all.
pub fn Plan.is_visibly_unlike(self, other: Plan) -> Bool {
  spec unlike =
    range_list(0, cell_count).count(cell => @cells[cell].is_plainly_unlike(other.cells[cell]))
  claim result == (unlike * 2 * 2 >= 12 * 12)
  claim if result { self != other }

  var area = 0
  for cell in 0..cell_count {
    if @cells[cell].is_plainly_unlike(other.cells[cell]) { area += cell_size * cell_size }
  }

  area >= foot * foot
}
