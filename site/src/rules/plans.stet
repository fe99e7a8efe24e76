// A floor plan as the rules see it: the color in the middle of each two-inch cell.
import ./bounds
import ./colors { Color }
import ./geometry { Point }
import ./ideal
import ./turntable { Turn, carry, columns, foot, reversed, rows }

pub const cell_size = 2
pub const cells_across = columns * foot / cell_size
pub const cells_down = rows * foot / cell_size
pub const cell_count = cells_across * cells_down

// A point's numbers grow with each turn, and this many turns are proved not to overflow them.
const longest_list = 50

// Cells are numbered in reading order.
pub type Cell = Int where 0 <= it < cell_count

pub fn middle_of(cell: Cell) -> Point {
  Point(cell % cells_across * cell_size + 1, cell / cells_across * cell_size + 1)
}

// Returns none for a place that's off the plan.
fn cell_at(x: Int, y: Int) -> Cell? {
  claim (result is not none) == (0 <= x < columns * foot and 0 <= y < rows * foot)

  if not (0 <= x < columns * foot and 0 <= y < rows * foot) { return none }
  y / cell_size * cells_across + x / cell_size
}

pub data Plan { cells: List<Color> } where cells.size == cell_count

pub fn Plan.painted_by(color_at: fn(Point) -> Color) -> Plan {
  Plan { cells: List.filled_by(cell_count, cell => color_at(middle_of(cell))) }
}

// Where these turns take the middle of a cell, in whole inches.
fn inch_reached(turns: [Turn], cell: Cell) -> (Int, Int) {
  require turns.size <= longest_list
  claim never panics
  claim 0 <= result.0 < columns * foot and 0 <= result.1 < rows * foot

  middle = middle_of(cell)
  proof bounds.stays_on_plan(turns, ideal.place(middle))
  carry(turns, middle).whole_inches()
}

// How the plan looks after these turns. Each cell is traced back through all of them at once, since
// rounding to a cell after each turn would smear the picture.
pub fn Plan.after(self, turns: [Turn]) -> Plan {
  require turns.size <= longest_list
  claim never panics
  claim terminates

  way_back = reversed(turns)
  cells = List.filled_by(cell_count, cell => {
    (x, y) = inch_reached(way_back, cell)
    @cells[cell_at(x, y) else panic("a turn took some floor off the plan")]
  })

  Plan { cells }
}

// The cells whose colors differ at all.
pub fn Plan.differences(self, other: Plan) -> List<Cell> {
  claim every cell: Cell { result.has(cell) == (@cells[cell] != other.cells[cell]) }

  var found = List<Cell>()
  for cell in 0..cell_count {
    if @cells[cell] != other.cells[cell] { found.push(cell) }
  }

  found
}

// A difference is visible if it's a plain one, over at least a square foot in all.
pub fn Plan.is_visibly_unlike(self, other: Plan) -> Bool {
  spec unlike =
    range_list(0, cell_count).count(cell => @cells[cell].is_plainly_unlike(other.cells[cell]))
  claim result == (unlike * 2 * 2 >= 12 * 12)
  claim if result { self != other }

  var area = 0
  for cell in 0..cell_count {
    if @cells[cell].is_plainly_unlike(other.cells[cell]) { area += cell_size * cell_size }
  }

  area >= foot * foot
}
