// A floor plan as the rules see it: the color in the middle of each two-inch cell.
import ./bounds
import ./colors { Color }
import ./geometry { Point }
import ./ideal { Place }
import ./turntable { Turn, carry, columns, foot, reversed, rows }

pub const cell_size = 2
pub const cells_across = columns * foot / cell_size
pub const cells_down = rows * foot / cell_size
pub const cell_count = cells_across * cells_down

// A point's numbers grow with each turn, and this many turns are proved not to overflow them.
const longest_list = 50

// Cells are numbered in reading order.
pub type Cell = Int where 0 <= it < cell_count

pub fn middle_of(cell: Cell) -> Point {
  Point(cell % cells_across * cell_size + 1, cell / cells_across * cell_size + 1)
}

// Returns none for a place that's off the plan.
fn cell_at(x: Int, y: Int) -> Cell? {
  claim (result is not none) == (0 <= x < columns * foot and 0 <= y < rows * foot)

  if not (0 <= x < columns * foot and 0 <= y < rows * foot) { return none }
  y / cell_size * cells_across + x / cell_size
}

spec fn middle(cell: Cell) -> Place {
  Place { a: cell % cells_across * 2 + 1, b: 0, c: 0, d: cell / cells_across * 2 + 1 }
}

spec fn lies_in(spot: Place, cell: Cell) -> Bool {
  bounds.is_in_box(
    spot,
    middle(cell).a - 1,
    middle(cell).d - 1,
    middle(cell).a + 1,
    middle(cell).d + 1,
  )
}

pub data Plan { cells: List<Color> } where cells.size == cell_count

// Whether the plan has this color at a spot.
spec fn Plan.shows(self, spot: Place, color: Color) -> Bool {
  any cell: Cell { lies_in(spot, cell) and @cells[cell] == color }
}

pub fn Plan.painted_by(color_at: fn(Point) -> Color) -> Plan {
  Plan { cells: List.filled_by(cell_count, cell => color_at(middle_of(cell))) }
}

// Where these turns take the middle of a cell, in whole inches.
fn inch_reached(turns: [Turn], cell: Cell) -> (Int, Int) {
  require turns.size <= longest_list
  claim never panics
  claim 0 <= result.0 < columns * foot and 0 <= result.1 < rows * foot
  claim bounds.is_in_box(
    ideal.carried(turns, middle(cell)),
    result.0,
    result.1,
    result.0 + 1,
    result.1 + 1,
  )

  proof bounds.stays_on_plan(turns, middle(cell))
  carry(turns, middle_of(cell)).whole_inches()
}

fn Plan.color_reached(self, turns: [Turn], cell: Cell) -> Color {
  require turns.size <= longest_list
  claim never panics
  claim @shows(ideal.carried(turns, middle(cell)), result)

  (x, y) = inch_reached(turns, cell)
  reached = cell_at(x, y) else panic("a turn took some floor off the plan")
  prove lies_in(ideal.carried(turns, middle(cell)), reached)
  @cells[reached]
}

// How the plan looks after these turns. Each cell is traced back through all of them at once, since
// rounding to a cell after each turn would smear the picture.
pub fn Plan.after(self, turns: [Turn]) -> Plan {
  require turns.size <= longest_list
  claim never panics
  claim terminates
  claim every cell: Cell {
    @shows(ideal.traced(turns, middle(cell)), result.cells[cell])
  }

  way_back = reversed(turns)
  prove every cell: Cell {
    ideal.carried(way_back, middle(cell)) == ideal.traced(turns, middle(cell))
  } by {
    ideal.reverse_traces(turns, way_back, middle(cell))
  }

  Plan { cells: List.filled_by(cell_count, cell => @color_reached(way_back, cell)) }
}

// The cells whose colors differ at all.
pub fn Plan.differences(self, other: Plan) -> List<Cell> {
  claim every cell: Cell { result.has(cell) == (@cells[cell] != other.cells[cell]) }

  var found = List<Cell>()
  for cell in 0..cell_count {
    if @cells[cell] != other.cells[cell] { found.push(cell) }
  }

  found
}

// A difference is visible if it's a plain one, over at least a square foot in all.
pub fn Plan.is_visibly_unlike(self, other: Plan) -> Bool {
  spec unlike =
    range_list(0, cell_count).count(cell => @cells[cell].is_plainly_unlike(other.cells[cell]))
  claim result == (unlike * 2 * 2 >= 12 * 12)
  claim if result { self != other }

  var area = 0
  for cell in 0..cell_count {
    if @cells[cell].is_plainly_unlike(other.cells[cell]) { area += cell_size * cell_size }
  }

  area >= foot * foot
}

proof fn lies_in_one_cell(spot: Place, cell: Cell, other: Cell) {
  about lies_in(spot, cell), lies_in(spot, other)
  claim if lies_in(spot, cell) and lies_in(spot, other) { cell == other }
}

// If the turns take some floor from one cell to the middle of another, its color goes with it.
pub proof fn color_goes_with_the_floor(
  plan: Plan,
  turns: [Turn],
  spot: Place,
  from: Cell,
  to: Cell,
) {
  require turns.size <= longest_list
  require lies_in(spot, from) and ideal.carried(turns, spot) == middle(to)
  claim plan.after(turns).cells[to] == plan.cells[from]

  ideal.tracing_finds_the_start(turns, spot)
}

// The last turn changes no cell outside its circle.
pub proof fn changes_nothing_outside(plan: Plan, turns: [Turn], cell: Cell) {
  require 1 <= turns.size <= longest_list
  require not ideal.is_inside(turns[turns.size - 1].circle, middle(cell))
  claim plan.after(turns).cells[cell] == plan.after(turns[..turns.size - 1]).cells[cell]
}

pub proof fn no_turns_change_nothing(plan: Plan) { claim plan.after([]) == plan }

pub proof fn unturned_circles_change_nothing(plan: Plan, turns: [Turn], kept: Int) {
  require 0 <= kept <= turns.size <= longest_list
  require every index in kept..turns.size { turns[index].steps == 0 }
  claim plan.after(turns) == plan.after(turns[..kept])

  prove every cell: Cell {
    plan.after(turns).cells[cell] == plan.after(turns[..kept]).cells[cell]
  } by {
    ideal.skips_unturned(turns, kept, middle(cell))
  }
}

// `all` is some turns, and then the first few of their reverse.
pub proof fn reversing_unwinds(plan: Plan, turns: [Turn], undone: Int, all: [Turn]) {
  require 0 <= undone <= turns.size and all.size <= longest_list
  require all == turns + reversed(turns)[..undone]
  claim plan.after(all) == plan.after(turns[..turns.size - undone])

  prove every cell: Cell {
    plan.after(all).cells[cell] == plan.after(turns[..turns.size - undone]).cells[cell]
  } by {
    ideal.unwinds(turns, reversed(turns), undone, middle(cell))
  }
}

pub proof fn reversing_restores(plan: Plan, turns: [Turn], all: [Turn]) {
  require all.size <= longest_list and all == turns + reversed(turns)
  claim plan.after(all) == plan

  reversing_unwinds(plan, turns, turns.size, all)
}
