// Turntables, and what turning them does to the floor.
import json { Json }
import ./bounds
import ./ideal
import ./geometry { Point, Steps, opposite }

// The plan's size in feet. A circle's center is on a peg, and the pegs are a foot apart.
pub const columns = 16
pub const rows = 11
pub const foot = 12
pub const max_radius = 5

// A circle, in feet. It always lies within the plan, so no floor is ever turned out of the house.
pub data Circle { column: Int, row: Int, radius: Int }
  where 1 <= radius <= max_radius
    and radius <= column <= columns - radius
    and radius <= row <= rows - radius

Circle is Json

pub fn Circle.center(self) -> Point { Point(@column * foot, @row * foot) }

// Pegs are named as on a map, with a letter for the column and a number for the row.
pub fn column_name(column: Int) -> Text { "ABCDEFGHIJKLMNO"[column - 1..column] }

pub fn Circle.peg_name(self) -> Text { "{column_name(@column)}{@row}" }

pub fn Circle.has(self, point: Point) -> Bool {
  claim result == ideal.is_inside(self, ideal.place(point))

  point.minus(@center()).is_within(@radius * foot)
}

pub data Turn { circle: Circle, steps: Steps }
Turn is Json

pub fn Turn.reversed(self) -> Turn { Turn { circle: @circle, steps: opposite(@steps) } }

// Where this turn takes the bit of floor that's at a point.
pub fn Turn.move(self, point: Point) -> Point {
  claim ideal.place(result) == ideal.moved(self, ideal.place(point))

  if not @circle.has(point) { return point }
  point.minus(@circle.center()).turned(@steps).plus(@circle.center())
}

// Where a list of turns, made in order, takes the bit of floor that's at a point. It's inline so
// that a caller with a short list can prove that it doesn't overflow.
pub inline fn carry(turns: [Turn], point: Point) -> Point {
  claim ideal.place(result) == ideal.carried(turns, ideal.place(point))

  var reached = point
  for made, turn in turns {
    invariant if bounds.is_small_after(0, ideal.place(point)) {
      bounds.is_small_after(made, ideal.place(reached))
    }

    proof bounds.legs_grow_slowly(made, turn, ideal.place(reached))
    reached = turn.move(reached)
  }

  reached
}

// The same turns, last first, and each the other way.
pub fn reversed(turns: [Turn]) -> List<Turn> {
  claim ideal.is_reverse(result, turns)

  turns.reversed().map(turn => turn.reversed())
}

// These hold wherever the code returns, and `Plan.after` is proved to keep within that.

pub proof fn moves_nothing_outside(turn: Turn, point: Point) {
  claim if turn.move(point) returns moved and not turn.circle.has(point) { moved == point }
}

// The center only spins where it stands.
pub proof fn moves_everything_inside(turn: Turn, point: Point) {
  require turn.steps != 0 and point != turn.circle.center()
  claim if turn.move(point) returns moved and turn.circle.has(point) { moved != point }
}

pub proof fn stays_in_its_circle(turn: Turn, point: Point) {
  claim if turn.move(point) returns moved and turn.circle.has(moved) returns is_inside {
    is_inside == turn.circle.has(point)
  }

  ideal.stays_inside(turn, ideal.place(point))
}

// The line between any two points of a turntable turns by the same angle, so nothing is bent.
pub proof fn moves_in_one_piece(turn: Turn, a: Point, b: Point) {
  claim if turn.move(a) returns moved_a
      and turn.move(b) returns moved_b
      and turn.circle.has(a)
      and turn.circle.has(b) {
    moved_a.minus(moved_b) == a.minus(b).turned(turn.steps)
  }
}

pub proof fn reversing_restores(turns: [Turn], point: Point) {
  claim if carry(turns, point) returns there and carry(reversed(turns), there) returns back {
    back == point
  }

  ideal.reversing_restores(turns, reversed(turns), ideal.place(point))
}
