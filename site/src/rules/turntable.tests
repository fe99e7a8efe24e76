import math { tau }
import ./samples { turn_at }

type Column = Int where 1 <= it < columns
type Row = Int where 1 <= it < rows
type Across = Int where 0 <= it <= columns * foot
type Down = Int where 0 <= it <= rows * foot

data Drawn { column: Column, row: Row, size: u8, steps: Steps }

fn Drawn.turn(self) -> Turn {
  room = min(min(@column, columns - @column), min(@row, rows - @row))
  Turn {
    circle: Circle { column: @column, row: @row, radius: 1 + Int(@size) % room },
    steps: @steps,
  }
}

test "three steps take east to south, which is clockwise on the screen" {
  expect turn_at(5, 5, 2, 3).move(Point(70, 60)) == Point(60, 70)
}

test "the rim itself stays still" {
  turn = turn_at(5, 5, 2, 6)
  expect turn.move(Point(84, 60)) == Point(84, 60)
  expect turn.move(Point(83, 60)) == Point(37, 60)
}

test "order matters where circles overlap" {
  (left, right) = (turn_at(4, 5, 3, 6), turn_at(7, 5, 3, 6))
  expect carry([left, right], Point(66, 60)) == Point(30, 60)
  expect carry([right, left], Point(66, 60)) == Point(102, 60)
}

test "twelve single steps come back exactly" {
  expect carry(List.filled(12, turn_at(8, 5, 5, 1)), Point(101, 33)) == Point(101, 33)
}

// The proofs take the exact arithmetic on trust, so this checks it against sines and cosines.
test "turns agree with trigonometry" (drawn: List<Drawn>, across: Across, down: Down) {
  var point = Point(across, down), x = F64(across), y = F64(down)
  for turn in drawn.map(one => one.turn()) {
    (center_x, center_y) = (F64(turn.circle.column * 12), F64(turn.circle.row * 12))
    (dx, dy) = (x - center_x, y - center_y)
    if dx.hypot(dy) < F64(turn.circle.radius * 12) - 0.0000001 {
      angle = F64(turn.steps) * tau / 12.0
      x = center_x + dx * angle.cos() - dy * angle.sin()
      y = center_y + dx * angle.sin() + dy * angle.cos()
    }

    point = turn.move(point)
    expect point.x().is_near(x, 0.000001) and point.y().is_near(y, 0.000001)
    expect point.whole_inches()
      == (point.x().floor().to_int_clamped(), point.y().floor().to_int_clamped())
  }
}
