import ../rules/geometry { Point }
import ../rules/samples { turn_at }
import ../rules/turntable { carry }

// These few circles are often the same, and some overlap, some touch and some are apart.
type Column = Int where 3 <= it <= 8
type Quarters = Int where 0 <= it <= 3
type Sketch = List<(Column, Quarters)> where it.size <= 14

test "summing turns takes every bit of floor where the turns themselves do" (sketch: Sketch) {
  turns = sketch.map(((column, quarters)) => turn_at(column, 5, 2, quarters * 3))
  sums = summed(swings(turns))
    .map(it => Turn { circle: it.circle, steps: it.steps.to_int_clamped() % 12 })
  for x in 1..120 by 5 {
    expect carry(sums, Point(x, 57)) == carry(turns, Point(x, 57))
  }

  expect summed(swings(turns + reversed(turns))) == []
}

test "a circle is turned back without a trace, though one that only touches it came later" {
  (first, beside) = (turn_at(3, 5, 2, 1), turn_at(7, 5, 2, 4))
  expect summed(swings([first, beside, first.reversed()])) == swings([beside])
}
