// In every room, each circle after the first has to overlap an earlier one. This says what counts.
import ./turntable { Circle, foot }

// Whether two circles reach more than a foot into each other.
pub spec fn overlap(a: Circle, b: Circle) -> Bool {
  reach = a.radius + b.radius - 1
  squared_distance(b, a) < reach * reach
}

pub fn reaches_into(later: Circle, earlier: Circle) -> Bool {
  claim result == overlap(earlier, later)

  is_nearer_than(later.radius + earlier.radius - 1, later, earlier)
}

// From center to center, in square feet.
pub spec fn squared_distance(a: Circle, b: Circle) -> Int {
  (a.column - b.column) * (a.column - b.column) + (a.row - b.row) * (a.row - b.row)
}

pub fn is_nearer_than(feet: Int, a: Circle, b: Circle) -> Bool {
  claim result == (squared_distance(a, b) < feet * feet)

  a.center().minus(b.center()).is_within(feet * foot)
}
