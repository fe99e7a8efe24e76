// Exact points on the floor.
//
// A turn of 30° takes a point with whole coordinates to one with √3 in them, which a float would
// round. So a point is kept as a walk from the plan's corner: so many inches at each of four
// headings, which are 0°, 30°, 60° and 90° clockwise from east. Turning such a walk gives another,
// and no two walks end at the same place, so nothing is ever rounded and `==` is exact.
import ./bounds
import ./ideal
import ./root_three

const half_root_three = 0.8660254037844386

// A whole turn has twelve steps, like the hours on a clock.
pub const steps_around = 12
pub const half_turn = 6

// An angle, in steps of 30° clockwise.
pub type Steps = Int where 0 <= it < steps_around

pub data Point { at_0: Int, at_30: Int, at_60: Int, at_90: Int }

// The point that's x inches east and y inches south of the plan's top left corner.
pub fn Point.new(x: Int, y: Int) -> Point { Point { at_0: x, at_30: 0, at_60: 0, at_90: y } }

pub fn Point.x(self) -> F64 {
  F64(@at_0) + F64(@at_30) * half_root_three + F64(@at_60) / 2.0
}

pub fn Point.y(self) -> F64 {
  F64(@at_90) + F64(@at_60) * half_root_three + F64(@at_30) / 2.0
}

// The same as `x` and `y` rounded down, but with no float to err near a whole inch.
pub fn Point.whole_inches(self) -> (Int, Int) {
  claim bounds.is_in_box(ideal.place(self), result.0, result.1, result.0 + 1, result.1 + 1)

  (
    (2 * @at_0 + @at_60 + root_three.rounded_down(@at_30)).floor_div(2),
    (2 * @at_90 + @at_30 + root_three.rounded_down(@at_60)).floor_div(2),
  )
}

pub fn Point.plus(self, other: Point) -> Point {
  Point {
    at_0: @at_0 + other.at_0,
    at_30: @at_30 + other.at_30,
    at_60: @at_60 + other.at_60,
    at_90: @at_90 + other.at_90,
  }
}

pub fn Point.minus(self, other: Point) -> Point {
  Point {
    at_0: @at_0 - other.at_0,
    at_30: @at_30 - other.at_30,
    at_60: @at_60 - other.at_60,
    at_90: @at_90 - other.at_90,
  }
}

// The fourth powers of much longer lengths would overflow.
fn is_short(inches: Int) -> Bool { -20_000 <= inches <= 20_000 }

// Whether the point is less than this far from the origin. By the law of cosines, the square of its
// distance is `whole + roots * √3`, and squaring again leaves only whole numbers to compare.
pub fn Point.is_within(self, distance: Int) -> Bool {
  require is_short(@at_0) and is_short(@at_30) and is_short(@at_60) and is_short(@at_90)
  require is_short(distance)
  claim never panics
  claim result == ideal.place(self).is_within(distance)

  (a, b, c, d) = (@at_0, @at_30, @at_60, @at_90)
  whole = a * a + b * b + c * c + d * d + a * c + b * d
  roots = a * b + b * c + c * d
  room = distance * distance - whole
  3 * roots * roots.abs() < room * room.abs()
}

// Turns the point clockwise about the origin. With each step, every leg of the walk takes the next
// heading, and an inch at 120° is rewritten as one at 60° less one at 0°.
pub fn Point.turned(self, steps: Steps) -> Point {
  claim ideal.place(result) == ideal.place(self).turned(steps)

  (a, b, c, d) = (@at_0, @at_30, @at_60, @at_90)
  (at_0, at_30, at_60, at_90) = match steps % half_turn {
    0 => (a, b, c, d)
    1 => (-d, a, b + d, c)
    2 => (-c, -d, a + c, b + d)
    3 => (-b - d, -c, b, a + c)
    4 => (-a - c, -b - d, a, b)
    else => (-b, -a - c, -d, a)
  }

  point = Point { at_0, at_30, at_60, at_90 }
  if steps < half_turn { point } else { Point(0, 0).minus(point) }
}

// The angle that undoes this one.
pub fn opposite(steps: Steps) -> Steps { (steps_around - steps) % steps_around }
