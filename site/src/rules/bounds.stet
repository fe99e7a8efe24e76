// Why no turn takes any floor off the plan, and why a point's numbers stay small. Like ideal.stet,
// none of this runs.
import ./geometry { Steps }
import ./ideal { Place }
import ./root_three { is_below }
import ./turntable { Circle, Turn, columns, foot, rows }

// Twice a place's x is 2a + c + b√3, and twice its y is 2d + b + c√3.
pub spec fn is_west_of(spot: Place, x: Int) -> Bool {
  is_below(spot.b, 2 * x - 2 * spot.a - spot.c)
}

pub spec fn is_north_of(spot: Place, y: Int) -> Bool {
  is_below(spot.c, 2 * y - 2 * spot.d - spot.b)
}

// Like a cell, a box includes its west and north edges, and not the other two.
pub spec fn is_in_box(spot: Place, left: Int, top: Int, right: Int, bottom: Int) -> Bool {
  not is_west_of(spot, left)
    and is_west_of(spot, right)
    and not is_north_of(spot, top)
    and is_north_of(spot, bottom)
}

pub spec fn is_on_plan(spot: Place) -> Bool { is_in_box(spot, 0, 0, columns * foot, rows * foot) }

// With x = x_whole + x_roots * √3 and y likewise, if x² + y² < limit² then x < limit. Otherwise
// x² + y² - limit² would be (x - limit)² + y² + 2 * limit * (x - limit), and none of those is
// negative.
proof fn leg_is_shorter(x_whole: Int, x_roots: Int, y_whole: Int, y_roots: Int, limit: Int) {
  require limit > 0
  require is_below(
    2 * x_whole * x_roots + 2 * y_whole * y_roots,
    limit * limit
      - x_whole * x_whole
      - 3 * x_roots * x_roots
      - y_whole * y_whole
      - 3 * y_roots * y_roots,
  )
  claim is_below(x_roots, limit - x_whole)

  if not is_below(x_roots, limit - x_whole) {
    past = x_whole - limit
    (roots, whole) = (2 * past * x_roots, past * past + 3 * x_roots * x_roots)
    (more_roots, more) = (2 * y_whole * y_roots, y_whole * y_whole + 3 * y_roots * y_roots)
    root_three.squares(past, x_roots)
    root_three.squares(y_whole, y_roots)
    root_three.adds(roots, -whole, more_roots, -more)
    root_three.scales(x_roots, -past, 2 * limit)
    root_three.adds(roots + more_roots, -whole - more, 2 * limit * x_roots, 2 * limit * -past)
  }
}

proof fn circle_fits_its_square(spot: Place, radius: Int) {
  require radius > 0 and spot.is_within(radius)
  claim is_in_box(spot, -radius, -radius, radius, radius)

  Place { a, b, c, d } = spot
  (x_whole, y_whole) = (2 * a + c, 2 * d + b)
  leg_is_shorter(x_whole, b, y_whole, c, 2 * radius)
  leg_is_shorter(-x_whole, -b, y_whole, c, 2 * radius)
  leg_is_shorter(y_whole, c, x_whole, b, 2 * radius)
  leg_is_shorter(-y_whole, -c, x_whole, b, 2 * radius)
}

proof fn circles_lie_on_plan(circle: Circle, spot: Place) {
  require ideal.is_inside(circle, spot)
  claim is_on_plan(spot)

  circle_fits_its_square(ideal.from_center(circle, spot), circle.radius * foot)
}

pub proof fn stays_on_plan(turns: [Turn], spot: Place) {
  require is_on_plan(spot)
  claim is_on_plan(ideal.carried(turns, spot))

  if turns.last() is some(last) {
    before = ideal.carried(turns[..turns.size - 1], spot)
    stays_on_plan(turns[..turns.size - 1], spot)
    ideal.stays_inside(last, before)
    if ideal.is_inside(last.circle, before) {
      circles_lie_on_plan(last.circle, ideal.moved(last, before))
    }
  }
}

// How large a walk's numbers are, measured in a way that turning about the origin doesn't change.
spec fn has_legs_within(spot: Place, most: Int) -> Bool {
  -most <= spot.a <= most
    and -most <= spot.c <= most
    and -most <= spot.a + spot.c <= most
    and -most <= spot.b <= most
    and -most <= spot.d <= most
    and -most <= spot.b + spot.d <= most
}

proof fn turning_keeps_legs(spot: Place, steps: Steps, most: Int) {
  require has_legs_within(spot, most)
  claim has_legs_within(spot.turned(steps), most)

  if steps > 0 { turning_keeps_legs(spot, steps - 1, most) }
}

// How large a walk's numbers can be after this many turns, if it began within the plan's width. A
// turn walks to its center and back, and so adds at most twice that.
pub spec fn is_small_after(count: Int, spot: Place) -> Bool {
  has_legs_within(spot, (1 + 2 * count) * columns * foot)
}

pub proof fn legs_grow_slowly(count: Int, turn: Turn, spot: Place) {
  claim if is_small_after(count, spot) { is_small_after(count + 1, ideal.moved(turn, spot)) }

  if is_small_after(count, spot) {
    turning_keeps_legs(
      ideal.from_center(turn.circle, spot),
      turn.steps,
      (2 + 2 * count) * columns * foot,
    )
  }
}
