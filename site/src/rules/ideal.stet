// The floor as a mathematician would have it, where numbers have no limits. None of this runs. The
// code in geometry.stet and turntable.stet is proved to follow it, and the hard proofs are made
// here.
import ./geometry { Point, Steps, opposite }
import ./turntable { Circle, Turn, foot }

// The legs of a walk at 0°, 30°, 60° and 90°, as in a Point.
pub spec data Place { a: Int, b: Int, c: Int, d: Int }

pub spec fn place(point: Point) -> Place {
  Place { a: point.at_0, b: point.at_30, c: point.at_60, d: point.at_90 }
}

spec fn Place.shifted(self, east: Int, south: Int) -> Place {
  Place { a: @a + east, b: @b, c: @c, d: @d + south }
}

spec fn Place.turned_one_step(self) -> Place { Place { a: -@d, b: @a, c: @b + @d, d: @c } }

pub spec fn Place.turned(self, steps: Steps) -> Place {
  if steps == 0 { self } else { @turned(steps - 1).turned_one_step() }
}

// Whether the walk ends less than this far from where it began.
pub spec fn Place.is_within(self, distance: Int) -> Bool {
  opaque
  room = distance * distance - (@a * @a + @b * @b + @c * @c + @d * @d + @a * @c + @b * @d)
  roots = @a * @b + @b * @c + @c * @d

  // This says that roots * √3 < room. Squaring keeps the order if it keeps the sign too.
  3 * roots * roots.abs() < room * room.abs()
}

pub spec fn from_center(circle: Circle, spot: Place) -> Place {
  spot.shifted(-circle.column * foot, -circle.row * foot)
}

pub spec fn is_inside(circle: Circle, spot: Place) -> Bool {
  from_center(circle, spot).is_within(circle.radius * foot)
}

pub spec fn moved(turn: Turn, spot: Place) -> Place {
  circle = turn.circle
  if not is_inside(circle, spot) { return spot }
  from_center(circle, spot).turned(turn.steps).shifted(circle.column * foot, circle.row * foot)
}

pub spec fn carried(turns: [Turn], spot: Place) -> Place {
  last = turns.last() else return spot
  moved(last, carried(turns[..turns.size - 1], spot))
}

// Where the floor that these turns leave at a spot came from.
pub spec fn traced(turns: [Turn], spot: Place) -> Place {
  last = turns.last() else return spot
  traced(turns[..turns.size - 1], moved(last.reversed(), spot))
}

pub spec fn is_reverse(back: [Turn], turns: [Turn]) -> Bool {
  back.size == turns.size
    and every i in 0..turns.size { back[i] == turns[turns.size - 1 - i].reversed() }
}

proof fn one_step_keeps_distance(spot: Place, distance: Int) {
  claim spot.turned_one_step().is_within(distance) == spot.is_within(distance)
}

proof fn turning_keeps_distance(spot: Place, steps: Steps, distance: Int) {
  claim spot.turned(steps).is_within(distance) == spot.is_within(distance)

  if steps > 0 {
    turning_keeps_distance(spot, steps - 1, distance)
    one_step_keeps_distance(spot.turned(steps - 1), distance)
  }
}

pub proof fn stays_inside(turn: Turn, spot: Place) {
  claim is_inside(turn.circle, moved(turn, spot)) == is_inside(turn.circle, spot)

  turning_keeps_distance(from_center(turn.circle, spot), turn.steps, turn.circle.radius * foot)
}

proof fn turns_back(spot: Place, steps: Steps) {
  claim spot.turned(steps).turned(opposite(steps)) == spot
}

proof fn reversed_turn_undoes(turn: Turn, spot: Place) {
  claim moved(turn.reversed(), moved(turn, spot)) == spot

  stays_inside(turn, spot)
  turns_back(from_center(turn.circle, spot), turn.steps)
}

proof fn first_turn_comes_first(turns: [Turn], spot: Place) {
  require turns.size > 0
  claim carried(turns, spot) == carried(turns[1..], moved(turns[0], spot))

  if turns.size > 1 { first_turn_comes_first(turns[..turns.size - 1], spot) }
}

pub proof fn reversing_restores(turns: [Turn], back: [Turn], spot: Place) {
  require is_reverse(back, turns)
  claim carried(back, carried(turns, spot)) == spot

  if turns.last() is some(last) {
    earlier = turns[..turns.size - 1]
    first_turn_comes_first(back, carried(turns, spot))
    reversed_turn_undoes(last, carried(earlier, spot))
    reversing_restores(earlier, back[1..], spot)
  }
}

pub proof fn reverse_traces(turns: [Turn], back: [Turn], spot: Place) {
  require is_reverse(back, turns)
  claim carried(back, spot) == traced(turns, spot)

  if turns.last() is some(last) {
    reverse_traces(turns[..turns.size - 1], back[1..], moved(last.reversed(), spot))
  }
}

pub proof fn tracing_finds_the_start(turns: [Turn], spot: Place) {
  claim traced(turns, carried(turns, spot)) == spot

  if turns.last() is some(last) {
    earlier = turns[..turns.size - 1]
    reversed_turn_undoes(last, carried(earlier, spot))
    tracing_finds_the_start(earlier, spot)
  }
}

// Making the first few of the reversed turns is the same as never making the last few.
pub proof fn unwinds(turns: [Turn], back: [Turn], undone: Int, spot: Place) {
  require is_reverse(back, turns) and 0 <= undone <= turns.size
  claim traced(turns + back[..undone], spot) == traced(turns[..turns.size - undone], spot)

  if undone > 0 {
    turn = turns[turns.size - undone]
    unwinds(turns, back, undone - 1, moved(turn, spot))
    reversed_turn_undoes(turn, spot)
  }
}

pub proof fn skips_unturned(turns: [Turn], kept: Int, spot: Place) {
  require 0 <= kept <= turns.size
  require every index in kept..turns.size { turns[index].steps == 0 }
  claim traced(turns, spot) == traced(turns[..kept], spot)

  if kept < turns.size { skips_unturned(turns[..turns.size - 1], kept, spot) }
}
