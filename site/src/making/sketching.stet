// Proposes the owner's turns. Their sizes and angles are left to chance, and then they're moved
// about until they bring a good stretch of the hidden passage into the room.
import random { Rng }
import ../rules/geometry { Point }
import ../rules/overlaps { is_nearer_than, overlap, reaches_into, squared_distance }
import ../rules/turntable { Circle, Turn, carry, columns, foot, reversed, rows }
import ./parlor

const radii = [2, 3, 3, 3, 3, 4]
const tries_per_turn = 80

// Circles whose centers are nearer than this, in feet, have arcs that are hard to tell apart.
const least_spacing = 3

pub fn sketch(edit rng: Rng, turn_count: Size) -> List<Turn> {
  claim result.size == turn_count

  var best = List<Turn>()
  for _ in 0..turn_count {
    radius = if best.is_empty() { 3 } else { radii[rng.below(radii.size)] }
    best.push(Turn { circle: anywhere(edit rng, radius), steps: rng.between(2, 10) })
  }

  var best_score = score(best)
  for attempt in 0..turn_count * tries_per_turn {
    var other = best
    edit turn = other[attempt % turn_count]
    turn.circle = anywhere(edit rng, turn.circle.radius)
    other_score = score(other)
    if other_score > best_score { (best, best_score) = (other, other_score) }
  }

  best
}

fn anywhere(edit rng: Rng, radius: Int) -> Circle {
  Circle {
    column: rng.between(radius, columns - radius),
    row: rng.between(radius, rows - radius),
    radius,
  }
}

// Having fewer faults counts for more than any amount of floor.
fn score(turns: [Turn]) -> (Int, Int) { (-faults(turns), open_stone(turns)) }

// Counts the circles that crowd an earlier one, and the later ones that overlap none.
pub fn faults(turns: [Turn]) -> Int {
  claim result >= 0
  claim (result == 0) == every index in 1..turns.size { is_well_placed(turns, index) }

  var count = 0
  for index in 1..turns.size {
    circle = turns[index].circle
    earlier = turns[..index].map(turn => turn.circle)
    if earlier.any(other => is_nearer_than(least_spacing, circle, other)) { count += 1 }
    if not earlier.any(other => reaches_into(circle, other)) { count += 1 }
  }

  count
}

pub spec fn is_well_placed(turns: [Turn], index: Int) -> Bool {
  require 0 <= index < turns.size

  circle = turns[index].circle
  (every earlier in 0..index { squared_distance(circle, turns[earlier].circle) >= 3 * 3 })
    and any earlier in 0..index { overlap(turns[earlier].circle, circle) }
}

// Scores the stone floor that these turns bring into the room. Each square foot counts, and each
// block of four counts again, since a machine can't stand on slivers.
fn open_stone(turns: [Turn]) -> Int {
  way_back = reversed(turns)
  is_stone = List.filled_by(columns * rows, square => {
    point = Point(square % columns * foot + foot / 2, square / columns * foot + foot / 2)
    parlor.has(point) and not parlor.has(carry(way_back, point))
  })

  var total = is_stone.count(it => it)
  for square in 0..columns * (rows - 1) - 1 {
    if [0, 1, columns, columns + 1].all(offset => is_stone[square + offset]) { total += 2 }
  }

  total
}
