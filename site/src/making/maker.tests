import ../art/machines
import ../art/shapes { Thing }
import ../rules/plans { cell_count, middle_of }
import ../rules/samples { floor_with_rug, turn_at }
import ../rules/turntable { reversed }

test "the same recipe gives the same room, and another seed gives another" {
  expect make(Recipe { turn_count: 3, seed: 7 }) == make(Recipe { turn_count: 3, seed: 7 })
  expect make(Recipe { turn_count: 3, seed: 7 }) != make(Recipe { turn_count: 3, seed: 8 })
}

test "every room has its number of turns, each shows as it's made, and reversing them restores it" {
  recipe = Recipe { turn_count: each(1..=most_turns), seed: each(0, 1, 2, 99, 4_294_967_295) }
  puzzle = make(recipe).puzzle
  expect puzzle.answer.size == recipe.turn_count
  for made in 0..puzzle.answer.size {
    before = puzzle.day.after(puzzle.answer[..made])
    expect before.is_visibly_unlike(puzzle.day.after(puzzle.answer[..made + 1]))
  }

  expect puzzle.day.after(puzzle.answer + reversed(puzzle.answer)) == puzzle.day
}

// The middles of the cells that a thing covers.
fn footprint(thing: Thing) -> List<Point> {
  List.filled_by(cell_count, middle_of)
    .filter(point => thing.color_at(point.x(), point.y()) is not none)
}

test "the machines stand in the room after dark, and are wholly behind the walls by day" {
  room = make(Recipe { turn_count: each(1..=most_turns), seed: each(0, 1, 2) })
  way_back = reversed(room.puzzle.answer)
  expect not room.workshop.machines().is_empty()
  for machine in room.workshop.machines() {
    expect footprint(machine).any(parlor.has)
    expect not footprint(machine).any(point => parlor.has(carry(way_back, point)))
  }
}

// The first turns proposed for these bring in just enough stone for two lanterns.
test "a workshop has more in it than lanterns" {
  (turn_count, seed) = each((2, 2786), (3, 9525), (4, 19_072))
  room = make(Recipe { turn_count, seed: u32(seed) })
  expect room.workshop.machines().any(thing => thing.figure != machines.lantern())
}

test "in a room of several turns, their order always matters" {
  puzzle = make(Recipe { turn_count: each(2, 3), seed: u32(each(0..40)) }).puzzle
  expect not puzzle.judge(puzzle.answer.reversed()).is_solved()
}

// The maker hardly ever proposes such a puzzle, so no seed in these tests reaches that check.
test "order doesn't matter to circles that lie apart, and does to those that cross" {
  day = floor_with_rug(12, 54, 108, 12)
  apart = Puzzle.checked(day, [turn_at(2, 5, 2, 3), turn_at(9, 5, 2, 3)])
  crossing = Puzzle.checked(day, [turn_at(4, 5, 3, 3), turn_at(7, 5, 3, 3)])
  expect not order_matters(apart) and order_matters(crossing)
}

// This asks the circles themselves, where the claims go by their centers and radii.
test "each later circle shares over a square foot of floor with an earlier one" {
  recipe = Recipe { turn_count: each(2..=most_turns), seed: each(0, 1, 1001) }
  circles = make(recipe).puzzle.answer.map(turn => turn.circle)
  middles = List.filled_by(cell_count, middle_of)
  for later in 1..circles.size {
    inside = middles.filter(point => circles[later].has(point))
    expect circles[..later].any(earlier => inside.count(point => earlier.has(point)) > 36)
  }
}
