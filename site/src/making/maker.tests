import ../art/machines
import ../art/shapes { Thing }
import ../rules/plans { cell_count, middle_of }
import ../rules/samples { floor_with_rug, turn_at }
import ../rules/turntable { reversed }

test "the same recipe gives the same room, and another seed gives another" {
  expect make(Recipe { turn_count: 3, seed: 7 }) == make(Recipe { turn_count: 3, seed: 7 })
  expect make(Recipe { turn_count: 3, seed: 7 }) != make(Recipe { turn_count: 3, seed: 8 })
}

test "every room has its number of turns, each shows as it's made, and reversing them restores it" {
  recipe = Recipe { turn_count: each(1..=most_turns), seed: each(0, 1, 2, 99, 4_294_967_295) }
  puzzle = make(recipe).puzzle
  expect puzzle.answer.size == recipe.turn_count
  for made in 0..puzzle.answer.size {
    before = puzzle.day.after(puzzle.answer[..made])
    expect before.is_visibly_unlike(puzzle.day.after(puzzle.answer[..made + 1]))
  }

  expect puzzle.day.after(puzzle.answer + reversed(puzzle.answer)) == puzzle.day
}

// The middles of the cells that a thing covers.
fn footprint(thing: Thing) -> List<Point> {
  List.filled_by(cell_count, middle_of)
    .filter(point => thing.color_at(point.x(), point.y()) is not none)
}

test "machines and lanterns stand in the room after dark, and are wholly behind the walls by day" {
  room = make(Recipe { turn_count: each(1..=most_turns), seed: each(0, 1, 2) })
  way_back = reversed(room.puzzle.answer)
  expect not room.workshop.moving_or_glowing().is_empty()
  for thing in room.workshop.moving_or_glowing() {
    expect footprint(thing).any(parlor.has)
    expect not footprint(thing).any(point => parlor.has(carry(way_back, point)))
  }
}

// The first turns proposed for these bring in just enough stone for two lanterns.
test "a workshop has more in it than lanterns" {
  (turn_count, seed) = each((2, 2786), (3, 9525), (4, 19_072))
  room = make(Recipe { turn_count, seed: u32(seed) })
  expect room.workshop.moving_or_glowing().any(thing => thing.figure != machines.lantern())
}

test "in a room of several turns, their order always matters" {
  puzzle = make(Recipe { turn_count: each(2, 3), seed: u32(each(0..40)) }).puzzle
  expect not puzzle.judge(puzzle.answer.reversed()).is_solved()
}

// The maker hardly ever proposes such a puzzle, so no seed in these tests reaches that check.
test "order doesn't matter to circles that lie apart, and does to those that cross" {
  day = floor_with_rug(12, 54, 108, 12)
  apart = Puzzle.checked(day, [turn_at(2, 5, 2, 3), turn_at(9, 5, 2, 3)])
  crossing = Puzzle.checked(day, [turn_at(4, 5, 3, 3), turn_at(7, 5, 3, 3)])
  expect not order_matters(apart) and order_matters(crossing)
}

// This asks the circles themselves, where the claims go by their centers and radii.
test "each later circle shares over a square foot of floor with an earlier one" {
  recipe = Recipe { turn_count: each(2..=most_turns), seed: each(0, 1, 1001) }
  circles = make(recipe).puzzle.answer.map(turn => turn.circle)
  middles = List.filled_by(cell_count, middle_of)
  for later in 1..circles.size {
    inside = middles.filter(point => circles[later].has(point))
    expect circles[..later].any(earlier => inside.count(point => earlier.has(point)) > 36)
  }
}

const library = Recipe { turn_count: 2, seed: 5 }
const two_cards: List<Turn> = [turn_at(6, 7, 3, 3), turn_at(10, 6, 4, 10)]

test "a Guest Room has its room's first plan, and what the cards make of it" {
  room = make(library)
  guest = room.guest_room(two_cards)
  expect guest.puzzle.day == room.puzzle.day
  expect guest.puzzle.night == room.puzzle.day.after(two_cards)
  expect guest.puzzle.judge([]).wrong_cells.size == 2299
  expect guest.puzzle.judge(two_cards.reversed()).percent_alike() == 85
  expect room_for(guest.recipe) == guest and room_for(library) == room
}

test "a Guest Room that's made in another has nothing of that one's cards" {
  room = make(library)
  card = turn_at(8, 6, 3, 1)
  expect room.guest_room(two_cards).guest_room([card]) == room.guest_room([card])
}

fn refusal_of(cards: [Turn]) -> Refusal? {
  _ = make(library).guest_room(cards) catch refusal { return refusal }
  none
}

// A circle of one foot at N1 has only flagstones in it. F7 and K7 reach just a foot into each
// other.
test refusal_of {
  []                                         => :no_cards
  List.filled_by(7, it => turn_at(3 + it, 6, 3, 3)) => :too_many_cards
  List.filled_by(6, it => turn_at(3 + it, 6, 3, 3)) => none
  two_cards + [turn_at(6, 7, 3, 5)]          => :repeated_circle(2)
  [turn_at(6, 7, 3, 3), turn_at(6, 7, 3, 9)] => :repeated_circle(1)
  [turn_at(6, 7, 3, 0)]                      => :flawed(:plans_alike)
  [turn_at(14, 1, 1, 3)]                     => :flawed(:plans_alike)
  two_cards + [turn_at(8, 6, 3, 0)]          => :flawed(:unseen_turn(2))
  [turn_at(6, 7, 3, 3), turn_at(11, 7, 3, 3)] => :circle_apart(1)
  [turn_at(6, 7, 3, 3), turn_at(10, 7, 3, 3)] => none
  [turn_at(6, 7, 3, 3), turn_at(6, 7, 2, 4)] => :any_order
}

test "any of the maker's own answers can be set as a Guest Room" {
  room = make(Recipe { turn_count: each(1..=most_turns), seed: 7 })
  expect room.guest_room(room.puzzle.answer).puzzle == room.puzzle
}
