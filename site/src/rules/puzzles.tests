import ./colors { Color }
import ./samples { black, floor_with_rug, turn_at }

// The rug is a foot square, just east of the peg at (5, 5).
const day = floor_with_rug(66, 54, 12, 12)
const half = turn_at(5, 5, 2, 6)

test "a puzzle whose turns all show is kept" {
  puzzle = Puzzle.checked(day, [half, turn_at(3, 5, 2, 6)])
  expect puzzle.night == floor_with_rug(18, 54, 12, 12)
}

test "a turn of bare floor is discarded" {
  expect Puzzle.checked(day, [half, turn_at(12, 5, 2, 3)]) fails :unseen_turn(1)
}

test "a turn that leaves a square rug as it was is discarded" {
  expect Puzzle.checked(day, [turn_at(6, 5, 2, 3), half]) fails :unseen_turn(0)
}

test "a turn is judged by what's in its circle when it's made, and not by the first plan" {
  beside = turn_at(7, 5, 2, 6)
  expect Puzzle.checked(day, [beside]).answer == [beside]
  expect Puzzle.checked(day, [half, beside]) fails :unseen_turn(1)
}

// The half turn moves a rug of 17 cells, so it changes 34, which is just under a square foot. The
// next turn sets that rug askew, where it covers the middles of more cells.
test "a turn that doesn't show when it's made is discarded, even if it shows at the end" {
  var rugs = floor_with_rug(120, 54, 12, 12)
  small = floor_with_rug(62, 54, 8, 8).differences(floor_with_rug(0, 0, 0, 0)) + [27 * 96 + 35]
  for cell in small { rugs.cells[cell] = black }
  askew = turn_at(7, 5, 5, 1)
  expect rugs.after([half]).differences(rugs).size == 34
  expect rugs.after([half, askew]).is_visibly_unlike(rugs.after([askew]))
  expect Puzzle.checked(rugs, [askew]).answer == [askew]
  expect Puzzle.checked(rugs, [half, askew]) fails :unseen_turn(0)
}

test "turns that cancel out are discarded, and so is having none" {
  expect Puzzle.checked(day, [half, half]) fails :plans_alike
  expect Puzzle.checked(day, []) fails :plans_alike
}

test "any turns that give the same picture solve it" {
  puzzle = Puzzle.checked(day, [half])
  expect puzzle.judge([turn_at(5, 5, 3, 2), turn_at(5, 5, 3, 4)]).is_solved()
  expect not puzzle.judge([turn_at(5, 5, 2, 5)]).is_solved()

  // The rug's 36 cells are wrong where it is, and so are the 36 where it should be.
  expect puzzle.judge([]).wrong_cells.size == 72 and puzzle.judge([]).percent_alike() == 98
}

// Every cell of this floor has its own color, so nothing can go astray unseen.
fn tiled_puzzle() -> Puzzle {
  tiles = Plan.painted_by(point => Color(point.at_0 * 0x2f0b35 + point.at_90 * 0x0b3571))
  answer = [turn_at(5, 5, 4, 1), turn_at(9, 6, 5, 7), turn_at(8, 3, 3, 10)]
  Puzzle.checked(tiles, answer)
}

test "with the owner's turns, the two ends meet wherever the marker stands" {
  (puzzle, marker) = (tiled_puzzle(), each(0..=3))
  attempt = Attempt.of(puzzle.answer, turned_back: 3 - marker)
  expect puzzle.on_show(attempt, :owners) == puzzle.day.after(puzzle.answer[..marker])
  expect puzzle.differences_on_show(attempt) == []
}

test "the cards past the marker are turned back last first, and leave the other plan alone" {
  puzzle = tiled_puzzle()
  attempt = Attempt.of([half, turn_at(7, 5, 3, 2), turn_at(9, 5, 3, 5)], turned_back: 2)
  expect puzzle.on_show(attempt, :yours) == puzzle.day.after([half])
  expect puzzle.on_show(attempt, :owners)
    == puzzle.day.after(puzzle.answer + [turn_at(9, 5, 3, 7), turn_at(7, 5, 3, 10)])
}

test "two cards that cancel out leave every cell of the owner's plan as it was" {
  puzzle = tiled_puzzle()
  attempt = Attempt.of([turn_at(8, 6, 3, 1), turn_at(8, 6, 3, 11)], turned_back: 2)
  expect puzzle.on_show(attempt, :owners) == puzzle.night
}

test "the marker goes to the end of a list that solves the room, and of no other" {
  puzzle = tiled_puzzle()
  var right = Attempt.of(puzzle.answer, turned_back: 2)
  var wrong = Attempt.of(puzzle.answer[1..], turned_back: 2)
  puzzle.settle_marker(edit right)
  puzzle.settle_marker(edit wrong)
  expect right == Attempt.of(puzzle.answer) and wrong.turned_back == 2
}
