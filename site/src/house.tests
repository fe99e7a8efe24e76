import ./rules/samples { turn_at }

// Saved games and shared addresses hold only a recipe, so they rely on the maker not changing.
test "the maker still builds the same rooms" {
  expect maker.make(chambers[0].recipe).puzzle.answer == [turn_at(7, 3, 3, 6)]
  expect maker.make(chambers[2].recipe).puzzle.answer == [turn_at(5, 3, 3, 4), turn_at(9, 3, 3, 10)]
  expect maker.make(chambers[8].recipe).puzzle.answer == [
    turn_at(7, 3, 3, 4), turn_at(3, 3, 3, 10), turn_at(7, 6, 3, 9), turn_at(11, 4, 4, 8),
    turn_at(3, 8, 3, 6),
  ]
}
