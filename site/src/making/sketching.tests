import ../rules/samples { turn_at }

const first = turn_at(4, 5, 3, 1)

test "a circle has to reach more than a foot into an earlier one" {
  expect faults([first, turn_at(8, 7, 3, 1)]) == 0
  expect faults([first, turn_at(9, 5, 3, 1)]) == 1
}

test "any earlier circle will do, but a later one won't" {
  (middle, far) = (turn_at(8, 5, 3, 1), turn_at(12, 5, 3, 1))
  expect faults([middle, first, far]) == 0
  expect faults([first, far, middle]) == 1
}

test "centers have to be three feet apart" {
  expect faults([first, turn_at(7, 5, 3, 1)]) == 0
  expect faults([first, turn_at(6, 7, 3, 1)]) == 1
}
