import ./samples { turn_at }

test "a turn comes round to nothing in either direction" {
  expect nudged(turn_at(5, 5, 2, 11), :clockwise) == turn_at(5, 5, 2, 0)
  expect nudged(turn_at(5, 5, 2, 0), :counterclockwise) == turn_at(5, 5, 2, 11)
}

test "a circle can't be nudged out of the house, or down to nothing" {
  corner = turn_at(1, 1, 1, 0)
  expect Nudge.all.filter(nudge => nudged(corner, nudge) is none) == [:smaller, :larger, :left, :up]
  far_corner = turn_at(11, 6, 5, 0)
  expect Nudge.all.filter(nudge => nudged(far_corner, nudge) is none) == [:larger, :down, :right]
}

test "removing a cut and adding another leaves each with its own id" {
  var attempt = Attempt {}
  for column in 3..6 { attempt.add(turn_at(column, 5, 2, 1)) }
  attempt.chosen = attempt.cuts[0].id
  attempt.remove_chosen()
  attempt.add(turn_at(9, 5, 2, 1))
  attempt.set_chosen_turn(turn_at(9, 5, 2, 4))
  expect attempt.turns() == [turn_at(4, 5, 2, 1), turn_at(5, 5, 2, 1), turn_at(9, 5, 2, 4)]
}
