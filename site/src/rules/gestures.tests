import ./samples { turn_at }

fn dragged(attempt: Attempt, from: (F64, F64), to: (F64, F64)) -> Attempt {
  start = Spot { x: from.0, y: from.1 }
  var drag = Drag { grip: grip_at(start, attempt.chosen_cut()), from: start, to: start }
  drag.follow(Spot { x: to.0, y: to.1 })
  drag.outcome(attempt)
}

test "a circle snaps to a peg and a whole radius, and stops at the edge of the house" {
  expect dragged(Attempt {}, (5.3, 4.8), (7.7, 5.0)).turns() == [turn_at(5, 5, 3, 0)]
  expect dragged(Attempt {}, (2.0, 5.0), (9.0, 5.0)).turns() == [turn_at(2, 5, 2, 0)]
  expect dragged(Attempt {}, (-0.4, 11.4), (9.0, 5.0)).turns() == [turn_at(1, 10, 1, 0)]
  expect dragged(Attempt {}, (5.0, 5.0), (5.5, 5.0)).turns() == []
}

test "the inside of a turntable turns it only until it has been turned" {
  fresh = Attempt.of([turn_at(5, 5, 3, 0)])
  turned = dragged(fresh, (6.5, 5.0), (5.0, 6.5))
  expect turned.turns() == [turn_at(5, 5, 3, 3)]
  expect dragged(turned, (4.0, 5.0), (4.0, 7.0)).turns()
    == [turn_at(5, 5, 3, 3), turn_at(4, 5, 2, 0)]
}

test "the rim turns by whole steps, even across due south" {
  attempt = Attempt.of([turn_at(5, 5, 3, 1)])
  expect dragged(attempt, (5.8, 7.9), (4.2, 7.9)).turns() == [turn_at(5, 5, 3, 2)]
  expect dragged(attempt, (2.0, 5.0), (5.2, 9.0)).turns() == [turn_at(5, 5, 3, 10)]
}

test "the pin moves a turntable, but not out of the house" {
  attempt = Attempt.of([turn_at(5, 5, 3, 4)])
  expect dragged(attempt, (5.0, 5.0), (40.0, -3.0)).turns() == [turn_at(13, 3, 3, 4)]
}

test "a tap chooses the turntable whose center is nearest, or none" {
  attempt = Attempt.of([turn_at(5, 5, 3, 4), turn_at(8, 5, 3, 4)])
  expect dragged(attempt, (6.0, 5.0), (6.0, 5.1)).chosen == attempt.cuts[0].id
  expect dragged(attempt, (14.0, 9.0), (14.0, 9.0)) == Attempt { cuts: attempt.cuts }
}
