import ./samples { turn_at }

fn dragged(attempt: Attempt, from: (F64, F64), to: (F64, F64), side: Side = :yours) -> Attempt {
  start = Spot { x: from.0, y: from.1 }
  var drag = Drag { side, grip: grip_at(side, start, attempt), from: start, to: start }
  drag.follow(Spot { x: to.0, y: to.1 })
  drag.outcome(attempt, :yours)
}

test "a circle snaps to a peg and a whole radius, and stops at the edge of the house" {
  expect dragged(Attempt {}, (5.3, 4.8), (7.7, 5.0)).turns() == [turn_at(5, 5, 3, 0)]
  expect dragged(Attempt {}, (2.0, 5.0), (9.0, 5.0)).turns() == [turn_at(2, 5, 2, 0)]
  expect dragged(Attempt {}, (-0.4, 11.4), (9.0, 5.0)).turns() == [turn_at(1, 10, 1, 0)]
  expect dragged(Attempt {}, (5.0, 5.0), (5.5, 5.0)).turns() == []
}

test "the inside of a turntable turns it only until it has been turned" {
  fresh = Attempt.of([turn_at(5, 5, 3, 0)])
  turned = dragged(fresh, (6.5, 5.0), (5.0, 6.5))
  expect turned.turns() == [turn_at(5, 5, 3, 3)]
  expect dragged(turned, (4.0, 5.0), (4.0, 7.0)).turns()
    == [turn_at(5, 5, 3, 3), turn_at(4, 5, 2, 0)]
}

test "the rim turns by whole steps, even across due south" {
  attempt = Attempt.of([turn_at(5, 5, 3, 1)])
  expect dragged(attempt, (5.8, 7.9), (4.2, 7.9)).turns() == [turn_at(5, 5, 3, 2)]
  expect dragged(attempt, (2.0, 5.0), (5.2, 9.0)).turns() == [turn_at(5, 5, 3, 10)]
}

test "the pin moves a turntable, but not out of the house" {
  attempt = Attempt.of([turn_at(5, 5, 3, 4)])
  expect dragged(attempt, (5.0, 5.0), (40.0, -3.0)).turns() == [turn_at(13, 3, 3, 4)]
}

test "a tap chooses the turntable whose center is nearest, or none" {
  attempt = Attempt.of([turn_at(5, 5, 3, 4), turn_at(8, 5, 3, 4)])
  expect dragged(attempt, (6.0, 5.0), (6.0, 5.1)).chosen == attempt.cuts[0].id
  expect dragged(attempt, (14.0, 9.0), (14.0, 9.0)) == Attempt { cuts: attempt.cuts }
}

// Made as a quarter turn counterclockwise, it's turned back with its handle to the east.
test "a turntable past the marker is turned and moved on the owner's plan, and not on yours" {
  attempt = Attempt.of([turn_at(5, 5, 3, 9)], turned_back: 1)
  expect dragged(attempt, (8.6, 5.0), (5.0, 8.0), side: :owners).turns() == [turn_at(5, 5, 3, 6)]
  expect dragged(attempt, (5.0, 5.0), (7.0, 6.0), side: :owners).turns() == [turn_at(7, 6, 3, 9)]
  expect dragged(attempt, (5.0, 5.0), (7.0, 5.0)).turns()
    == [turn_at(5, 5, 2, 0), turn_at(5, 5, 3, 9)]
}

test "a floor that's held between two steps stays under the pointer, on either plan" {
  (side, made) = each((Side.yours, 0.4), (Side.owners, -0.4))
  turn = turn_at(5, 5, 3, 0)
  (from, to) = (handle_of(turn.circle, 0.0), handle_of(turn.circle, 0.4))
  drag = Drag { side, grip: :turning(turn), from, to, is_tap: false }
  expect (drag.slack() - made).abs() < 0.001
}

test "a tap chooses a turntable of its own plan before one of the other's" {
  turns = [turn_at(5, 5, 2, 4), turn_at(5, 5, 2, 1), turn_at(12, 5, 2, 1), turn_at(9, 9, 1, 1)]
  attempt = Attempt.of(turns, turned_back: 3)
  expect dragged(attempt, (5.0, 5.0), (5.0, 5.0)).chosen == attempt.cuts[0].id
  expect dragged(attempt, (5.0, 5.0), (5.0, 5.0), side: :owners).chosen == attempt.cuts[1].id
  expect dragged(attempt, (12.0, 5.0), (12.0, 5.0)).chosen == attempt.cuts[2].id
}
