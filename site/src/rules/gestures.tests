import ./samples { turn_at }

fn dragged(
  attempt: Attempt,
  from: (F64, F64),
  to: (F64, F64),
  side: Side = :yours,
  chalked: Circle? = none,
) -> Attempt {
  start = Spot { x: from.0, y: from.1 }
  var drag = Drag { side, grip: grip_at(side, start, attempt, chalked), from: start, to: start }
  drag.follow(Spot { x: to.0, y: to.1 })
  expect not drag.is_tap
  drag.outcome(attempt, :yours)
}

fn tapped(attempt: Attempt, x: F64, y: F64, side: Side = :yours) -> Int? {
  chosen_by_tap(side, Spot { x, y }, attempt)
}

type Effect = cuts | turns | moves

// README.md's rule, for a press on the plan that shows the chosen turn. It works in inches.
fn effect_of_press(x: Int, y: Int, shown: Turn, is_on_chalk: Bool) -> Effect {
  (east, south) = (F64(x - shown.circle.column * 12), F64(y - shown.circle.row * 12))
  (radius, angle) = (F64(shown.circle.radius * 12), F64(shown.steps * 30).to_radians())
  if east.hypot(south) < 6.0 { return :moves }
  if (east - radius * angle.sin()).hypot(south + radius * angle.cos()) < 9.6 { return :turns }
  is_inside = east.hypot(south) < radius - 0.5
  if shown.steps == 0 and is_inside and not is_on_chalk { :turns } else { :cuts }
}

// Drags from every peg of both plans, and from every four inches between them.
test "wherever a drag starts, it does what README.md says, and changes no other card" (
  other: Turn,
  chosen: Turn,
  chalked: Circle?,
) {
  (is_turned, turned_back) = (each(true, false), each(0, 1))
  turn = Turn { ..chosen, steps: if is_turned { chosen.steps } else { 0 } }
  attempt = Attempt.of([other, turn], turned_back: turned_back)
  home = attempt.side_of(attempt.cuts[1])
  shown = home.facing(turn)
  center = center_of(turn.circle)
  for side in Side.all {
    for x in 8..=184 by 4 {
      for y in 8..=124 by 4 {
        from = (F64(x) / 12.0, F64(y) / 12.0)
        (column, row) = ((x + 6) / 12, (y + 6) / 12)
        is_on_chalk = chalked?.column == column and chalked?.row == row
        effect = if side == home { effect_of_press(x, y, shown, is_on_chalk) } else { :cuts }
        var wanted: List<Turn> = [other, turn]
        to = match effect {
          :cuts => {
            wanted.insert(attempt.marker(), turn_at(column, row, 1, 0))
            (F64(column + 1), F64(row))
          }
          :turns => {
            wanted[1] = home.facing(Turn { ..shown, steps: (shown.steps + 3) % 12 })
            (center.x - (from.1 - center.y), center.y + (from.0 - center.x))
          }
          :moves => {
            elsewhere = if column == 8 { 9 } else { 8 }
            wanted[1] = turn_at(elsewhere, 5, turn.circle.radius, turn.steps)
            (F64(elsewhere), 5.0)
          }
        }

        expect dragged(attempt, from, to, side: side, chalked: chalked).turns() == wanted
      }
    }
  }
}

test "a circle snaps to a peg and a whole radius, and stops at the edge of the house" {
  expect dragged(Attempt {}, (5.3, 4.8), (7.7, 5.0)).turns() == [turn_at(5, 5, 3, 0)]
  expect dragged(Attempt {}, (2.0, 5.0), (9.0, 5.0)).turns() == [turn_at(2, 5, 2, 0)]
  expect dragged(Attempt {}, (-0.4, 11.4), (9.0, 5.0)).turns() == [turn_at(1, 10, 1, 0)]
  expect dragged(Attempt {}, (5.0, 5.0), (5.5, 5.0)).turns() == []
}

test "the inside of a turntable turns it only until it has been turned" {
  fresh = Attempt.of([turn_at(5, 5, 3, 0)])
  turned = dragged(fresh, (6.5, 5.0), (5.0, 6.5))
  expect turned.turns() == [turn_at(5, 5, 3, 3)]
  expect dragged(turned, (4.0, 5.0), (4.0, 7.0)).turns()
    == [turn_at(5, 5, 3, 3), turn_at(4, 5, 2, 0)]
}

test "the handle turns by whole steps, even across due south" {
  expect dragged(Attempt.of([turn_at(5, 5, 3, 6)]), (5.7, 7.9), (4.2, 7.9)).turns()
    == [turn_at(5, 5, 3, 7)]
  expect dragged(Attempt.of([turn_at(5, 5, 3, 9)]), (2.0, 5.0), (5.2, 9.0)).turns()
    == [turn_at(5, 5, 3, 6)]
}

test "a peg on the rim cuts, though the press is a pixel inside a circle that's not turned yet" {
  fresh = Attempt.of([turn_at(5, 5, 3, 0)])
  expect dragged(fresh, (7.97, 5.0), (8.0, 7.0)).turns()
    == [turn_at(5, 5, 3, 0), turn_at(8, 5, 2, 0)]
}

test "the number moves a turntable, but not out of the house" {
  attempt = Attempt.of([turn_at(5, 5, 3, 4)])
  expect dragged(attempt, (5.0, 5.0), (40.0, -3.0)).turns() == [turn_at(13, 3, 3, 4)]
}

test "a tap chooses the turntable whose center is nearest, or none" {
  attempt = Attempt.of([turn_at(5, 5, 3, 4), turn_at(8, 5, 3, 4)])
  expect tapped(attempt, 6, 5) == attempt.cuts[0].id
  expect tapped(attempt, 14, 9) is none
}

test "a tap on the chosen turntable's rim, or inside one that's not turned, leaves it chosen" {
  (steps, x) = each((4, 5.0), (0, 5.0), (0, 6.0))
  attempt = Attempt.of([turn_at(5, 5, 3, 4), turn_at(8, 5, 3, steps)])
  expect tapped(attempt, x, 5) == attempt.chosen
}

// Made as a quarter turn counterclockwise, it's turned back with its handle to the east.
test "a turntable past the marker is turned and moved on the owner's plan, and not on yours" {
  attempt = Attempt.of([turn_at(5, 5, 3, 9)], turned_back: 1)
  expect dragged(attempt, (8.6, 5.0), (5.0, 8.0), side: :owners).turns() == [turn_at(5, 5, 3, 6)]
  expect dragged(attempt, (5.0, 5.0), (7.0, 6.0), side: :owners).turns() == [turn_at(7, 6, 3, 9)]
  expect dragged(attempt, (5.0, 5.0), (7.0, 5.0)).turns()
    == [turn_at(5, 5, 2, 0), turn_at(5, 5, 3, 9)]
}

test "a floor that's held between two steps stays under the pointer, on either plan" {
  (side, made) = each((Side.yours, 0.4), (Side.owners, -0.4))
  turn = turn_at(5, 5, 3, 0)
  (from, to) = (handle_of(turn.circle, 0.0), handle_of(turn.circle, 0.4))
  drag = Drag { side, grip: :turning(turn), from, to, is_tap: false }
  expect (drag.slack() - made).abs() < 0.001
}

test "a tap chooses a turntable of its own plan before one of the other's" {
  turns = [turn_at(5, 5, 2, 4), turn_at(5, 5, 2, 1), turn_at(12, 5, 2, 1), turn_at(9, 9, 1, 1)]
  attempt = Attempt.of(turns, turned_back: 3)
  expect tapped(attempt, 5, 5) == attempt.cuts[0].id
  expect tapped(attempt, 5, 5, side: :owners) == attempt.cuts[1].id
  expect tapped(attempt, 12, 5) == attempt.cuts[2].id
}
