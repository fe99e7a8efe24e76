import ./samples { turn_at }

test "a turn comes round to nothing in either direction" {
  expect nudged(turn_at(5, 5, 2, 11), :clockwise) == turn_at(5, 5, 2, 0)
  expect nudged(turn_at(5, 5, 2, 0), :counterclockwise) == turn_at(5, 5, 2, 11)
}

test "a circle can't be nudged out of the house, or down to nothing" {
  corner = turn_at(1, 1, 1, 0)
  expect Nudge.all.filter(nudge => nudged(corner, nudge) is none) == [:smaller, :larger, :left, :up]
  far_corner = turn_at(11, 6, 5, 0)
  expect Nudge.all.filter(nudge => nudged(far_corner, nudge) is none) == [:larger, :down, :right]
}

test "removing a cut and adding another leaves each with its own id" {
  var attempt = Attempt {}
  for column in 3..6 { attempt.add(turn_at(column, 5, 2, 1)) }
  attempt.chosen = attempt.cuts[0].id
  attempt.remove_chosen()
  attempt.add(turn_at(9, 5, 2, 1))
  attempt.set_chosen_turn(turn_at(9, 5, 2, 4))
  expect attempt.turns() == [turn_at(4, 5, 2, 1), turn_at(5, 5, 2, 1), turn_at(9, 5, 2, 4)]
}

type Place = Int where 0 <= it <= most_cuts
type Step = add(Side) | remove(Place) | shift(Shift) | move(from: Place, to: Place)

// The model is a line of text, such as "ab|c", with a letter for each card.
fn spelled(attempt: Attempt) -> List<u8> {
  var line = List<u8>()
  for side in Side.all {
    if side == :owners { line.push('|') }
    for cut in attempt.cuts_on(side) {
      expect attempt.side_of(cut) == side
      line.push(u8(96 + cut.turn.circle.column))
    }
  }

  line
}

test "the cards and the marker go where they would in a line of text" (steps: List<Step>) {
  var attempt = Attempt {}, line: List<u8> = ['|']
  for step in steps {
    bar = line.find('|') else panic("the model has lost its marker")
    match step {
      :add(side) => {
        letter = "abcdefghi".bytes.first_where(it => not line.has(it)) else panic("there are nine")
        attempt.add(turn_at(Int(letter) - 96, 5, 1, 1), side: side)
        if line.size < 9 {
          line.insert(if side == :yours { bar } else { bar + 1 }, letter)
        }
      }
      :remove(place) => {
        attempt.chosen = attempt.rows().get(place)?.id()
        attempt.remove_chosen()
        if place < line.size and place != bar { _ = line.remove(place) }
      }
      :shift(shift) => {
        to = if shift == :earlier { bar - 1 } else { bar + 1 }
        expect attempt.can_shift(shift) == (0 <= to < line.size)
        attempt.shift_marker(shift)
        if 0 <= to < line.size { line.swap(bar, to) }
      }
      :move(from, to) => {
        var order = attempt.rows()
        (row, letter) = (order.remove(from % order.size), line.remove(from % line.size))
        order.insert(min(to, order.size), row)
        line.insert(min(to, line.size), letter)
        attempt.arrange(order)
      }
    }

    expect spelled(attempt) == line
  }
}
