import ./attempts { most_cuts }
import ./samples { turn_at }

// There are few of each, so that the player's turns often share a circle with the owner's.
type Column = Int where 3 <= it <= 7
type Angle = Int where 0 <= it <= 2
type Guesses = List<(Column, Angle)> where it.size <= most_cuts

const three_turns: List<Turn> = [turn_at(5, 5, 3, 1), turn_at(3, 5, 3, 2), turn_at(6, 5, 3, 1)]

// The longest answer leaves the player only two turntables to spare.
const six_turns = three_turns + [turn_at(7, 5, 3, 2), turn_at(4, 5, 3, 1), turn_at(9, 5, 3, 2)]

fn obey(edit turns: List<Turn>, hint: Hint) {
  match hint {
    :cut(circle) => turns.push(Turn { circle, steps: 0 })
    :turn(wanted) => turns[
      turns.find_where(turn => turn.circle == wanted.circle) else panic("it isn't cut")
    ] = wanted
    :remove(place) => _ = turns.remove(place)
    :reorder(from, to) => {
      moved = turns.remove(from)
      turns.insert(to, moved)
    }
  }
}

fn expect_hints_to_lead_home(answer: [Turn], take turns: List<Turn>) {
  for _ in 0..most_cuts + 3 * answer.size {
    obey(edit turns, next(answer, turns, turns.size < most_cuts) else break)
    expect turns.size <= most_cuts
  }

  expect turns == answer
}

test "obeying the hints leads to the owner's turns from anywhere" (guesses: Guesses) {
  expect_hints_to_lead_home(
    each(three_turns, six_turns),
    guesses.map(((column, steps)) => turn_at(column, 5, 3, steps)),
  )
}

test "a full floor is cleared before anything more is cut" {
  answer = each(three_turns, six_turns)
  expect_hints_to_lead_home(answer, List.filled(most_cuts, each(answer[0], turn_at(9, 9, 1, 1))))
}

test "of two turntables on one circle, the hint is to remove the wrong one" {
  (wrong, right) = (turn_at(9, 3, 3, 1), turn_at(9, 3, 3, 10))
  expect next([right], [wrong, right], true) == :remove(0)
  expect next([right], [right, wrong], true) == :remove(1)
}

expect next(three_turns, three_turns, true) is none
