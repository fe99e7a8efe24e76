// The butler's hints, each of which takes the player one step toward the owner's turns.
import ./turntable { Circle, Turn }

// Places in the list count from 0.
pub type Hint = cut(Circle) | turn(Turn) | remove(place: Int) | reorder(from: Int, to: Int)

// The owner never uses a circle twice. Returns none once the player has just the owner's turns.
pub fn next(answer: [Turn], turns: [Turn], can_cut: Bool) -> Hint? {
  // A hint is true to the owner's turns, and never asks for what the player has already done.
  claim if result is some(:cut(circle)) {
    can_cut
      and (any turn in answer { turn.circle == circle })
      and every turn in turns { turn.circle != circle }
  }

  claim if result is some(:turn(wanted)) {
    answer.has(wanted)
      and not turns.has(wanted)
      and any turn in turns { turn.circle == wanted.circle }
  }

  claim if result is some(:remove(place)) {
    0 <= place < turns.size and (not answer.has(turns[place]) or turns[..place].has(turns[place]))
  }

  claim if result is some(:reorder(from, to)) {
    from != to and 0 <= from < turns.size and 0 <= to < answer.size and turns[from] == answer[to]
  }

  // The last turn is the easiest to see in the plan, so the hints work backward from there.
  for wanted in reverse answer {
    if turns.has(wanted) { continue }
    if turns.any(turn => turn.circle == wanted.circle) { return :turn(wanted) }
    if can_cut { return :cut(wanted.circle) }
  }

  for place, turn in turns {
    if not answer.has(turn) or turns[..place].has(turn) { return :remove(place) }
  }

  for place, wanted in answer {
    if turns.find(wanted) is some(from) and from != place { return :reorder(from, place) }
  }

  none
}
