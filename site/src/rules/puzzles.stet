// A puzzle is two plans, and the owner's turns that change the first into the second.
import ./attempts { Attempt, Side, most_cuts }
import ./plans { Cell, Plan, cell_count }
import ./turntable { Turn, reversed }

// Only this file can make a Puzzle, so whatever the maker proposes has to get past
// `Puzzle.checked`.
pub type Puzzle {
  pub readonly day: Plan,
  pub readonly night: Plan,
  pub readonly answer: List<Turn>,
}
  // The player has enough turntables to make the owner's turns.
  claim @answer.size <= most_cuts
  claim @night == @day.after(@answer)
  claim @day.is_visibly_unlike(@night)
  claim every index in 0..@answer.size {
    @night.is_visibly_unlike(@day.after(without(@answer, index)))
  }
  claim every index in 0..@answer.size {
    @day.after(@answer[..index]).is_visibly_unlike(@day.after(@answer[..index + 1]))
  }

fn without(turns: [Turn], index: Int) -> List<Turn> {
  claim if 0 <= index < turns.size { result == turns.without(index) }

  turns[..index] + turns[index + 1..]
}

// Why a puzzle is discarded. Places in the list count from 0.
pub type Flaw = plans_alike | unseen_turn(place: Int)

// A turn shows if it makes a visible difference when it's made, and so would leaving it out.
pub spec fn turn_shows(day: Plan, answer: [Turn], index: Int) -> Bool {
  require 0 <= index < answer.size <= most_cuts

  day.after(answer).is_visibly_unlike(day.after(without(answer, index)))
    and day.after(answer[..index]).is_visibly_unlike(day.after(answer[..index + 1]))
}

// Discards the puzzle if its turns cancel out, if it would look the same without one of them, or if
// one doesn't show when it's made. Those last two aren't quite the same, since a later turn can set
// a difference askew, where it covers a few more cells or a few less.
pub fn Puzzle.checked(day: Plan, answer: [Turn]) -> Puzzle {
  proved require answer.size <= most_cuts
  claim never panics

  spec every_turn_shows = every index in 0..answer.size { turn_shows(day, answer, index) }
  claim succeeds == (every_turn_shows and day.is_visibly_unlike(day.after(answer)))
  claim if succeeds { result.day == day and result.answer == answer }
  claim if fails :plans_alike { not day.is_visibly_unlike(day.after(answer)) }
  claim if fails :unseen_turn(place) {
    0 <= place < answer.size and not turn_shows(day, answer, place)
  }

  night = day.after(answer)
  if not day.is_visibly_unlike(night) { fail Flaw.plans_alike }
  var before = day
  for index in 0..answer.size {
    invariant before == day.after(answer[..index])

    made = if index == answer.size - 1 { night } else { day.after(answer[..index + 1]) }
    shows =
      before.is_visibly_unlike(made) and night.is_visibly_unlike(day.after(without(answer, index)))
    prove shows == turn_shows(day, answer, index)
    if not shows { fail Flaw.unseen_turn(index) }
    before = made
  }

  Puzzle { day, night, answer }
}

// The player never has to guess at a turn that did nothing, since leaving one out never solves it.
pub proof fn needs_every_turn(puzzle: Puzzle, index: Int) {
  require 0 <= index < puzzle.answer.size
  claim if puzzle.judge(without(puzzle.answer, index)) returns verdict { not verdict.is_solved() }
}

pub data Verdict { wrong_cells: List<Cell> }

pub fn Verdict.is_solved(self) -> Bool { @wrong_cells.is_empty() }

// This is rounded down, so that only a solved room gets 100.
pub fn Verdict.percent_alike(self) -> Int {
  claim (result == 100) == @is_solved()

  (cell_count - @wrong_cells.size) * 100 / cell_count
}

// Any turns that make the room look like the second plan solve it, and not just the owner's.
pub fn Puzzle.judge(self, turns: [Turn]) -> Verdict {
  proved require turns.size <= most_cuts
  claim never panics
  claim result.is_solved() == (@day.after(turns) == @night)
  claim if turns == @answer { result.is_solved() }

  wrong_cells = @day.after(turns).differences(@night)
  prove if wrong_cells.first() is some(cell) { wrong_cells.has(cell) }
  Verdict { wrong_cells }
}

// The plan that one side of the marker shows. The owner's is turned back by adding to the owner's
// turns, since turning its cells would round them twice.
pub fn Puzzle.on_show(self, attempt: Attempt, side: Side) -> Plan {
  claim never panics

  turns = attempt.turns()
  match side {
    :yours => @day.after(turns[..attempt.marker()])
    :owners => @day.after(@answer + reversed(turns[attempt.marker()..]))
  }
}

// If the cards past the marker are the owner's last turns, the plan for after dark is the room that
// the owner's earlier turns make, whatever cards come before the marker.
pub proof fn turning_back_is_exact(puzzle: Puzzle, attempt: Attempt, kept: Int) {
  require 0 <= kept <= puzzle.answer.size
  require attempt.turns()[attempt.marker()..] == puzzle.answer[kept..]
  claim puzzle.on_show(attempt, :owners) == puzzle.day.after(puzzle.answer[..kept])
  claim if kept == 0 { puzzle.on_show(attempt, :owners) == puzzle.day }

  back = reversed(attempt.turns()[attempt.marker()..])
  plans.reversing_unwinds(puzzle.day, puzzle.answer, attempt.turned_back, puzzle.answer + back)
}

// With the marker at the end, the plans on show are the two that are judged.
pub proof fn shows_what_is_judged(puzzle: Puzzle, attempt: Attempt) {
  require attempt.turned_back == 0
  claim puzzle.on_show(attempt, :yours) == puzzle.day.after(attempt.turns())
  claim puzzle.on_show(attempt, :owners) == puzzle.night
}

// A player who has found just the owner's turns is never shown a difference, wherever they meet.
pub proof fn the_ends_meet(puzzle: Puzzle, attempt: Attempt) {
  require attempt.turns() == puzzle.answer
  claim puzzle.on_show(attempt, :yours) == puzzle.on_show(attempt, :owners)

  turning_back_is_exact(puzzle, attempt, attempt.marker())
}

pub fn Puzzle.differences_on_show(self, attempt: Attempt) -> List<Cell> {
  claim every cell: Cell {
    result.has(cell)
      == (@on_show(attempt, :yours).cells[cell] != @on_show(attempt, :owners).cells[cell])
  }

  @on_show(attempt, :yours).differences(@on_show(attempt, :owners))
}

// In a solved room, the marker stays at the end.
pub fn Puzzle.settle_marker(self, edit attempt: Attempt) {
  claim attempt.cuts == old attempt.cuts and attempt.chosen == old attempt.chosen
  claim attempt.turned_back
    == if @day.after(attempt.turns()) == @night { 0 } else { old attempt.turned_back }

  if attempt.turned_back > 0 and @judge(attempt.turns()).is_solved() { attempt.turned_back = 0 }
}
