// Help for a player who's stuck.
import ./game
import ./rules/hints { Hint }
import ./rules/plans { Cell }

pub var shows_differences = false
var asked: Hint? = none

// With the marker at the end, the plans on show are the ones that have just been judged.
pub live differences: List<Cell> = if not @shows_differences {
  []
} else if game.attempt.turned_back == 0 {
  game.verdict.wrong_cells
} else {
  game.room.puzzle.differences_on_show(game.attempt)
}

live next_hint = due_hint(can_cut: not game.attempt.is_full())

// A hint stays until it has been followed, and a different one has to be asked for. Chalk stays on
// a full floor too, since a turntable can still be moved onto it.
pub live hint = if @asked == @next_hint or @asked == due_hint(can_cut: true) {
  @asked
} else {
  none
}

pub live chalked = if @hint is some(:cut(circle)) { some(circle) } else { none }

fn due_hint(can_cut: Bool) -> Hint? {
  if game.is_solved { none } else { hints.next(game.room.puzzle.answer, game.turns, can_cut) }
}

// A hint that outlasted the solving would give the answer away to the next player.
task forget_hint {
  restart on game.room.recipe, game.is_solved

  @asked = none
}

pub fn ask_for_hint() { @asked = @next_hint }

pub fn toggle_differences() { @shows_differences = not @shows_differences }
