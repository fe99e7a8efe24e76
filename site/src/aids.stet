// Help for a player who's stuck.
import ./game
import ./rules/hints { Hint }

pub var shows_differences = false
var asked: Hint? = none

live next_hint = if game.is_solved {
  none
} else {
  hints.next(game.room.puzzle.answer, game.turns, not game.attempt.is_full())
}

// A hint stays until it has been followed, and the next one has to be asked for.
pub live hint = if @asked == @next_hint { @asked } else { none }

task enter_room {
  restart on game.room.recipe

  @asked = none
}

pub fn ask_for_hint() { @asked = @next_hint }

pub fn toggle_differences() { @shows_differences = not @shows_differences }
