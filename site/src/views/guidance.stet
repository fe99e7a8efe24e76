// A sentence on what to do next.
import browser
import ../aids
import ../animation
import ../game
import ../rules/attempts { most_cuts }
import ../words
import ./holding { held_height }

pub view Guidance() {
  live height = held_height()

  <p
    class="guidance"
    class.solved={game.is_solved}
    class.hint={aids.hint is not none}
    role="status"
    style.height={if @height.held is some(pixels) { "{pixels}px" }}
    on.mount={@height.watch(element)}
  >
    {advice()}
  </p>
}

fn advice() -> Text {
  if game.is_solved { return congratulations() }
  if aids.hint is some(hint) {
    return "The butler coughs. “{words.hint(hint, game.attempt)}”"
  }

  if game.attempt.cuts.is_empty() {
    return "Press a peg and drag outward to cut a circle. You can trace one on either plan."
  }

  chosen = game.attempt.chosen_cut()
  if chosen is some(cut) and cut.turn.steps == 0 {
    side = game.attempt.side_of(cut)
    turn_it = if side == :yours { "turn it" } else { "turn it back" }
    return "Now {turn_it}, by dragging the brass handle round on {words.plan(side)}."
  }

  if game.attempt.is_full() {
    return "The floor can take only {most_cuts} turntables. Remove one to cut another."
  }

  cut = chosen else return "Choose a turntable to change it, or drag from a peg to cut another."

  // With a card past the marker, the handle could be on either plan, so it matters more to say
  // which.
  if game.attempt.cuts.size > 1 and game.attempt.turned_back == 0 {
    return "Where circles overlap, their order matters. Drag the cards below to change it."
  }

  "On {words.plan(game.attempt.side_of(cut))}, its handle turns it and its number moves it. Or cut another."
}

fn congratulations() -> Text {
  if animation.is_parlor {
    return "Just an innocent parlor. Pull again once the visitors have gone."
  }

  if animation.state.is_unwinding {
    return "The floor rumbles, and the workshop begins to swivel out of sight."
  }

  "Solved in {game.turns.size.with_noun("turn", "turns")}! Now pull the candlestick to hide the workshop."
}
