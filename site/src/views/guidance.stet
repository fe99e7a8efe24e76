// A sentence on what to do next.
import browser
import ../aids
import ../animation
import ../game
import ../rules/attempts { most_cuts }
import ../words
import ./holding { held_height }

pub view Guidance() {
  live height = held_height()

  <p
    class="guidance"
    class.solved={game.is_solved}
    class.hint={aids.hint is not none}
    role="status"
    style.height={if @height.held is some(pixels) { "{pixels}px" }}
    on.mount={@height.watch(element)}
  >
    {advice()}
  </p>
}

fn advice() -> Text {
  if game.is_solved { return congratulations() }
  if aids.hint is some(hint) { return "The butler coughs. “{words.hint(hint)}”" }
  if game.attempt.cuts.is_empty() {
    return "Press a peg and drag outward to cut a circle. You can trace one on either plan."
  }

  chosen = game.attempt.chosen_cut()
  if chosen?.turn.steps == 0 {
    return "Now turn it, by dragging the brass handle round on the plan for visitors."
  }

  if game.attempt.is_full() {
    return "The floor can take only {most_cuts} turntables. Remove one to cut another."
  }

  if chosen is none {
    return "Choose a turntable to change it, or drag from a peg to cut another."
  }

  if game.attempt.cuts.size > 1 {
    return "Where circles overlap, their order matters. Drag the cards below to change it."
  }

  "Drag the handle to turn it, or its number to move it. Drag from another peg to cut again."
}

fn congratulations() -> Text {
  if animation.is_parlor {
    return "Just an innocent parlor. Pull again once the visitors have gone."
  }

  if animation.state.is_unwinding {
    return "The floor rumbles, and the workshop begins to swivel out of sight."
  }

  "Solved in {game.turns.size.with_noun("turn", "turns")}! Now pull the candlestick to hide the workshop."
}
