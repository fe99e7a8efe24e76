// What each of the two canvases shows.
import ./aids
import ./animation
import ./drawing/floors { Swing, swings }
import ./drawing/markings { Marking }
import ./drawing/scenes { Scene }
import ./game
import ./pointing

pub live your_room = Scene {
  swings: List.filled_by(pointing.preview.cuts.size, swing_at),
  darkness: animation.state.darkness,
  power: if animation.is_workshop { animation.state.power } else { 0.0 },
  seconds: animation.seconds,
  has_pegs: not game.is_solved,
  markings: if game.is_solved { [] } else { differences() + chalk() + tools() + aim() },
}

pub live night_plan = Scene {
  swings: swings(game.room.puzzle.answer),
  darkness: 1,
  power: 1,
  has_pegs: not game.is_solved,
  markings: if game.is_solved { [] } else { chalk() + chosen_outline() + aim() },
}

fn swing_at(index: Int) -> Swing {
  cut = pointing.preview.cuts[index]
  steps = if game.is_solved and animation.state.unwound > 0.0 {
    animation.state.swiveled(index, game.turns.size, cut.turn.steps)
  } else {
    animation.state.angles.get(cut.id) else F64(cut.turn.steps)
  }

  Swing { circle: cut.turn.circle, steps }
}

// The chosen turntable comes last, so that nothing covers its handle or its pin.
fn tools() -> List<Marking> {
  var others = List<Marking>(), chosen = List<Marking>()
  for index, cut in pointing.preview.cuts {
    number = Marking.number(cut.turn.circle, index + 1)
    if cut.id == pointing.preview.chosen {
      chosen = [:dial(swing_at(index)), number]
    } else {
      others += [:outline(cut.turn.circle, 0.45), number]
    }
  }

  others + chosen
}

fn chosen_outline() -> List<Marking> {
  cut = pointing.preview.chosen_cut() else return []
  [:outline(cut.turn.circle, 1.0)]
}

// The peg under the pointer is ringed on both plans, which helps in comparing them.
fn aim() -> List<Marking> {
  (column, row) = pointing.aimed_peg else return []
  [:peg(column, row)]
}

fn chalk() -> List<Marking> {
  if aids.hint is some(:cut(circle)) { [:chalk(circle)] } else { [] }
}

// The room is only judged once a drag is over, so the marks would be wrong during one.
fn differences() -> List<Marking> {
  is_dragging = pointing.drag is some(drag) and not drag.is_tap
  if aids.shows_differences and not is_dragging { [:wrong(game.verdict.wrong_cells)] } else { [] }
}
