// What each of the two canvases shows.
import ./drawing/floors { Swing, swings }
import ./drawing/markings { Marking }
import ./drawing/scenes { Scene }
import ./game
import ./pointing
import ./rules/attempts { Cut }

pub live your_room = Scene {
  swings: pointing.preview.cuts.map(swing_of),
  markings: tools() + aim(),
}

pub live night_plan = Scene {
  swings: swings(game.room.puzzle.answer),
  darkness: 1,
  power: 1,
  markings: chosen_outline() + aim(),
}

fn swing_of(cut: Cut) -> Swing {
  slack = if cut.id == pointing.preview.chosen { pointing.drag?.slack() else 0.0 } else { 0.0 }
  Swing { circle: cut.turn.circle, steps: F64(cut.turn.steps) + slack }
}

// The chosen turntable comes last, so that nothing covers its handle or its pin.
fn tools() -> List<Marking> {
  var others = List<Marking>(), chosen = List<Marking>()
  for index, cut in pointing.preview.cuts {
    number = Marking.number(cut.turn.circle, index + 1)
    if cut.id == pointing.preview.chosen {
      chosen = [:dial(swing_of(cut)), number]
    } else {
      others += [:outline(cut.turn.circle), number]
    }
  }

  others + chosen
}

fn chosen_outline() -> List<Marking> {
  cut = pointing.preview.chosen_cut() else return []
  [:outline(cut.turn.circle)]
}

// The peg under the pointer is ringed on both plans, which helps in comparing them.
fn aim() -> List<Marking> {
  (column, row) = pointing.aimed_peg else return []
  [:peg(column, row)]
}
