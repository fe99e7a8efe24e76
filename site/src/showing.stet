// What each of the two canvases shows.
import ./aids
import ./animation
import ./drawing/floors { Swing, swings }
import ./drawing/markings { Marking }
import ./drawing/scenes { Scene }
import ./game
import ./pointing
import ./rules/attempts { Side }

pub live your_room = Scene {
  side: :yours,
  swings: List.filled_by(pointing.preview.marker(), swing_at),
  darkness: animation.state.darkness,
  power: if animation.are_machines_lit { animation.state.power } else { 0.0 },
  seconds: animation.seconds,
  has_pegs: not game.is_solved,
  markings: if game.is_solved { [] } else { differences() + markings_on(:yours) },
}

pub live night_plan = Scene {
  side: :owners,
  swings: swings(game.room.puzzle.answer) + turning_back(),
  darkness: 1,

  // Running machines are drawn where the owner leaves them, whatever the floor has done since.
  power: if game.can_run_machines and pointing.preview.turned_back == 0 { 1.0 } else { 0.0 },
  has_pegs: not game.is_solved,
  markings: if game.is_solved { [] } else { markings_on(:owners) },
}

fn swing_at(index: Int) -> Swing {
  cut = pointing.preview.cuts[index]
  steps = if game.is_solved and animation.state.unwound > 0.0 {
    animation.state.swiveled(index, game.turns.size, cut.turn.steps)
  } else {
    animation.state.angles.get(cut.id) else F64(cut.turn.steps)
  }

  Swing {
    circle: cut.turn.circle,
    steps: if index < pointing.preview.marker() { steps } else { -steps },
  }
}

fn turning_back() -> List<Swing> {
  last = pointing.preview.cuts.size - 1
  List.filled_by(pointing.preview.turned_back, undone => swing_at(last - undone))
}

fn markings_on(side: Side) -> List<Marking> { chalk() + tools(side) + aim() }

// The chosen turntable comes last, so that nothing covers its handle or its number. If it's on the
// other plan, it's only outlined.
fn tools(side: Side) -> List<Marking> {
  var others = List<Marking>(), chosen = List<Marking>()
  for index, cut in pointing.preview.cuts {
    number = Marking.number(cut.turn.circle, index + 1)
    is_here = pointing.preview.side_of(cut) == side
    if cut.id == pointing.preview.chosen {
      chosen = if is_here {
        [:dial(swing_at(index)), number]
      } else {
        [:outline(cut.turn.circle, 1.0)]
      }
    } else if is_here {
      others += [:outline(cut.turn.circle, 0.45), number]
    }
  }

  others + chosen
}

// The peg under the pointer is ringed on both plans, which helps in comparing them.
fn aim() -> List<Marking> {
  (column, row) = pointing.aimed_peg else return []
  [:peg(column, row)]
}

fn chalk() -> List<Marking> {
  if aids.chalked is some(circle) { [:chalk(circle)] } else { [] }
}

// The room is only judged once a drag is over, so the marks would be wrong during one.
fn differences() -> List<Marking> {
  is_dragging = pointing.drag is some(drag) and not drag.is_tap
  if is_dragging { [] } else { [:wrong(aids.differences)] }
}
