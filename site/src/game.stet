// The room that's being played, and the player's attempt at it.
import extra/sortable
import extra/undo
import ./making/maker { Recipe }
import ./rules/attempts { Attempt, Nudge, nudged }
import ./rules/turntable { Circle, Turn }

pub var room = maker.make(Recipe { turn_count: 1, seed: 0 })
pub var attempt = Attempt {}
pub var history = undo.History<Attempt>.new()

pub live turns = @attempt.turns()
pub live verdict = @room.puzzle.judge(@turns)
pub live is_solved = @verdict.is_solved()

// Every change to the turntables comes through here, and is one step for Undo.
pub fn commit(next: Attempt) {
  if next.cuts != @attempt.cuts { @history.record(@attempt) }
  @attempt = next
}

fn change(make_change: fn(edit Attempt)) {
  var next = copy @attempt
  make_change(edit next)
  commit(next)
}

pub fn choose(id: Int?) { @attempt.chosen = id }

pub fn cut_in_middle() {
  change(it => it.add(Turn { circle: Circle { column: 8, row: 6, radius: 3 }, steps: 0 }))
}

pub fn can_nudge(nudge: Nudge) -> Bool {
  @attempt.chosen_cut() is some(cut) and nudged(cut.turn, nudge) is not none
}

pub fn nudge_chosen(nudge: Nudge) {
  cut = @attempt.chosen_cut() else return
  turn = nudged(cut.turn, nudge) else return
  change(it => it.set_chosen_turn(turn))
}

pub fn remove_chosen() { change(it => it.remove_chosen()) }

pub fn reorder(move: sortable.Move<Int>) { change(it => move.apply(edit it.cuts, cut => cut.id)) }

pub fn start_over() { commit(Attempt {}) }

pub fn go_back() { @history.undo(edit @attempt) }

pub fn go_forward() { @history.redo(edit @attempt) }
