// The mouse, pen or finger that's on one of the plans.
import ./aids
import ./game
import ./rules/attempts { Attempt, Side }
import ./rules/gestures { Drag, Grip, Spot, chosen_by_tap, grip_at }
import ./sound

// A press is dropped if the attempt changes beneath it, as by Undo.
data Press { pointer: Int, drag: Drag, began_with: Attempt }

var press: Press? = none
var hover: (Side, Spot)? = none

pub live drag = if @press is some(held) and held.began_with == game.attempt {
  some(held.drag)
} else {
  none
}

// The attempt as it would be if the pointer were lifted now.
pub live preview = if @drag is some(drag) and not drag.is_tap {
  drag.outcome(game.attempt, game.working_side)
} else {
  game.attempt
}

// What a press would do where the pointer is, or what it's doing.
pub live grip = @drag?.grip else @hover.map(((side, spot)) => grip_on(side, spot))

pub live aimed_peg = if @grip == :cutting {
  (@drag?.from else @hover?.1)?.nearest_peg()
} else {
  none
}

fn grip_on(side: Side, spot: Spot) -> Grip { grip_at(side, spot, game.attempt, aids.chalked) }

pub fn begin(pointer: Int, side: Side, spot: Spot) {
  if game.is_solved { return }
  if @drag is not none and @press?.pointer != pointer { return }
  @press = Press {
    pointer,
    drag: Drag { side, grip: grip_on(side, spot), from: spot, to: spot },
    began_with: game.attempt,
  }
}

pub fn follow(pointer: Int, side: Side, spot: Spot) {
  @hover = (side, spot)
  before = copy @preview
  if edit @press is some(held) and held.pointer == pointer { held.drag.follow(spot) }
  if @preview != before { sound.click() }
}

pub fn lift(pointer: Int) {
  if @press?.pointer != pointer { return }
  finished = copy @drag
  @press = none
  done = finished else return
  if done.is_tap {
    game.choose(chosen_by_tap(done.side, done.from, game.attempt))
  } else {
    game.commit(done.outcome(game.attempt, game.working_side))
  }
}

pub fn cancel(pointer: Int) {
  if @press?.pointer == pointer { drop_drag() }
}

pub fn drop_drag() { @press = none }

pub fn leave() { @hover = none }
