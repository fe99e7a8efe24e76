// Runs the frames while anything is moving, and works the candlestick.
import ./game
import ./pointing
import ./rules/attempts { Cut }
import ./rules/motion { Goal, Motion }
import ./sound

pub var state = Motion {}

// How long the machines have been running.
pub var seconds = 0.0

var wants_stillness = Window.matches_media("(prefers-reduced-motion: reduce)")

live goal = Goal {
  angles: Map.of(pointing.preview.cuts, cut => (cut.id, held_angle(cut))),
  is_solved: game.is_solved,
}

pub live are_machines_lit = game.can_run_machines and @state.is_workshop(@goal)
pub live is_parlor = @state.is_parlor(@goal)
live are_machines_moving = @are_machines_lit and not @wants_stillness

fn held_angle(cut: Cut) -> F64 {
  slack = if cut.id == pointing.preview.chosen { pointing.drag?.slack() else 0.0 } else { 0.0 }
  F64(cut.turn.steps) + slack
}

task enter_room {
  restart on game.room.recipe

  @state = Motion {}
}

task animate {
  run while @are_machines_moving or not @state.is_settled(@goal)

  var last_frame = await Window.next_frame()
  loop {
    now = await Window.next_frame()

    // A hidden tab gets no frames, so a long gap counts as a short one.
    elapsed = min(now - last_frame, 100.0) / 1000.0
    last_frame = now
    @state.advance(@goal, elapsed)
    @seconds = if @are_machines_moving { @seconds + elapsed } else { 0.0 }
  }
}

task rumble_while_swiveling {
  run while 0.0 < @state.unwound < F64(game.turns.size)

  loop {
    sound.rumble()
    await sleep(70ms)

    // A hidden tab gets no frames, so it goes quiet for as long as the swivel is paused.
    _ = await Window.next_frame()
  }
}

// A pull in the middle of a swivel sends the room back from wherever it has got to.
pub action pull_candlestick() {
  restart if running

  if not game.is_solved { return }
  @state.is_unwinding = not @state.is_unwinding

  // The candlestick leans for as long as this runs.
  await sleep(450ms)
}
