// How the picture catches up with the game. Nothing here decides whether a room is solved.
import ./attempts { shorter_way }
import ./geometry { Steps, half_turn, steps_around }

pub const seconds_per_turn = 1.1

// Where the picture is heading: each turntable's angle in steps, by its id.
pub data Goal { angles: Map<Int, F64>, is_solved: Bool }

pub data Motion {
  angles: Map<Int, F64> = Map(),

  // How many turns the candlestick has undone, counting from the last, and which way it's going.
  unwound: F64 = 0.0,
  is_unwinding: Bool = false,

  // These go from 0 to 1, as night falls and as the machines start up.
  darkness: F64 = 0.0,
  power: F64 = 0.0,
}

pub fn Motion.advance(edit self, goal: Goal, seconds: F64) {
  @angles = Map.of(goal.angles.keys(), id => (id, @next_angle(id, goal.angles[id], seconds)))
  count = F64(goal.angles.size)
  if not goal.is_solved { (@unwound, @is_unwinding) = (0.0, false) }
  @unwound = toward(
    min(@unwound, count),
    if @is_unwinding { count } else { 0.0 },
    seconds / seconds_per_turn,
  )
  @darkness =
    toward(@darkness, if goal.is_solved { 1.0 - @unwound / count } else { 0.0 }, seconds * 1.5)

  // Running machines are drawn where they end up, so they stop the moment that the floor moves.
  @power = if @is_workshop(goal) { toward(@power, 1.0, seconds * 1.5) } else { 0.0 }
}

pub fn Motion.is_workshop(self, goal: Goal) -> Bool {
  goal.is_solved and @unwound == 0.0 and @angles == goal.angles
}

pub fn Motion.is_settled(self, goal: Goal) -> Bool {
  var later = copy self
  later.advance(goal, 1.0)
  later == self
}

// Eases the shorter way round.
fn Motion.next_angle(self, id: Int, goal: F64, seconds: F64) -> F64 {
  now = @angles.get(id) else return goal
  behind = (goal - now + F64(half_turn)).floor_mod(F64(steps_around)) - F64(half_turn)
  if behind.abs() < 0.01 { goal } else { goal - behind * (-seconds * 20.0).exp() }
}

fn toward(now: F64, goal: F64, most: F64) -> F64 { goal.clamp(now - most, now + most) }

// The angle of one of `count` turns, while the candlestick has the room partly unwound.
pub fn Motion.swiveled(self, index: Int, count: Int, steps: Steps) -> F64 {
  made = (F64(count - index) - @unwound).clamp(0.0, 1.0)
  F64(shorter_way(steps)) * made * made * (3.0 - 2.0 * made)
}
