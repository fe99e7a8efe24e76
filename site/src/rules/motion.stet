// How the picture catches up with the game. Nothing here decides whether a room is solved.
import ./attempts { most_cuts, shorter_way }
import ./geometry { Steps, half_turn, steps_around }
import ./plans { Plan }
import ./turntable { Turn, reversed }

pub const seconds_per_turn = 1.1

// Where the picture is heading: each turntable's angle in steps, by its id.
pub data Goal { angles: Map<Int, F64>, is_solved: Bool }

pub data Motion {
  angles: Map<Int, F64> = Map(),

  // How many turns the candlestick has undone, counting from the last, and which way it's going.
  unwound: F64 = 0.0,
  is_unwinding: Bool = false,

  // These go from 0 to 1, as night falls and as the machines start up.
  darkness: F64 = 0.0,
  power: F64 = 0.0,
}

pub fn Motion.advance(edit self, goal: Goal, seconds: F64) {
  spec end = F64(goal.angles.size)
  spec is_swiveling = goal.is_solved
    and 0.0 <= old @unwound <= end
    and 0.0 <= seconds <= 1000.0
    and goal.angles.size <= most_cuts

  // The room only goes the way that the candlestick sent it, and no further than either end.
  claim if is_swiveling { @is_unwinding == old @is_unwinding }
  claim if is_swiveling and @is_unwinding { old @unwound <= @unwound <= end }
  claim if is_swiveling and not @is_unwinding { 0.0 <= @unwound <= old @unwound }

  @angles = Map.of(goal.angles.keys(), id => (id, @next_angle(id, goal.angles[id], seconds)))
  count = F64(goal.angles.size)
  if not goal.is_solved { (@unwound, @is_unwinding) = (0.0, false) }
  @unwound = toward(
    min(@unwound, count),
    if @is_unwinding { count } else { 0.0 },
    seconds / seconds_per_turn,
  )
  @darkness =
    toward(@darkness, if goal.is_solved { 1.0 - @unwound / count } else { 0.0 }, seconds * 1.5)

  // Running machines are drawn where they end up, so they stop the moment that the floor moves.
  @power = if @is_workshop(goal) { toward(@power, 1.0, seconds * 1.5) } else { 0.0 }
}

pub fn Motion.is_workshop(self, goal: Goal) -> Bool {
  goal.is_solved and @unwound == 0.0 and @angles == goal.angles
}

// Whether the candlestick has finished hiding the workshop.
pub fn Motion.is_parlor(self, goal: Goal) -> Bool {
  @is_unwinding and @unwound >= F64(goal.angles.size)
}

pub fn Motion.is_settled(self, goal: Goal) -> Bool {
  var later = copy self
  later.advance(goal, 1.0)
  later == self
}

// Eases the shorter way round.
fn Motion.next_angle(self, id: Int, goal: F64, seconds: F64) -> F64 {
  now = @angles.get(id) else return goal
  behind = (goal - now + F64(half_turn)).floor_mod(F64(steps_around)) - F64(half_turn)
  if behind.abs() < 0.01 { goal } else { goal - behind * (-seconds * 20.0).exp() }
}

fn toward(now: F64, goal: F64, most: F64) -> F64 { goal.clamp(now - most, now + most) }

// The angle of one of `count` turns, while the candlestick has the room partly unwound.
pub fn Motion.swiveled(self, index: Int, count: Int, steps: Steps) -> F64 {
  // A turn stays as it was made until all those after it are undone, and is then undone itself.
  claim if 0 <= index < count <= most_cuts and @unwound <= F64(count - index - 1) {
    result == F64(shorter_way(steps))
  }

  claim if @unwound >= F64(count - index) { result == 0.0 }

  // On the way, it's always between those two angles.
  claim if 0 <= index < count <= most_cuts and 0.0 <= @unwound {
    is_on_the_way(result, F64(shorter_way(steps)))
  }

  if @unwound >= F64(count - index) { return 0.0 }
  if @unwound <= F64(count - index - 1) { return F64(shorter_way(steps)) }
  (angle, made) = (F64(shorter_way(steps)), F64(count - index) - @unwound)
  prove if 0 <= index < count <= most_cuts and 0.0 <= @unwound { 0.0 <= made <= 1.00001 }
  eased(angle, made)
}

// A share of an angle, which starts and stops gently as the share goes from 0 to 1.
fn eased(angle: F64, share: F64) -> F64 {
  claim if -6.0 <= angle <= 6.0 and 0.0 <= share <= 1.00001 { is_on_the_way(result, angle) }

  angle * share * share * (3.0 - 2.0 * share)
}

// Whether an angle is between zero and another, give or take rounding.
spec fn is_on_the_way(angle: F64, end: F64) -> Bool {
  if end >= 0.0 { -0.001 <= angle <= end + 0.001 } else { end - 0.001 <= angle <= 0.001 }
}

// Whenever the candlestick has undone a whole number of turns, the turns that it has `drawn` give
// the plan that making so many of the reversed list would. So once it has undone them all, they
// give the first plan.
pub proof fn follows_the_reversed_list(
  plan: Plan,
  turns: [Turn],
  undone: Int,
  drawn: [Turn],
  all: [Turn],
  motion: Motion,
) {
  require 0 <= undone <= turns.size <= most_cuts and motion.unwound == F64(undone)
  require all == turns + reversed(turns)[..undone]
  require drawn.size == turns.size
  require every index, turn in turns {
    drawn[index].circle == turn.circle
      and F64(shorter_way(drawn[index].steps)) == motion.swiveled(index, turns.size, turn.steps)
  }

  claim plan.after(drawn) == plan.after(all)
  claim if undone == turns.size { plan.after(drawn) == plan }

  // The early turns are drawn as they were made, and the rest aren't turned at all.
  kept = turns.size - undone
  prove drawn[..kept] == turns[..kept]
  plans.unturned_circles_change_nothing(plan, drawn, kept)
  plans.reversing_unwinds(plan, turns, undone, all)
}
