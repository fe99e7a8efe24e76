fn goal_of(angles: [F64], is_solved: Bool) -> Goal {
  Goal { angles: Map.of(List.filled_by(angles.size, id => id), id => (id, angles[id])), is_solved }
}

test "a turntable goes the shorter way round, and comes to rest exactly" {
  var motion = Motion { angles: goal_of([0.0], false).angles }
  goal = goal_of([11.0], false)
  motion.advance(goal, 0.02)
  expect 11.0 < motion.angles[0] < 12.0 and not motion.is_settled(goal)
  for _ in 0..30 { motion.advance(goal, 0.02) }
  expect motion.angles[0] == 11.0 and motion.is_settled(goal)
}

test "unwinding undoes the last turn first, and ends with none of them made" {
  goal = goal_of([4.0, 10.0], true)
  var motion = Motion { is_unwinding: true }
  motion.advance(goal, seconds_per_turn / 2.0)
  expect motion.swiveled(0, 2, 4) == 4.0 and motion.swiveled(1, 2, 10) == -1.0
  motion.advance(goal, seconds_per_turn * 2.0)
  expect motion.swiveled(0, 2, 4) == 0.0 and motion.swiveled(1, 2, 10) == 0.0
  expect motion.darkness == 0.0 and motion.is_settled(goal)
}

test "a room that's no longer solved stops swiveling" {
  var motion = Motion { unwound: 0.5, is_unwinding: true }
  motion.advance(goal_of([], false), 0.02)
  expect motion == Motion {}
}

type Count = Int where 1 <= it <= most_cuts
type FrameMs = Int where 1 <= it <= 100
type Event = pull | frame(FrameMs)

// A frame of 100 ms makes an eleventh of a turn, whose fastest part is 0.82 of a step.
test "however it's pulled, one turntable moves at a time, smoothly, and the room ends at rest" (
  count: Count,
  steps: Steps,
  events: List<Event>,
) {
  goal = goal_of(List.filled(count, F64(steps)), true)
  var motion = Motion { angles: goal.angles }
  for event in events + List.filled(count * 11 + 10, Event.frame(100)) {
    before = List.filled_by(count, index => motion.swiveled(index, count, steps))
    match event {
      :pull => motion.is_unwinding = not motion.is_unwinding
      :frame(ms) => motion.advance(goal, F64(ms) / 1000.0)
    }

    angles = List.filled_by(count, index => motion.swiveled(index, count, steps))
    expect angles.count(angle => angle != 0.0 and angle != F64(shorter_way(steps))) <= 1
    for index, angle in angles { expect (angle - before[index]).abs() < 0.82 }
    if motion.is_parlor(goal) { expect angles.all(angle => angle == 0.0) }
  }

  expect motion.unwound == if motion.is_unwinding { F64(count) } else { 0.0 }
  expect motion.is_settled(goal) and motion.is_workshop(goal) == not motion.is_unwinding
  expect motion.is_parlor(goal) == motion.is_unwinding
}
