// The maker, who builds a room from a seed. The same recipe always gives the same room.
import random
import ../art/layers { Layer }
import ../art/machines
import ../rules/colors { Color }
import ../rules/geometry { Point }
import ../rules/plans { Plan }
import ../rules/puzzles { Puzzle }
import ../rules/turntable { Turn, carry }
import ./parlor
import ./sketching { overlap }
import ./workshop

pub const most_turns = 6

pub type TurnCount = Int where 1 <= it <= most_turns
pub data Recipe { turn_count: TurnCount, seed: u32 }

// The parlor is whole by day, and the workshop is whole after dark.
pub type Room {
  pub readonly recipe: Recipe,
  pub readonly puzzle: Puzzle,
  pub readonly parlor: Layer,
  pub readonly workshop: Layer,
}
  claim @puzzle.answer.size == @recipe.turn_count
  // Each circle after the first overlaps an earlier one.
  claim every later in 1..@puzzle.answer.size {
    any earlier in 0..later {
      overlap(@puzzle.answer[earlier].circle, @puzzle.answer[later].circle)
    }
  }
  // No circle is used twice, which the hints rely on.
  claim every later in 1..@puzzle.answer.size {
    every earlier in 0..later {
      @puzzle.answer[earlier].circle != @puzzle.answer[later].circle
    }
  }
  // The workshop has a machine in it, and not only lanterns and stores.
  claim any thing in @workshop.things { machines.is_machine(thing.figure) }
  // Order matters, since the same turns made last first give a visibly different plan.
  claim if @puzzle.answer.size > 1 {
    @puzzle.night.is_visibly_unlike(@puzzle.day.after(@puzzle.answer.reversed()))
  }

// Keeps building rooms until one passes its checks.
pub fn make(recipe: Recipe) -> Room {
  claim result.recipe == recipe

  var rng = random.stream(recipe.seed, recipe.turn_count)
  loop {
    turns = sketching.sketch(edit rng, recipe.turn_count)
    if sketching.faults(turns) > 0 { continue }
    (by_day, by_night) = (parlor.furnish(edit rng), workshop.fit_out(edit rng, turns))
    day = Plan.painted_by(point => color_by_day(by_day, by_night, turns, point))
    puzzle = Puzzle.checked(day, turns) catch _ { continue }

    // Two things have to move or glow, and they can't both be lanterns.
    if by_night.machines().size < 2 { continue }
    if not by_night.things.any(thing => machines.is_machine(thing.figure)) { continue }
    if turns.size > 1 and not order_matters(puzzle) { continue }
    return Room { recipe, puzzle, parlor: by_day, workshop: by_night }
  }
}

fn color_by_day(by_day: Layer, by_night: Layer, turns: [Turn], point: Point) -> Color {
  if parlor.has(point) { return by_day.color_at(point.x(), point.y()) }
  after_dark = carry(turns, point)
  by_night.color_at(after_dark.x(), after_dark.y())
}

fn order_matters(puzzle: Puzzle) -> Bool {
  puzzle.night.is_visibly_unlike(puzzle.day.after(puzzle.answer.reversed()))
}

// The player can't solve a room of several turns by making them in the opposite order.
pub proof fn needs_its_order(room: Room) {
  require room.recipe.turn_count > 1
  claim if room.puzzle.judge(room.puzzle.answer.reversed()) returns verdict {
    not verdict.is_solved()
  }
}
