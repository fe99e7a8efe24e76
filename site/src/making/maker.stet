// The maker, who builds a room from a seed. The same recipe always gives the same room.
import random
import ../art/layers { Layer }
import ../rules/colors { Color }
import ../rules/geometry { Point }
import ../rules/plans { Plan }
import ../rules/puzzles { Puzzle }
import ../rules/turntable { Turn, carry }
import ./parlor
import ./sketching
import ./workshop

pub const most_turns = 6

pub type TurnCount = Int where 1 <= it <= most_turns
pub data Recipe { turn_count: TurnCount, seed: u32 }

// The parlor is whole by day, and the workshop is whole after dark.
pub data Room { recipe: Recipe, puzzle: Puzzle, parlor: Layer, workshop: Layer }

// Keeps building rooms until one passes its checks.
pub fn make(recipe: Recipe) -> Room {
  var rng = random.stream(recipe.seed, recipe.turn_count)
  loop {
    turns = sketching.sketch(edit rng, recipe.turn_count)
    if sketching.faults(turns) > 0 { continue }
    (by_day, by_night) = (parlor.furnish(edit rng), workshop.fit_out(edit rng, turns))
    day = Plan.painted_by(point => color_by_day(by_day, by_night, turns, point))
    puzzle = Puzzle.checked(day, turns) else continue
    if by_night.machines().size < 2 { continue }
    if turns.size > 1 and not order_matters(puzzle) { continue }
    return Room { recipe, puzzle, parlor: by_day, workshop: by_night }
  }
}

fn color_by_day(by_day: Layer, by_night: Layer, turns: [Turn], point: Point) -> Color {
  if parlor.has(point) { return by_day.color_at(point.x(), point.y()) }
  after_dark = carry(turns, point)
  by_night.color_at(after_dark.x(), after_dark.y())
}

fn order_matters(puzzle: Puzzle) -> Bool {
  puzzle.night.is_visibly_unlike(puzzle.day.after(puzzle.answer.reversed()))
}
