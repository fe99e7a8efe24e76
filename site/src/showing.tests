import test_tabs { BrowserTab }
import ./art/shapes { around }
import ./helpers {
  color_at, is_unmarked, library, likeness, make_turns, night_plan, open_still, point_at,
  put_tools_down, your_room,
}
import ./making/maker { Recipe }
import ./making/parlor
import ./rules/plans { Cell, Plan, cell_count, cells_across, middle_of }
import ./rules/samples { turn_at }
import ./rules/turntable { Turn }

with test_tabs

// A cell at the edge of a shape may be on an outline, which the rules know nothing of.
fn is_amid_one_color(plan: Plan, cell: Cell) -> Bool {
  [-cells_across, -1, 1, cells_across].all(step => plan.cells.get(cell + step) == plan.cells[cell])
}

// The canvas turns pictures and the rules turn exact points, and they share no code for that.
fn expect_canvas_to_show(recipe: Recipe, turns: [Turn]) {
  puzzle = maker.make(recipe).puzzle
  tab = open_still("/?turns={recipe.turn_count}&seed={recipe.seed}")
  make_turns(tab, turns)
  put_tools_down(tab)

  plan = puzzle.day.after(turns)
  var compared = 0
  for cell in 0..cell_count {
    (x, y) = (middle_of(cell).x() / 12.0, middle_of(cell).y() / 12.0)
    if not parlor.has(middle_of(cell)) or not is_unmarked(x, y, turns) { continue }
    if not is_amid_one_color(plan, cell) { continue }

    // A line that's thinner than a cell, such as a joint or a rug's gold thread, can pass unseen by
    // the rules. It can't cover both the cell's middle and three points round it.
    near = [(0.0, 0.0)] + around(3, 0.11)
    expect near.any(
      ((dx, dy)) => not color_at(tab, your_room(), x + dx, y + dy)
        .is_plainly_unlike(plan.cells[cell])
    )
    compared += 1
  }

  expect compared > 100
  alike = List.filled_by(cell_count, cell => plan.cells[cell] == puzzle.night.cells[cell])
  expect likeness(tab) == "{alike.count(it => it) * 100 / 6336}% alike"
}

test "the canvas shows the plan that the rules judge" {
  set_time_limit(2m)
  turns = [turn_at(9, 7, 3, 8), turn_at(7, 3, 3, 6), turn_at(11, 5, 4, 1), turn_at(5, 7, 2, 3)]
  expect_canvas_to_show(Recipe { turn_count: 3, seed: 4 }, turns)
}

test "the owner's turns put the machines together as the rules have them" {
  set_time_limit(2m)

  // A wrong first turn in a corner keeps the room unsolved, so it's seen by daylight.
  recipe = Recipe { turn_count: 4, seed: 1 }
  expect_canvas_to_show(recipe, [turn_at(14, 9, 1, 3)] + maker.make(recipe).puzzle.answer)
}

// Wood is more red than blue by day or night, and the passage's stone is the other way about.
test "both plans of the first room show the four crates and four barrels in its passage" {
  tab = open_still()
  crates = [(1.17, 3.0), (1.5, 6.0), (1.5, 9.33), (15.0, 5.0)]
  barrels = [(14.5, 1.0), (3.67, 1.5), (11.67, 1.33), (14.83, 8.83)]
  for plan in [your_room(), night_plan()] {
    for (x, y) in crates[..] + barrels {
      (wood, stone) = (color_at(tab, plan, x - 0.2, y + 0.2), color_at(tab, plan, x, y - 0.7))
      expect wood.red > wood.blue and stone.red < stone.blue
    }
  }
}

// The ring's radius is 2.2 inches, and it's too thin to be pure white.
fn is_ringed(tab: BrowserTab, plan: Str, column: F64, row: F64) -> Bool {
  around(4, 2.2 / 12.0).all(((dx, dy)) => {
    color = color_at(tab, plan, column + dx, row + dy)
    min(color.red, min(color.green, color.blue)) > 230
  })
}

test "the peg that's nearest the mouse is ringed on both plans, until the mouse leaves" {
  tab = open_still(library)
  make_turns(tab, [turn_at(5, 3, 3, 4)])
  point_at(tab, your_room(), (12.3, 7.8))
  expect is_ringed(tab, your_room(), 12, 8) and is_ringed(tab, night_plan(), 12, 8)
  tab.hover("Undo")
  expect not is_ringed(tab, your_room(), 12, 8) and not is_ringed(tab, night_plan(), 12, 8)
}
