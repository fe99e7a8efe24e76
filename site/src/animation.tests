import test_tabs { BrowserTab, open_tab, wait }
import ./helpers {
  advice, color_at, drag, library, listed, make_turns, night_plan, open_still, solve_first_room,
  survey, your_room,
}
import ./making/maker { Recipe }
import ./rules/colors { Color }
import ./rules/plans { Plan, cells_across }
import ./rules/samples { turn_at }

with test_tabs

const pull = "Pull the candlestick"

test "the solved room is the second plan, and the candlestick swivels it to the first and back" {
  tab = open_still()
  parlor = survey(tab, your_room())
  expect tab.is_disabled("Stuck until the plans match")
  solve_first_room(tab)
  wait(2s)
  workshop = survey(tab, night_plan())
  expect survey(tab, your_room()) == workshop and workshop != parlor
  expect advice(tab) == "Solved in 1 turn! Now pull the candlestick to hide the workshop."

  tab.click(pull)
  wait(2s)
  expect survey(tab, your_room()) == parlor
  expect advice(tab) == "Just an innocent parlor. Pull again once the visitors have gone."

  tab.click(pull)
  wait(3s)
  expect survey(tab, your_room()) == workshop
}

test "a second pull in the middle of a swivel brings the workshop back" {
  tab = open_still()
  solve_first_room(tab)
  wait(2s)
  tab.click(pull)
  wait(600ms)
  expect survey(tab, your_room()) != survey(tab, night_plan())
  tab.click(pull)
  wait(2s)
  expect survey(tab, your_room()) == survey(tab, night_plan())
}

test "a solved room can't be cut, but Undo reopens it even in the middle of a swivel" {
  tab = open_still()
  solve_first_room(tab)
  drag(tab, your_room(), (11.0, 8.0), (13.0, 8.0))
  expect listed(tab) == ["1 G3, radius 3 half a turn"]
  tab.click(pull)
  wait(500ms)
  tab.click("Undo")
  wait(2s)
  expect color_at(tab, your_room(), 8, 3.85) == Color(0xffe08a)
  expect advice(tab) == "Now turn it, by dragging the brass handle round on the plan for visitors."
  tab.click("Redo")
  wait(2s)
  expect survey(tab, your_room()) == survey(tab, night_plan())
}

test "the machines move once the room is solved" {
  tab = open_tab("/")
  tab.set_frame_rate(10)
  solve_first_room(tab)
  wait(2s)
  before = survey(tab, your_room())
  wait(400ms)
  expect survey(tab, your_room()) != before
}

test "turns other than the owner's can give the same picture" {
  tab = open_still(library)
  make_turns(tab, [turn_at(5, 3, 3, 4), turn_at(9, 3, 3, 6), turn_at(9, 3, 3, 4)])

  wait(3s)
  expect advice(tab).starts_with("Solved in 3 turns!")
  owners = survey(tab, night_plan())
  for index, color in survey(tab, your_room()) { expect not color.is_plainly_unlike(owners[index]) }
}

test "the candlestick undoes the last turn first" {
  tab = open_still(library)
  make_turns(tab, [turn_at(5, 3, 3, 4), turn_at(9, 3, 3, 10)])
  wait(2s)

  // Only the second turntable reaches this spot, where it has put boards in place of blue stone.
  boards = color_at(tab, your_room(), 11.2, 2.5)
  tab.click(pull)
  wait(1200ms)
  stone = color_at(tab, your_room(), 11.2, 2.5)
  expect boards.red > boards.blue and stone.red < stone.blue
}

test "the room isn't called an innocent parlor until its last turn is undone" {
  tab = open_still(library)
  parlor = survey(tab, your_room())
  make_turns(tab, [turn_at(5, 3, 3, 4), turn_at(9, 3, 3, 10)])
  wait(2s)
  tab.click(pull)
  for _ in 0..4 {
    expect advice(tab) == "The floor rumbles, and the workshop begins to swivel out of sight."
    wait(700ms)
  }

  expect advice(tab).starts_with("Just an innocent parlor") and survey(tab, your_room()) == parlor
  tab.click(pull)
  expect advice(tab).starts_with("Solved in 2 turns!")
}

// By day or night, wood is more red than blue, and stone is the other way about.
fn is_warm(color: Color) -> Bool { color.red > color.blue }

// Which of these plans your room is most like. The survey looks 7 inches across and 5 down in each
// square foot.
fn likeliest(tab: BrowserTab, plans: [Plan]) -> Int? {
  seen = survey(tab, your_room())
  misses = plans.map(plan => {
    List
      .filled_by(seen.size, square => {
        cell = (square / 16 * 6 + 2) * cells_across + square % 16 * 6 + 3
        is_warm(seen[square]) != is_warm(plan.cells[cell])
      })
      .count(it => it)
  })

  misses.find(try misses.min())
}

test "a room of five turns swivels back through each earlier plan to the parlor, and out again" {
  set_time_limit(2m)
  puzzle = maker.make(Recipe { turn_count: 5, seed: 2 }).puzzle
  stages = List.filled_by(6, made => puzzle.day.after(puzzle.answer[..made]))
  tab = open_still("/?turns=5&seed=2")
  parlor = survey(tab, your_room())
  make_turns(tab, puzzle.answer)
  wait(2s)
  workshop = survey(tab, night_plan())
  expect survey(tab, your_room()) == workshop

  tab.click(pull)
  wait(100ms)
  for made in reverse 0..5 {
    wait(1100ms)
    expect likeliest(tab, stages) == made
  }

  wait(2s)
  expect survey(tab, your_room()) == parlor
  tab.click(pull)
  wait(100ms)
  for made in 1..=5 {
    wait(1100ms)
    expect likeliest(tab, stages) == made
  }

  wait(2s)
  expect survey(tab, your_room()) == workshop
}
