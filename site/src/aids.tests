import test_tabs { BrowserTab, css, wait }
import ./helpers {
  advice, click_times, color_at, cut_circle, drag, expect_hint, hold, is_unmarked, library,
  likeness, lineup, listed, make_turn, make_turns, night_plan, open_still, press_all,
  put_tools_down, room_name, solve_first_room, store_turns, tallies, your_room,
}
import ./house
import ./making/maker
import ./rules/attempts { Attempt, most_cuts }
import ./rules/colors { Color }
import ./rules/plans { cell_count, middle_of }
import ./rules/samples { turn_at }
import ./rules/turntable { Turn }

with test_tabs

test "the butler's hints, one at a time, solve a room" {
  tab = open_still(library)
  make_turn(tab, turn_at(13, 9, 1, 2))
  expect_hint(tab, "I have chalked a circle for you, at I3, radius 3.")
  expect color_at(tab, your_room(), 9, 6) == Color(0xc9f3ff)
  expect color_at(tab, night_plan(), 12, 3) == Color(0xc9f3ff)
  drag(tab, night_plan(), (9.0, 3.0), (12.0, 3.0))
  expect_hint(tab, "The circle at I3, radius 3, should go 60° counterclockwise.")
  click_times(tab, "Turn counterclockwise", 2)
  expect_hint(tab, "I have chalked a circle for you, at E3, radius 3.")
  make_turn(tab, turn_at(5, 3, 3, 4))
  expect_hint(tab, "The owner has no need of your number 1.")
  tab.click(css(".turn", showing: "M9"))
  tab.click("Remove")
  expect_hint(tab, "Your number 2 ought to be number 1.")
  tab.drag(css(".turn", showing: "E3"), css(".turn", showing: "I3"))
  wait(1s)
  expect likeness(tab) == "100% alike" and tab.is_disabled("Ring for a hint")
}

test "working backward, ten hints solve room IX, and none is about order" {
  set_time_limit(2m)
  tab = open_still("/?turns=5&seed=2")
  tab.click("Work backward")
  for (turn, angle, score) in [
    (turn_at(3, 8, 3, 6), "half a turn", 44),
    (turn_at(11, 4, 4, 4), "120° clockwise", 64),
    (turn_at(7, 6, 3, 3), "90° clockwise", 73),
    (turn_at(3, 3, 3, 2), "60° clockwise", 84),
    (turn_at(7, 3, 3, 8), "120° counterclockwise", 100),
  ] {
    circle = "{turn.circle.peg_name()}, radius {turn.circle.radius}"
    expect_hint(tab, "I have chalked a circle for you, at {circle}.")
    cut_circle(tab, your_room(), turn.circle)
    expect_hint(tab, "The circle at {circle}, should be turned back {angle}.")
    click_times(tab, "Turn clockwise", turn.steps)
    expect likeness(tab) == "{score}% alike"
  }
}

test "a hint of an angle goes by the side that its card is on, and not by the switch" {
  tab = open_still(library)
  forward = "The butler coughs. “The circle at I3, radius 3, should go 60° counterclockwise.”"
  back = "The butler coughs. “The circle at I3, radius 3, should be turned back 60° clockwise.”"
  press_all(tab, "n right up up up h b")
  expect advice(tab) == forward
  press_all(tab, ", b escape")
  expect advice(tab) == back

  // Now there's one on either side, and the hint is for whichever is chosen.
  press_all(tab, "n right up up up")
  expect advice(tab) == forward
  tab.press("c")
  expect advice(tab) == back
}

test "the chalk stays when the circle that's to be moved onto it fills the floor" {
  tab = open_still()
  click_times(tab, "New circle", 7)
  expect_hint(tab, "I have chalked a circle for you, at G3, radius 3.")
  tab.click("New circle")
  expect color_at(tab, night_plan(), 4, 3) == Color(0xc9f3ff)
}

test "Start over doesn't bring back the hint that solved the room, until the bell is rung" {
  tab = open_still()
  expect_hint(tab, "I have chalked a circle for you, at G3, radius 3.")
  solve_first_room(tab)
  expect likeness(tab) == "100% alike"
  tab.click("Start over")
  expect advice(tab)
    == "Press a peg and drag outward to cut a circle. You can trace one on either plan."
  expect likeness(tab) == "85% alike" and color_at(tab, night_plan(), 4, 3) != Color(0xc9f3ff)
  expect_hint(tab, "I have chalked a circle for you, at G3, radius 3.")
  expect color_at(tab, night_plan(), 4, 3) == Color(0xc9f3ff)
}

test "Undo brings a hint back before the room is solved, and not after" {
  tab = open_still()
  expect_hint(tab, "I have chalked a circle for you, at G3, radius 3.")
  drag(tab, your_room(), (7.0, 3.0), (10.0, 3.0))
  tab.click("Undo")
  expect color_at(tab, night_plan(), 4, 3) == Color(0xc9f3ff)
  tab.click("Redo")
  expect_hint(tab, "The circle at G3, radius 3, should go half a turn.")
  drag(tab, your_room(), (7.0, 0.0), (7.0, 6.0))
  expect likeness(tab) == "100% alike"
  tab.click("Undo")
  expect advice(tab) == "Now turn it, by dragging the brass handle round on the plan for visitors."
}

test "however a room is solved and then unsolved, no kind of hint shows until the bell is rung" {
  set_time_limit(4m)
  (first, last) = (turn_at(5, 3, 3, 4), turn_at(9, 3, 3, 10))
  cases: List<(List<Turn>, Text, Text)> = [
    ([first], "chalked a circle", "n right up up up q q"),
    ([first, turn_at(9, 3, 3, 11)], "should go", "q"),
    ([first, last, turn_at(8, 6, 3, 7)], "no need of", "x"),
    ([last, first], "ought to be", "space left space"),
  ]
  (cards, hinted, solving_keys) = cases[each(0..cases.size)]
  (tab, recipe) = (open_still(library), house.chambers[2].recipe)
  store_turns(tab, recipe, cards)
  as_hinted = listed(tab)
  for is_solved_here in [true, false] {
    for is_undone_here in [true, false] {
      expect not advice(tab).starts_with("The butler")
      tab.click("Ring for a hint")
      expect advice(tab).contains(hinted)
      tab.focus("Move E3, radius 3")
      if is_solved_here {
        press_all(tab, solving_keys)
      } else {
        store_turns(tab, recipe, [first, last])
      }

      wait(1s)
      expect likeness(tab) == "100% alike"
      while listed(tab) != as_hinted {
        if is_undone_here { tab.click("Undo") } else { store_turns(tab, recipe, cards) }
        expect not advice(tab).starts_with("The butler")
      }
    }
  }
}

fn follow_hint(tab: BrowserTab, keys: Str) {
  tab.press("h")
  said = advice(tab)
  expect said.starts_with("The butler")
  for key in keys.split(' ') {
    expect advice(tab) == said
    tab.press(key)
  }
}

test "however many turntables are on the floor, each hint stays until the keys have followed it" {
  set_time_limit(5m)
  spare = each(0..most_cuts)
  tab = open_still()
  for _ in 0..spare {
    tab.press("n")
    tab.press("e")
  }

  follow_hint(tab, "n up up up left")
  expect not advice(tab).starts_with("The butler")
  follow_hint(tab, "e e e e e e")
  expect not advice(tab).starts_with("The butler")
  for _ in 0..spare { follow_hint(tab, "c x") }
  expect advice(tab).starts_with("Solved in 1 turn!")
}

test "the differences are tinted inside the owner's circle, and not outside it" {
  tab = open_still()
  (inside, outside) = (color_at(tab, your_room(), 8.1, 3.85), color_at(tab, your_room(), 10.5, 5.5))
  tab.click("Show differences")
  expect color_at(tab, your_room(), 8.1, 3.85).is_plainly_unlike(inside)
  expect color_at(tab, your_room(), 10.5, 5.5) == outside
  tab.click("Show differences")
  expect color_at(tab, your_room(), 8.1, 3.85) == inside
}

test "the differences between the plans on show lie in the circle that's still to be found" {
  third = maker.make(house.chambers[2].recipe).puzzle
  cells = third.differences_on_show(Attempt.of([turn_at(9, 3, 3, 10)], turned_back: 1))
  expect cells.size == 990 and cells.all(cell => third.answer[0].circle.has(middle_of(cell)))

  fifth = maker.make(house.chambers[4].recipe).puzzle
  ends = [turn_at(13, 6, 3, 4), turn_at(7, 3, 2, 8)]
  found = List.filled_by(3, past => fifth.differences_on_show(Attempt.of(ends, turned_back: past)))
  expect found.map(it => it.size) == [996, 997, 994]
  expect found[1].all(cell => turn_at(10, 3, 3, 0).circle.has(middle_of(cell)))
}

test "the cells that are tinted are those where the plans on show differ" {
  set_time_limit(3m)
  tab = open_still("/?turns=3&seed=6")
  ends = [turn_at(13, 6, 3, 4), turn_at(7, 3, 2, 8)]
  make_turns(tab, ends)
  tab.click("Earlier")
  put_tools_down(tab)

  spot_of = List.filled_by(cell_count, it => (middle_of(it).x() / 12.0, middle_of(it).y() / 12.0))
  cells = List
    .filled_by(cell_count / 5, it => it * 5)
    .filter(cell => is_unmarked(spot_of[cell].0, spot_of[cell].1, ends[..1]))
  plain = cells.map(cell => color_at(tab, your_room(), spot_of[cell].0, spot_of[cell].1))
  tab.press("d")

  day = maker.make(house.chambers[4].recipe).puzzle.day
  (yours, owners) = (day.after(ends[..1]), day.after([ends[0], turn_at(10, 3, 3, 3)]))
  for at, cell in cells {
    is_tinted = color_at(tab, your_room(), spot_of[cell].0, spot_of[cell].1) != plain[at]
    expect is_tinted == (yours.cells[cell] != owners.cells[cell])
  }

  expect cells.size > 1000
}

fn switches(tab: BrowserTab) -> (Bool, Bool) {
  (tab.is_checked("Work backward"), tab.attribute("Show differences", "aria-pressed") == "true")
}

test "the two switches stay on from room to room until a reload, and a hint doesn't" {
  tab = open_still("/?turns=1&seed=0")
  for switch in ["Work backward", "Show differences"] { tab.click(switch) }
  expect_hint(tab, "I have chalked a circle for you, at G3, radius 3.")
  tab.click("III, The Library")
  expect tab.title() == "The Library · The Swiveling Room" and switches(tab) == (true, true)
  tab.click("New circle")
  expect lineup(tab) == "| H6"
  tab.back()
  expect room_name(tab) == "The Front Parlor" and switches(tab) == (true, true)
  expect advice(tab).starts_with("Press a peg and drag outward")
  tab.reload()
  expect switches(tab) == (false, false)
}

test "the tint is gone while a circle is being cut, and comes back when it's let go" {
  tab = open_still()
  plain = color_at(tab, your_room(), 8.1, 3.85)
  tab.click("Show differences")
  tinted = color_at(tab, your_room(), 8.1, 3.85)
  hold(tab, your_room(), (12.0, 8.0), (14.0, 8.0))
  expect color_at(tab, your_room(), 8.1, 3.85) == plain and tinted != plain
  expect listed(tab) == ["1 L8, radius 2 not turned"]
  expect tallies(tab)[0] == "1 card made" and likeness(tab) == "85% alike"
  tab.pointer_up()
  expect color_at(tab, your_room(), 8.1, 3.85) == tinted
}
