// The marker, and the cards on either side of it.
import test_tabs { BrowserTab, css, wait }
import ./helpers {
  click_times, library, likeness, lineup, listed, make_turns, night_plan, open_still, press_all,
  survey, survey_at_rest, tallies, your_room,
}
import ./rules/samples { turn_at }

with test_tabs

// Room V, with the first and the last of its three turns, and the marker between them.
fn open_at_both_ends() -> BrowserTab {
  tab = open_still("/?turns=3&seed=6")
  make_turns(tab, [turn_at(13, 6, 3, 4), turn_at(7, 3, 2, 8)])
  tab.click("Earlier")
  tab
}

test "Earlier and Later move the marker as far as the ends, and the score stays as it is" {
  set_time_limit(2m)
  tab = open_still("/?turns=3&seed=6")
  (first_plan, owners_plan) = (survey(tab, your_room()), survey(tab, night_plan()))
  expect tab.is_disabled("Earlier") and tab.is_disabled("Later")
  make_turns(tab, [turn_at(13, 6, 3, 4), turn_at(7, 3, 2, 8)])
  tab.click("Earlier")
  expect listed(tab)
    == ["1 M6, radius 3 120° clockwise", "2 G3, radius 2 turned back 120° clockwise"]
  expect tallies(tab) == ["1 card made", "1 card turned back"] and likeness(tab) == "84% alike"
  expect survey_at_rest(tab, night_plan()) != owners_plan

  tab.click("Later")
  expect listed(tab)[1] == "2 G3, radius 2 120° counterclockwise" and tab.is_disabled("Later")
  expect tallies(tab) == ["2 cards made", "0 cards turned back"] and likeness(tab) == "84% alike"
  expect survey_at_rest(tab, night_plan()) == owners_plan

  click_times(tab, "Earlier", 2)
  expect listed(tab)[0] == "1 M6, radius 3 turned back 120° counterclockwise"
  expect tallies(tab) == ["0 cards made", "2 cards turned back"] and likeness(tab) == "84% alike"
  expect survey_at_rest(tab, your_room()) == first_plan and tab.is_disabled("Earlier")

  press_all(tab, ", . . . ,")
  expect lineup(tab) == "M6 | G3"
}

test "choosing or removing a card leaves the others on their sides" {
  tab = open_at_both_ends()
  tab.click(css(".turn", showing: "M6"))
  expect lineup(tab) == "M6 | G3"
  tab.click("Remove")
  expect listed(tab) == ["1 G3, radius 2 turned back 120° clockwise"]
  expect lineup(tab) == "| G3" and likeness(tab) == "71% alike"
  tab.click("Undo")
  expect lineup(tab) == "M6 | G3" and likeness(tab) == "84% alike"
}

test "a card can cross the marker by the keys or by dragging, and Undo brings it back" {
  tab = open_at_both_ends()
  tab.press_in("Move G3, radius 2", "space")
  press_all(tab, "left space")
  wait(1s)
  expect lineup(tab) == "M6 G3 |" and listed(tab)[1] == "2 G3, radius 2 120° counterclockwise"
  tab.click("Undo")
  wait(1s)
  expect lineup(tab) == "M6 | G3"
  tab.drag(css(".turn", showing: "M6"), css(".turn", showing: "G3"))
  wait(1s)
  expect lineup(tab) == "| G3 M6"
  tab.drag(css(".turn", showing: "G3"), css(".marker"))
  wait(1s)
  expect lineup(tab) == "G3 | M6"
}

test "moving the marker isn't a step, but Undo and Redo put it back where it stood" {
  tab = open_still()
  press_all(tab, "n left n right n , , s .")
  expect lineup(tab) == "G6 I6 | H6"
  tab.click("Undo")
  expect lineup(tab) == "G6 | I6 H6" and listed(tab)[2] == "3 H6, radius 3 not turned"
  wait(1s)
  tab.drag(css(".marker"), css(".turn", showing: "G6"))
  wait(1s)
  expect lineup(tab) == "| G6 I6 H6"
  tab.click("Redo")
  expect lineup(tab) == "G6 I6 | H6" and listed(tab)[2] == "3 H6, radius 2 not turned"
  click_times(tab, "Undo", 2)
  expect lineup(tab) == "G6 I6 |"
}

test "in a solved room, nothing takes the marker from the end" {
  tab = open_still(library)
  make_turns(tab, [turn_at(9, 3, 3, 10), turn_at(5, 3, 3, 4)])
  tab.click("Earlier")
  wait(1s)
  tab.drag(css(".turn", showing: "I3"), css(".turn", showing: "E3"))
  wait(1s)
  expect lineup(tab) == "E3 I3 |" and likeness(tab) == "100% alike"
  expect tab.is_disabled("Earlier")
  tab.press(",")
  for row in ["Move the marker", "Move I3, radius 3"] {
    tab.press_in(row, "space")
    press_all(tab, if row == "Move the marker" { "left space" } else { "right space" })
    wait(1s)
    expect lineup(tab) == "E3 I3 |"
  }

  tab.click("Undo")
  expect lineup(tab) == "I3 | E3"
}

test "a reload keeps the marker and the plans, but not the switch, and so does another room" {
  tab = open_at_both_ends()
  tab.click("Work backward")
  plans = [survey_at_rest(tab, your_room()), survey_at_rest(tab, night_plan())]
  tab.reload()
  expect lineup(tab) == "M6 | G3" and not tab.is_checked("Work backward")
  expect [survey_at_rest(tab, your_room()), survey_at_rest(tab, night_plan())] == plans
  tab.click("III, The Library")
  press_all(tab, "n n , ,")
  tab.click("V, The Card Room")
  expect lineup(tab) == "M6 | G3"
  tab.back()
  expect lineup(tab) == "| H6 H6"
}

test "two tabs keep the marker in step, and moving it is a step for Undo in neither" {
  (first, second) = (open_at_both_ends(), open_still("/?turns=3&seed=6"))
  first.click(css(".turn", showing: "M6"))
  expect lineup(second) == "M6 | G3"
  second.click("Later")
  expect lineup(first) == "M6 G3 |" and lineup(second) == "M6 G3 |"
  expect first.has_text(css(".turn[aria-pressed=true]"), "M6")
  first.click("Earlier")
  expect lineup(second) == "M6 | G3" and second.is_disabled("Undo")
  first.click("Undo")
  expect listed(second)[1] == "2 G3, radius 2 not turned" and lineup(second) == "M6 G3 |"
}

test "a card that's dragged along a wide window passes the narrow marker before the next card" {
  set_time_limit(2m)
  (distance, landed) = each((20.0, "B5 C5 | D5"), (100.0, "B5 | C5 D5"), (250.0, "B5 | D5 C5"))
  tab = open_still(library)
  tab.resize(1280, 800)
  make_turns(tab, [turn_at(2, 5, 1, 1), turn_at(3, 5, 1, 1), turn_at(4, 5, 1, 1)])
  tab.click("Earlier")
  wait(1s)
  dots = tab.bounding_box("Move C5, radius 1")
  page = tab.bounding_box(css("html"))
  (x, y) = (dots.x + dots.width / 2.0 - page.x, dots.y + dots.height / 2.0 - page.y)
  tab.point_at(css("html"), x, y)
  tab.pointer_down()
  for step in 1..=10 {
    tab.point_at(css("html"), x + distance * F64(step) / 10.0, y)
    wait(100ms)
  }

  tab.pointer_up()
  wait(1s)
  expect lineup(tab) == landed
}
