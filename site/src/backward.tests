// Working backward from the plan for after dark.
import test_tabs { css, wait }
import ./helpers {
  advice, click_times, drag, library, likeness, lineup, listed, make_turn, night_plan, open_still,
  press_all, survey, survey_at_rest, tallies, turn_back, your_room,
}
import ./rules/samples { turn_at }

with test_tabs

const switch = "Work backward"

test "the buttons, the keys and the handle all turn the owner's last circle back" {
  set_time_limit(2m)
  tab = open_still(library)
  first_plan = survey(tab, your_room())
  expect likeness(tab) == "72% alike" and not tab.is_checked(switch)
  tab.click(switch)
  drag(tab, each(your_room(), night_plan()), (9.0, 3.0), (12.0, 3.0))
  expect listed(tab) == ["1 I3, radius 3 not turned"] and lineup(tab) == "| I3"
  match each("buttons", "keys", "handle") {
    "buttons" => click_times(tab, "Turn clockwise", 2)
    "keys" => press_all(tab, "e e")
    else => drag(tab, night_plan(), (9.0, 0.0), (11.6, 1.5))
  }

  expect listed(tab) == ["1 I3, radius 3 turned back 60° clockwise"]
    and likeness(tab) == "84% alike"
  expect survey_at_rest(tab, your_room()) == first_plan
}

test "a room that's solved backward reads forward, and Undo turns it back again" {
  tab = open_still(library)
  (parlor, workshop) = (survey(tab, your_room()), survey(tab, night_plan()))
  tab.press("b")
  turn_back(tab, turn_at(9, 3, 3, 2))
  drag(tab, night_plan(), (5.0, 3.0), (8.0, 3.0))
  expect lineup(tab) == "| E3 I3"
  click_times(tab, "Turn counterclockwise", 4)
  solved: List<Text> = ["1 E3, radius 3 120° clockwise", "2 I3, radius 3 60° counterclockwise"]
  expect listed(tab) == solved and lineup(tab) == "E3 I3 |" and likeness(tab) == "100% alike"
  wait(2s)
  expect survey(tab, your_room()) == workshop and survey(tab, night_plan()) == workshop

  tab.click("Undo")
  expect likeness(tab) == "85% alike" and lineup(tab) == "| E3 I3"
  expect listed(tab)[0] == "1 E3, radius 3 turned back 90° counterclockwise"
  tab.click("Redo")
  expect listed(tab) == solved and likeness(tab) == "100% alike"
  tab.click("Pull the candlestick")
  wait(2s)
  expect not advice(tab).starts_with("Just an innocent parlor")
  wait(1s)
  expect advice(tab).starts_with("Just an innocent parlor") and survey(tab, your_room()) == parlor
}

test "working from both ends, the last circle is found in the middle" {
  tab = open_still("/?turns=3&seed=6")
  make_turn(tab, turn_at(13, 6, 3, 4))
  expect likeness(tab) == "80% alike"
  tab.click(switch)
  turn_back(tab, turn_at(7, 3, 2, 4))
  expect likeness(tab) == "84% alike"
  tab.click(switch)
  drag(tab, night_plan(), (10.0, 3.0), (13.0, 3.0))
  expect lineup(tab) == "M6 J3 | G3"
  click_times(tab, "Turn clockwise", 3)
  expect likeness(tab) == "100% alike" and listed(tab)[2] == "3 G3, radius 2 120° counterclockwise"
}

test "the floor takes eight turntables in all, whichever side they're on" {
  tab = open_still(library)
  tab.click(switch)
  for button in ["New circle", "Turn clockwise", "New circle", "Turn counterclockwise"] {
    tab.click(button)
  }

  expect likeness(tab) == "72% alike"
  tab.click(switch)
  click_times(tab, "New circle", 6)
  full = listed(tab)
  expect lineup(tab) == "H6 H6 H6 H6 H6 H6 | H6 H6"
  expect full[6..] == [
    "7 H6, radius 3 turned back 30° counterclockwise",
    "8 H6, radius 3 turned back 30° clockwise",
  ]
  for _ in 0..2 {
    expect tab.is_disabled("New circle")
    tab.press("n")
    drag(tab, night_plan(), (2.0, 9.0), (3.0, 9.0))
    expect listed(tab) == full
    tab.click(switch)
  }
}

test "a card that's past the marker is moved by its number, on the plan for after dark" {
  tab = open_still()
  press_all(tab, "b n e")
  drag(tab, night_plan(), (8.0, 6.0), (5.0, 7.0))
  expect listed(tab) == ["1 E7, radius 3 turned back 30° clockwise"]
}

test "the advice names the plan that has the handle" {
  tab = open_still()
  press_all(tab, "b n")
  expect advice(tab)
    == "Now turn it back, by dragging the brass handle round on the plan for after dark."
  tab.press(".")
  expect advice(tab) == "Now turn it, by dragging the brass handle round on the plan for visitors."
  tab.press("e")
  expect advice(tab).starts_with("On the plan for visitors, its handle turns it")
  press_all(tab, "n e")
  expect advice(tab).starts_with("On the plan for after dark, its handle turns it")
  tab.press("c")
  expect advice(tab).starts_with("On the plan for visitors, its handle turns it")
}

test "the help explains working backward, and lists its keys" {
  tab = open_still()
  tab.click("How to play")
  expect tab.has_text(css(".help ol"), "Work backward. Switch this on")
  for command in [switch, "Earlier", "Later"] { expect tab.has_text(css(".help dl"), command) }
}

test "two cards that cancel out leave the owner's plan exactly as it was drawn" {
  tab = open_still(library)
  press_all(tab, "b n n")
  as_drawn = survey_at_rest(tab, night_plan())
  press_all(tab, "c q")
  expect survey_at_rest(tab, night_plan()) != as_drawn
  press_all(tab, "c c e")
  expect survey_at_rest(tab, night_plan()) == as_drawn
}

test "the keys still work while the switch has the focus" {
  tab = open_still()
  tab.press_in(switch, "space")
  press_all(tab, "n left b n . ,")
  expect lineup(tab) == "H6 | G6" and tab.is_focused(switch) and not tab.is_checked(switch)
}

test "the longest answer can be turned back by eight of the largest circles" {
  set_time_limit(2m)
  tab = open_still("/?turns=6&seed=4294967295")
  press_all(tab, "b d")
  for keys in [
    "", " left", " right", " up", " left left", " right right", " up left", " up right",
  ] {
    press_all(tab, "n w w e{keys}")
  }

  score = likeness(tab)
  for made in 0..=8 {
    expect tallies(tab)[0].starts_with("{made} card") and likeness(tab) == score
    tab.press(".")
  }
}
