import test_tabs { BrowserTab, css, open_tab }
import ./helpers {
  advice, click_times, cut_circle, drag, expect_hint, guest_room, hold, library, likeness, lineup,
  listed, make_turns, night_plan, open_still, pixels, point_at, turn_back, your_room,
}
import ./rules/samples { circle_at, turn_at }

with test_tabs

test "a circle traced on the owner's plan is cut in yours, and its handle turns it" {
  tab = open_tab("/")
  drag(tab, night_plan(), (7.0, 3.0), (10.0, 3.0))
  expect listed(tab) == ["1 G3, radius 3 not turned"]
  drag(tab, your_room(), (7.0, 0.0), (10.0, 3.0))
  expect listed(tab) == ["1 G3, radius 3 90° clockwise"]
  drag(tab, your_room(), (10.0, 3.0), (7.2, 6.0))
  expect likeness(tab) == "100% alike"
}

test "a whole drag is one step for Undo, and passing the answer on the way doesn't solve it" {
  tab = open_tab("/")
  drag(tab, your_room(), (7.0, 3.0), (10.0, 3.0))
  hold(tab, your_room(), (7.0, 0.0), (7.0, 6.0))
  expect listed(tab) == ["1 G3, radius 3 half a turn"] and likeness(tab) != "100% alike"
  point_at(tab, your_room(), (4.0, 3.0))
  tab.pointer_up()
  expect listed(tab) == ["1 G3, radius 3 90° counterclockwise"]
  tab.click("Undo")
  expect listed(tab) == ["1 G3, radius 3 not turned"]
}

test "a click cuts nothing, and nor does a drag that goes back to its peg" {
  tab = open_tab("/")
  tab.click(your_room())
  hold(tab, your_room(), (7.0, 5.0), (10.0, 5.0))
  point_at(tab, your_room(), (7.0, 5.0))
  tab.pointer_up()
  expect listed(tab) == [] and tab.is_disabled("Undo")
}

test "a second finger is ignored, and an interrupted touch leaves nothing behind" {
  tab = open_tab("/")
  (x, y) = pixels(tab, your_room(), 5, 5)
  (far_x, far_y) = pixels(tab, your_room(), 7, 5)
  tab.finger_down(your_room(), x, y)
  tab.finger_move(your_room(), far_x, far_y)
  tab.finger_down(your_room(), 400, 300, finger: 2)
  tab.finger_move(your_room(), 500, 300, finger: 2)
  tab.finger_up(finger: 2)
  expect listed(tab) == ["1 E5, radius 2 not turned"]
  tab.cancel_touch()
  expect listed(tab) == [] and tab.is_disabled("Undo")
}

test "a palm that the device rejects doesn't drop the circle that's being cut" {
  tab = open_tab("/")
  hold(tab, your_room(), (7.0, 5.0), (10.0, 5.0))
  tab.finger_down(your_room(), 400, 300)
  tab.cancel_touch()
  tab.pointer_up()
  expect listed(tab) == ["1 G5, radius 3 not turned"]
}

test "whatever a finger does on either plan, a drag with the mouse ends as it would have" {
  set_time_limit(2m)
  (from, to, turns) = each(
    ((11.0, 5.0), (13.0, 5.0), "1 E5, radius 2 not turned; 2 K5, radius 2 not turned"),
    ((5.0, 3.0), (7.0, 5.0), "1 E5, radius 2 90° clockwise"),
    ((5.0, 5.0), (8.0, 6.0), "1 H6, radius 2 not turned"),
  )
  plan = each(your_room(), night_plan())
  tab = open_tab("/")
  drag(tab, your_room(), (5.0, 5.0), (7.0, 5.0))
  hold(tab, your_room(), from, to)
  for is_interrupted in [false, true] {
    tab.finger_down(plan, 400, 300)
    tab.finger_move(plan, 500, 100)
    if is_interrupted { tab.cancel_touch() } else { tab.finger_up() }
    expect listed(tab).join("; ") == turns
  }

  tab.pointer_up()
  expect listed(tab).join("; ") == turns
}

test "Undo in the middle of a drag drops the drag" {
  tab = open_tab("/")
  drag(tab, your_room(), (7.0, 3.0), (10.0, 3.0))
  hold(tab, your_room(), (7.0, 0.0), (10.0, 3.0))
  tab.press_in("Undo", "enter")
  tab.pointer_up()
  expect listed(tab) == [] and tab.is_enabled("Redo")
}

test "a drag from a peg beside the chosen turntable's rim cuts, whether or not it's chalked" {
  set_time_limit(2m)
  tab = open_still(guest_room)
  tab.click("Work backward")
  turn_back(tab, turn_at(10, 6, 4, 2))
  if each(true, false) {
    tab.click("Ring for a hint")
    expect advice(tab).contains("chalked a circle for you, at F7, radius 3")
  }

  drag(tab, night_plan(), (6.0, 7.0), each((9.0, 7.0), (6.0, 4.0), (6.0, 10.0), (3.0, 7.0)))
  expect listed(tab) == ["1 F7, radius 3 not turned", "2 J6, radius 4 turned back 60° clockwise"]
  expect lineup(tab) == "| F7 J6" and likeness(tab) == "84% alike"
  click_times(tab, "Turn counterclockwise", 3)
  expect likeness(tab) == "100% alike"
}

test "a mouse or a finger traces a chalked circle from the chosen turntable's rim" {
  set_time_limit(2m)
  tab = open_still("/?turns=3&seed=6")
  make_turns(tab, [turn_at(13, 6, 3, 4), turn_at(10, 3, 3, 3)])
  tab.click("Ring for a hint")
  expect advice(tab).contains("chalked a circle for you, at G3, radius 2")
  if each("mouse", "finger") == "mouse" {
    drag(tab, your_room(), (7.0, 3.0), (7.0, 5.0))
  } else {
    tab.resize(390, 844)
    (from, to) = (pixels(tab, your_room(), 7, 3), pixels(tab, your_room(), 7, 5))
    tab.finger_down(your_room(), from.0, from.1)
    tab.finger_move(your_room(), to.0, to.1)
    tab.finger_up()
  }

  expect listed(tab) == [
    "1 M6, radius 3 120° clockwise",
    "2 J3, radius 3 90° clockwise",
    "3 G3, radius 2 not turned",
  ]
  expect likeness(tab) == "93% alike"
  click_times(tab, "Turn counterclockwise", 4)
  expect likeness(tab) == "100% alike"
}

test "a circle that's not turned yet is turned from inside, but not from a chalked peg" {
  (from, to, cards, score) = each(
    ((7.0, 3.0), (10.0, 3.0), "1 G4, radius 3 not turned; 2 G3, radius 3 not turned", 85),
    ((9.0, 4.0), (7.0, 6.0), "1 G4, radius 3 90° clockwise", 80),
  )
  tab = open_still()
  drag(tab, your_room(), (7.0, 4.0), (10.0, 4.0))
  tab.click("Ring for a hint")
  expect advice(tab).contains("chalked a circle for you, at G3, radius 3")
  drag(tab, your_room(), from, to)
  expect listed(tab).join("; ") == cards and likeness(tab) == "{score}% alike"
}

test "the handle wins on a chalked peg, which can still be traced on the other plan" {
  tab = open_still()
  cut_circle(tab, your_room(), circle_at(7, 6, 3))
  expect_hint(tab, "I have chalked a circle for you, at G3, radius 3.")
  drag(tab, your_room(), (7.0, 3.0), (10.0, 6.0))
  expect listed(tab) == ["1 G6, radius 3 90° clockwise"] and likeness(tab) == "76% alike"
  tab.click("Undo")
  drag(tab, night_plan(), (7.0, 3.0), (10.0, 3.0))
  expect listed(tab) == ["1 G6, radius 3 not turned", "2 G3, radius 3 not turned"]
  expect likeness(tab) == "85% alike"
}

test "the number wins on a chalked peg" {
  tab = open_still()
  cut_circle(tab, your_room(), circle_at(7, 3, 2))
  expect_hint(tab, "I have chalked a circle for you, at G3, radius 3.")
  drag(tab, your_room(), (7.0, 3.0), (10.0, 3.0))
  expect listed(tab) == ["1 J3, radius 2 not turned"]
}

fn chosen(tab: BrowserTab) -> List<Text> { tab.texts(css(".turn[aria-pressed=true] span")) }

// H5's rim passes through the peg E5.
test "a tap 3 inches from the chosen rim is on it, one 4 inches away isn't, and a drag cuts" {
  tab = open_still(library)
  make_turns(tab, [turn_at(5, 5, 3, 4), turn_at(8, 5, 3, 4)])
  cards: List<Text> = ["1 E5, radius 3 120° clockwise", "2 H5, radius 3 120° clockwise"]
  expect likeness(tab) == "63% alike" and chosen(tab) == ["H5, radius 3"]
  for (inches_east, peg) in [(3.0, "H5"), (-3.0, "H5"), (4.0, "E5"), (-4.0, "E5")] {
    spot = (5.0 + inches_east / 12.0, 5.0)
    drag(tab, your_room(), spot, spot)
    expect chosen(tab) == ["{peg}, radius 3"] and listed(tab) == cards
    tab.click(css(".turn", showing: "H5"))
  }

  drag(tab, your_room(), (5.25, 5.0), (5.25, 7.0))
  expect listed(tab) == cards + ["3 E5, radius 2 not turned"]
}

test "a tap on bare floor lets go of the chosen card, and is no step for Undo" {
  tab = open_still()
  tab.click("New circle")
  drag(tab, your_room(), (14.0, 9.0), (14.0, 9.0))
  expect chosen(tab) == [] and listed(tab) == ["1 H6, radius 3 not turned"]
  tab.click("Undo")
  expect listed(tab) == []
}

test "a tap on a chalked peg, inside a chosen circle that's not turned yet, leaves that chosen" {
  tab = open_still()
  make_turns(tab, [turn_at(7, 3, 2, 1), turn_at(8, 4, 3, 0)])
  expect_hint(tab, "I have chalked a circle for you, at G3, radius 3.")
  drag(tab, your_room(), (7.0, 3.0), (7.0, 3.1))
  expect chosen(tab) == ["H4, radius 3"]
  drag(tab, night_plan(), (7.0, 3.0), (7.0, 3.1))
  expect chosen(tab) == ["G3, radius 2"]
}
