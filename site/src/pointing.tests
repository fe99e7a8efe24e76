import test_tabs { open_tab }
import ./helpers { drag, hold, likeness, listed, night_plan, pixels, point_at, your_room }

with test_tabs

test "a circle traced on the owner's plan is cut in yours, and its handle turns it" {
  tab = open_tab("/")
  drag(tab, night_plan(), (7.0, 3.0), (10.0, 3.0))
  expect listed(tab) == ["1 G3, radius 3 not turned"]
  drag(tab, your_room(), (7.0, 0.0), (10.0, 3.0))
  expect listed(tab) == ["1 G3, radius 3 90° clockwise"]
  drag(tab, your_room(), (10.0, 3.0), (7.2, 6.0))
  expect likeness(tab) == "100% alike"
}

test "a whole drag is one step for Undo, and passing the answer on the way doesn't solve it" {
  tab = open_tab("/")
  drag(tab, your_room(), (7.0, 3.0), (10.0, 3.0))
  hold(tab, your_room(), (7.0, 0.0), (7.0, 6.0))
  expect listed(tab) == ["1 G3, radius 3 half a turn"] and likeness(tab) != "100% alike"
  point_at(tab, your_room(), (4.0, 3.0))
  tab.pointer_up()
  expect listed(tab) == ["1 G3, radius 3 90° counterclockwise"]
  tab.click("Undo")
  expect listed(tab) == ["1 G3, radius 3 not turned"]
}

test "a click cuts nothing, and nor does a drag that goes back to its peg" {
  tab = open_tab("/")
  tab.click(your_room())
  hold(tab, your_room(), (7.0, 5.0), (10.0, 5.0))
  point_at(tab, your_room(), (7.0, 5.0))
  tab.pointer_up()
  expect listed(tab) == [] and tab.is_disabled("Undo")
}

test "a second finger is ignored, and an interrupted touch leaves nothing behind" {
  tab = open_tab("/")
  (x, y) = pixels(tab, your_room(), 5, 5)
  (far_x, far_y) = pixels(tab, your_room(), 7, 5)
  tab.finger_down(your_room(), x, y)
  tab.finger_move(your_room(), far_x, far_y)
  tab.finger_down(your_room(), 400, 300, finger: 2)
  tab.finger_move(your_room(), 500, 300, finger: 2)
  tab.finger_up(finger: 2)
  expect listed(tab) == ["1 E5, radius 2 not turned"]
  tab.cancel_touch()
  expect listed(tab) == [] and tab.is_disabled("Undo")
}

test "a palm that the device rejects doesn't drop the circle that's being cut" {
  tab = open_tab("/")
  hold(tab, your_room(), (7.0, 5.0), (10.0, 5.0))
  tab.finger_down(your_room(), 400, 300)
  tab.cancel_touch()
  tab.pointer_up()
  expect listed(tab) == ["1 G5, radius 3 not turned"]
}

test "whatever a finger does on either plan, a drag with the mouse ends as it would have" {
  set_time_limit(2m)
  (from, to, turns) = each(
    ((11.0, 5.0), (13.0, 5.0), "1 E5, radius 2 not turned; 2 K5, radius 2 not turned"),
    ((5.0, 3.0), (7.0, 5.0), "1 E5, radius 2 90° clockwise"),
    ((5.0, 5.0), (8.0, 6.0), "1 H6, radius 2 not turned"),
  )
  plan = each(your_room(), night_plan())
  tab = open_tab("/")
  drag(tab, your_room(), (5.0, 5.0), (7.0, 5.0))
  hold(tab, your_room(), from, to)
  for is_interrupted in [false, true] {
    tab.finger_down(plan, 400, 300)
    tab.finger_move(plan, 500, 100)
    if is_interrupted { tab.cancel_touch() } else { tab.finger_up() }
    expect listed(tab).join("; ") == turns
  }

  tab.pointer_up()
  expect listed(tab).join("; ") == turns
}

test "Undo in the middle of a drag drops the drag" {
  tab = open_tab("/")
  drag(tab, your_room(), (7.0, 3.0), (10.0, 3.0))
  hold(tab, your_room(), (7.0, 0.0), (10.0, 3.0))
  tab.press_in("Undo", "enter")
  tab.pointer_up()
  expect listed(tab) == [] and tab.is_enabled("Redo")
}
