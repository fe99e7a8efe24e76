import test_tabs { role, wait }
import ./helpers { advice, hold, likeness, listed, open_still, press_all, your_room }

with test_tabs

test "the keys alone can solve a room and pull the candlestick, and can't then disturb it" {
  tab = open_still()
  press_all(tab, "p n up up up up left e e e e e e")
  expect likeness(tab) == "100% alike" and advice(tab).starts_with("Solved")
  press_all(tab, "n e down x p")
  wait(2s)
  expect listed(tab) == ["1 G3, radius 3 half a turn"]
    and advice(tab).starts_with("Just an innocent")
}

test "each key does what the help says" {
  tab = open_still()
  press_all(tab, "n s q right down n w c c c")
  expect listed(tab) == ["1 I7, radius 2 30° counterclockwise", "2 H6, radius 4 not turned"]
  press_all(tab, "x")
  expect listed(tab) == ["1 H6, radius 4 not turned"]
  press_all(tab, "ctrl+z ctrl+z ctrl+shift+z escape h d")
  expect listed(tab).size == 2
    and tab.is_disabled("Remove")
    and advice(tab).starts_with("The butler")
  expect tab.attribute("Show differences", "aria-pressed") == "true"
}

test "Escape drops a drag" {
  tab = open_still()
  hold(tab, your_room(), (7.0, 5.0), (10.0, 5.0))
  tab.press("escape")
  tab.pointer_up()
  expect listed(tab) == []
}

test "arrows that reorder the list or work the menu don't also move a turntable" {
  tab = open_still()
  press_all(tab, "n s n")
  tab.press_in("Move H6, radius 3", "space")
  press_all(tab, "left space")
  wait(1s)
  tab.click("New room")
  press_all(tab, "down down escape")
  expect listed(tab) == ["1 H6, radius 3 not turned", "2 H6, radius 2 not turned"]
}

test "keys do nothing behind the help" {
  tab = open_still()
  tab.click("How to play")
  expect tab.is_visible(role(:dialog))
  press_all(tab, "n escape")
  expect not tab.is_visible(role(:dialog)) and listed(tab) == []
}

test "a button's tooltip names its key" {
  tab = open_still()
  tab.click("New circle")
  tab.hover("Turn clockwise")
  wait(1s)
  expect tab.texts(role(:tooltip)) == ["Turn clockwise E"]
}
