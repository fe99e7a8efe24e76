import test_tabs { BrowserTab, css, open_blank_tab, wait }
import ../helpers { drag, likeness, listed, night_plan, open_still }

with test_tabs

type Pointer = mouse | finger

fn open_with(pointer: Pointer, address: Str) -> BrowserTab {
  tab = open_blank_tab()
  if pointer == :finger { tab.add_touch_screen() }
  tab.set_reduced_motion(true)
  tab.visit(address)
  tab.set_frame_rate(4)
  tab
}

// Takes shares of a button's width and height, and gives a spot in the window.
fn spot_on(tab: BrowserTab, button: Str, across: F64, down: F64) -> (F64, F64) {
  tab.hover(button)
  box = tab.bounding_box(button)
  (box.x + across * box.width, box.y + down * box.height)
}

// Presses whatever is at a spot in the window. It then waits, since a page drops the second half of
// a double click by itself.
fn press_at(tab: BrowserTab, pointer: Pointer, spot: (F64, F64)) {
  page = tab.bounding_box(css("html"))
  (x, y) = (spot.0 - page.x, spot.1 - page.y)
  match pointer {
    :mouse => {
      tab.point_at(css("html"), x, y)
      tab.pointer_down()
      tab.pointer_up()
    }
    :finger => {
      tab.finger_down(css("html"), x, y)
      tab.finger_up()
    }
  }

  wait(600ms)
}

fn cut(tab: BrowserTab, column: F64, row: F64, radius: F64) {
  drag(tab, night_plan(), (column, row), (column + radius, row))
}

test "three clicks or taps too many on a Turn button leave the room solved" {
  set_time_limit(2m)
  (pointer, width, height) =
    each((Pointer.mouse, 1280, 800), (Pointer.finger, 390, 844), (Pointer.finger, 667, 375))
  (button, down) = each(("Turn counterclockwise", 0.25), ("Turn clockwise", 0.75))
  tab = open_with(pointer, "/")
  tab.resize(width, height)
  cut(tab, 7, 3, 3)
  spot = spot_on(tab, button, 0.5, down)
  for _ in 0..9 { press_at(tab, pointer, spot) }
  expect tab.address() == "/?turns=1&seed=0"
  expect listed(tab) == ["1 G3, radius 3 half a turn"] and likeness(tab) == "100% alike"
}

test "a press of Enter or Space too many leaves the room solved, and Tab leads onward" {
  key = each("enter", "space")
  tab = open_still("/?turns=1&seed=3")
  cut(tab, 10, 3, 3)
  tab.focus("Turn counterclockwise")
  for presses in 1..=5 {
    tab.press(key)
    wait(600ms)
    expect (likeness(tab) == "100% alike") == (presses >= 4)
  }

  expect tab.address() == "/?turns=1&seed=3"
  expect listed(tab) == ["1 J3, radius 3 120° counterclockwise"]
  tab.press("tab")
  expect tab.is_focused("On to The Library")
  tab.press("enter")
  expect tab.address() == "/?turns=2&seed=5"
}

test "a late click too many doesn't commission another room" {
  address = "/?turns=1&seed=840330"
  tab = open_with(:mouse, address)
  cut(tab, 8, 3, 3)
  spot = spot_on(tab, "Turn counterclockwise", 0.5, 0.25)
  for _ in 0..3 { press_at(tab, :mouse, spot) }
  expect likeness(tab) == "100% alike"
  wait(5s)
  press_at(tab, :mouse, spot)
  expect tab.address() == address and likeness(tab) == "100% alike"
  tab.click("Commission another like it")
  expect tab.address() != address and tab.is_visible("The owner does it in 1 turn")
  expect listed(tab) == []
}
