import random
import test_tabs { BrowserTab, css, wait }
import ../addresses
import ../helpers {
  Pointer, cut_circle, library, likeness, lineup, listed, night_plan, open_still, press_all,
  store_turns, turn_back, your_room,
}
import ../house
import ../making/maker
import ../rules/attempts { Side, most_cuts, nudged }
import ../rules/samples { circle_at, turn_at }
import ../rules/turntable { Turn }

with test_tabs

// Takes shares of a button's width and height, and gives a spot in the window.
fn spot_on(tab: BrowserTab, button: Str, across: F64, down: F64) -> (F64, F64) {
  tab.hover(button)
  box = tab.bounding_box(button)
  (box.x + across * box.width, box.y + down * box.height)
}

// Presses whatever is at a spot in the window. It then waits, since a page drops the second half of
// a double click by itself.
fn press_at(tab: BrowserTab, pointer: Pointer, spot: (F64, F64)) {
  page = tab.bounding_box(css("html"))
  (x, y) = (spot.0 - page.x, spot.1 - page.y)
  match pointer {
    :mouse => {
      tab.point_at(css("html"), x, y)
      tab.pointer_down()
      tab.pointer_up()
    }
    :finger => {
      tab.finger_down(css("html"), x, y)
      tab.finger_up()
    }
  }

  wait(600ms)
}

test "three clicks or taps too many on a Turn button leave the room solved" {
  set_time_limit(2m)
  (pointer, width, height) =
    each((Pointer.mouse, 1280, 800), (Pointer.finger, 390, 844), (Pointer.finger, 667, 375))
  (button, down) = each(("Turn counterclockwise", 0.25), ("Turn clockwise", 0.75))
  tab = open_still("/", pointer: pointer)
  tab.resize(width, height)
  cut_circle(tab, night_plan(), circle_at(7, 3, 3))
  spot = spot_on(tab, button, 0.5, down)
  for _ in 0..9 { press_at(tab, pointer, spot) }
  expect tab.address() == "/?turns=1&seed=0"
  expect listed(tab) == ["1 G3, radius 3 half a turn"] and likeness(tab) == "100% alike"
}

test "a press of Enter or Space too many leaves the room solved, and Tab leads onward" {
  key = each("enter", "space")
  tab = open_still("/?turns=1&seed=3")
  cut_circle(tab, night_plan(), circle_at(10, 3, 3))
  tab.focus("Turn counterclockwise")
  for presses in 1..=5 {
    tab.press(key)
    wait(600ms)
    expect (likeness(tab) == "100% alike") == (presses >= 4)
  }

  expect tab.address() == "/?turns=1&seed=3"
  expect listed(tab) == ["1 J3, radius 3 120° counterclockwise"]
  tab.press("tab")
  expect tab.is_focused("On to The Library")
  tab.press("enter")
  expect tab.address() == library
}

test "a late click too many doesn't commission another room" {
  address = "/?turns=1&seed=840330"
  tab = open_still(address)
  cut_circle(tab, night_plan(), circle_at(8, 3, 3))
  spot = spot_on(tab, "Turn counterclockwise", 0.5, 0.25)
  for _ in 0..3 { press_at(tab, :mouse, spot) }
  expect likeness(tab) == "100% alike"
  wait(5s)
  press_at(tab, :mouse, spot)
  expect tab.address() == address and likeness(tab) == "100% alike"
  tab.click("Commission another like it")
  expect tab.address() != address and tab.is_visible("The owner does it in 1 turn")
  expect listed(tab) == []
}

// Each button that can solve a room, with turns that are one press of it short of these.
fn last_presses(solution: [Turn], side: Side = :yours) -> List<(Text, List<Turn>)> {
  (earlier, last) = (solution[..solution.size - 1], side.facing(solution[solution.size - 1]))
  near = Nudge.all.filter_map(nudge => nudged(last, nudge))
  presses = Nudge.all.filter_map(nudge => {
    short = try near.first_where(turn => nudged(turn, nudge) == last)
    some((Text(words.nudge(nudge)), earlier + [side.facing(short)]))
  })

  presses + [(Text("Remove"), solution + [turn_at(8, 6, 3, 7)])]
}

// Scrolls down from the top until the button's foot is at this height in the window, or the page
// ends.
fn scroll_to(tab: BrowserTab, button: Str, height: Int) {
  tab.hover(css("h1"))
  box = tab.bounding_box(button)
  tab.scroll_by(css("h1"), 0, max(box.y + box.height - F64(height), 0.0).ceil())
}

// Whatever shares a spot with the button now, the player may press it without meaning to.
fn expect_more_presses_to_do_nothing(tab: BrowserTab, pointer: Pointer, button: Str) {
  stood = tab.bounding_box(button)
  (left, top) = (stood.x + 2.0, stood.y + 2.0)
  (right, bottom) = (stood.x + stood.width - 2.0, stood.y + stood.height - 2.0)
  address = tab.address()
  expect likeness(tab) != "100% alike"
  press_at(tab, pointer, ((left + right) / 2.0, (top + bottom) / 2.0))
  expect likeness(tab) == "100% alike"

  working = tab.bounding_boxes(css("a, button:enabled:not([aria-disabled=true], .candlestick)"))
  expect working.filter(box => box.overlaps(stood)) == []

  solved = tab.screen()
  for spot in [(left, top), (right, bottom)] { press_at(tab, pointer, spot) }
  for key in ["enter", "space"] { tab.press(key) }
  expect tab.address() == address and tab.screen() == solved
  expect not tab.overflows_horizontally(css("html"))
}

// The widths include those on either side of where the layout changes, which is 704.
const windows = [
  (320, 320), (320, 568), (360, 640), (390, 844), (412, 915), (480, 320), (568, 320), (667, 375),
  (704, 1400), (705, 500), (768, 1024), (896, 414), (1024, 600), (1280, 800), (1920, 1080),
]

// There, "100% alike" once took a second line and pushed the plan down, and the browser followed
// it.
test "solving a room doesn't scroll a very small window" {
  tab = open_still("/", pointer: :finger)
  tab.resize(387, 320)
  store_turns(tab, house.chambers[0].recipe, [turn_at(7, 3, 3, 7)], is_house_solved: true)
  scroll_to(tab, "Turn counterclockwise", 320)
  before = tab.bounding_box(css("html")).y
  expect_more_presses_to_do_nothing(tab, :finger, "Turn counterclockwise")
  expect tab.bounding_box(css("html")).y == before
}

// What's on the page before the last press, and how far it's scrolled, decide what could move.
test "whichever button solves a room, in whatever window, nothing that works takes its place" {
  set_time_limit(5m)
  (place, pointer) = each((0, Pointer.mouse), (4, Pointer.finger), (8, Pointer.mouse))
  recipe = house.chambers[place].recipe
  answer = maker.make(recipe).puzzle.answer
  tab = open_still("/{addresses.address_of(recipe)}", pointer: pointer)
  var rng = random.new(place)
  for (width, height) in windows {
    tab.resize(width, height)
    for is_removal in [false, true] {
      spare = List.filled(rng.below(most_cuts - answer.size), turn_at(8, 6, 3, 0))
      presses = last_presses(spare + answer)
      (button, turns) =
        presses[if is_removal { presses.size - 1 } else { rng.below(presses.size - 1) }]
      store_turns(tab, recipe, turns, is_house_solved: true)
      if rng.chance(0.3) { tab.press("h") }
      scroll_to(tab, button, if rng.chance(0.5) { height } else { 0 })
      expect_more_presses_to_do_nothing(tab, pointer, button)
    }
  }
}

test "three clicks or taps too many leave a room that was solved backward as it is" {
  set_time_limit(2m)
  (pointer, width, height) =
    each((Pointer.mouse, 1280, 800), (Pointer.finger, 390, 844), (Pointer.finger, 320, 568))
  tab = open_still(library, pointer: pointer)
  tab.resize(width, height)
  tab.click("Work backward")
  turn_back(tab, turn_at(9, 3, 3, 2))
  cut_circle(tab, night_plan(), circle_at(5, 3, 3))
  spot = spot_on(tab, "Turn counterclockwise", 0.5, 0.25)
  for _ in 0..4 { press_at(tab, pointer, spot) }
  expect likeness(tab) == "100% alike"
  solved = tab.screen()
  for _ in 0..3 { press_at(tab, pointer, spot) }
  expect tab.address() == library and tab.screen() == solved
}

// Solving sends the marker to the end, which changes the cards and the captions too.
test "nothing that works takes the place of a button that solves a room with cards turned back" {
  set_time_limit(5m)
  (place, pointer) = each((2, Pointer.finger), (8, Pointer.mouse))
  recipe = house.chambers[place].recipe
  answer = maker.make(recipe).puzzle.answer
  tab = open_still("/{addresses.address_of(recipe)}", pointer: pointer)
  var rng = random.new(place)
  for (width, height) in windows {
    tab.resize(width, height)
    spare = List.filled(rng.below(most_cuts - answer.size), turn_at(8, 6, 3, 0))
    presses = last_presses(spare + answer, side: :owners)
    (button, turns) = presses[rng.below(presses.size)]
    store_turns(tab, recipe, turns, turned_back: rng.between(1, turns.size), is_house_solved: true)
    scroll_to(tab, button, if rng.chance(0.5) { height } else { 0 })
    expect_more_presses_to_do_nothing(tab, pointer, button)
  }
}

test "in any window, the marker's controls work by touch, with both plans in view" {
  set_time_limit(3m)
  tab = open_still("/?turns=5&seed=2", pointer: :finger)
  press_all(tab, "n q q q q n e n")
  for (width, height) in windows[..] + [(320, 375), (375, 553), (1920, 320)] {
    tab.resize(width, height)
    scroll_to(tab, "Earlier", height)
    for (control, after, is_on) in [
      ("Earlier", "H6 H6 | H6", false),
      ("Work backward", "H6 H6 | H6", true),
      ("Later", "H6 H6 H6 |", true),
      ("Later", "H6 H6 H6 |", true),
      ("Work backward", "H6 H6 H6 |", false),
    ] {
      box = tab.bounding_box(control)
      press_at(tab, :finger, (box.x + box.width / 2.0, box.y + box.height / 2.0))
      expect lineup(tab) == after and tab.is_checked("Work backward") == is_on
      for shown in [box, tab.bounding_box(your_room()), tab.bounding_box(night_plan())] {
        expect 0.0 <= shown.y and shown.y + shown.height <= F64(height)
      }
    }
  }
}

test "a card's words fit in it, and turning it back doesn't move the buttons" {
  set_time_limit(3m)
  tab = open_still("/?turns=5&seed=2")
  press_all(tab, "n n b n n e n")
  for (width, height) in windows {
    tab.resize(width, height)
    wait(1s)
    tall = tab.bounding_box(css(".ledger")).height
    for keys in ["e", "q q", "q q q", "q q", "e e e e e e"] {
      press_all(tab, keys)
      expect tab.bounding_box(css(".ledger")).height == tall
      expect not tab.overflows_horizontally(css(".turns li:has([aria-pressed=true])"))
      expect not tab.overflows_horizontally(css("html"))
    }
  }
}
