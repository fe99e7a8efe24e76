import test_tabs { BrowserTab, css, wait }
import ./helpers {
  advice, click_times, color_at, drag, likeness, make_turn, night_plan, open_still, your_room,
}
import ./rules/attempts { most_cuts }
import ./rules/colors { Color }
import ./rules/samples { turn_at }

with test_tabs

fn expect_hint(tab: BrowserTab, words: Str) {
  expect not advice(tab).starts_with("The butler")
  tab.click("Ring for a hint")
  expect advice(tab) == "The butler coughs. “{words}”"
}

test "the butler's hints, one at a time, solve a room" {
  tab = open_still("/?turns=2&seed=5")
  make_turn(tab, turn_at(13, 9, 1, 2))
  expect_hint(tab, "I have chalked a circle for you, at I3, radius 3.")
  expect color_at(tab, your_room(), 9, 6) == Color(0xc9f3ff)
  expect color_at(tab, night_plan(), 12, 3) == Color(0xc9f3ff)
  drag(tab, night_plan(), (9.0, 3.0), (12.0, 3.0))
  expect_hint(tab, "The circle at I3, radius 3, should go 60° counterclockwise.")
  click_times(tab, "Turn counterclockwise", 2)
  expect_hint(tab, "I have chalked a circle for you, at E3, radius 3.")
  make_turn(tab, turn_at(5, 3, 3, 4))
  expect_hint(tab, "The owner has no need of your number 1.")
  tab.click(css(".turn", showing: "M9"))
  tab.click("Remove")
  expect_hint(tab, "Your number 2 ought to be number 1.")
  tab.drag(css(".turn", showing: "E3"), css(".turn", showing: "I3"))
  wait(1s)
  expect likeness(tab) == "100% alike" and tab.is_disabled("Ring for a hint")
}

test "the chalk stays when the circle that's to be moved onto it fills the floor" {
  tab = open_still()
  click_times(tab, "New circle", 7)
  expect_hint(tab, "I have chalked a circle for you, at G3, radius 3.")
  tab.click("New circle")
  expect color_at(tab, night_plan(), 4, 3) == Color(0xc9f3ff)
}

fn follow_hint(tab: BrowserTab, keys: Str) {
  tab.press("h")
  said = advice(tab)
  expect said.starts_with("The butler")
  for key in keys.split(' ') {
    expect advice(tab) == said
    tab.press(key)
  }
}

test "however many turntables are on the floor, each hint stays until the keys have followed it" {
  set_time_limit(5m)
  spare = each(0..most_cuts)
  tab = open_still()
  for _ in 0..spare {
    tab.press("n")
    tab.press("e")
  }

  follow_hint(tab, "n up up up left")
  expect not advice(tab).starts_with("The butler")
  follow_hint(tab, "e e e e e e")
  expect not advice(tab).starts_with("The butler")
  for _ in 0..spare { follow_hint(tab, "c x") }
  expect advice(tab).starts_with("Solved in 1 turn!")
}

test "the differences are tinted inside the owner's circle, and not outside it" {
  tab = open_still()
  (inside, outside) = (color_at(tab, your_room(), 8.1, 3.85), color_at(tab, your_room(), 10.5, 5.5))
  tab.click("Show differences")
  expect color_at(tab, your_room(), 8.1, 3.85).is_plainly_unlike(inside)
  expect color_at(tab, your_room(), 10.5, 5.5) == outside
  tab.click("Show differences")
  expect color_at(tab, your_room(), 8.1, 3.85) == inside
}
