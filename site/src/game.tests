import random
import test_tabs { BrowserTab, css, open_blank_tab, open_tab, role, wait }
import ./helpers {
  library, likeness, lineup, listed, make_turn, make_turns, night_plan, open_still, room_name,
  solve_first_room, survey, your_room,
}
import ./rules/samples { turn_at }

with test_tabs

test "the whole house can be solved with the mouse" {
  set_time_limit(5m)
  tab = open_still()
  for index, chamber in house.chambers {
    if index > 0 { tab.click("On to {chamber.name}") }
    expect room_name(tab) == chamber.name and listed(tab) == []
    expect tab.count(css(".rooms .solved")) == index
    make_turns(tab, maker.make(chamber.recipe).puzzle.answer)
    expect likeness(tab) == "100% alike"
  }

  expect tab.is_visible("Every room in the house is finished. The owner is delighted.")
  tab.click("Commission another like it")
  expect tab.is_visible("The owner does it in 5 turns") and listed(tab) == []
}

test "the right turns in the wrong order don't solve a room until they're put in order" {
  tab = open_still(library)
  parlor = survey(tab, your_room())
  make_turn(tab, turn_at(9, 3, 3, 10))
  make_turn(tab, turn_at(5, 3, 3, 4))
  expect tab.is_disabled("Stuck until the plans match")
  tab.drag(css(".turn", showing: "E3"), css(".turn", showing: "I3"))
  wait(3s)
  expect survey(tab, your_room()) == survey(tab, night_plan())
  tab.click("Pull the candlestick")
  wait(3s)
  expect survey(tab, your_room()) == parlor
}

test "the owner's last two turns in room VI, whose circles don't touch, may be swapped" {
  tab = open_still("/?turns=3&seed=4")
  make_turns(tab, [turn_at(9, 7, 3, 8), turn_at(13, 7, 3, 5), turn_at(7, 3, 3, 6)])

  expect listed(tab) == [
    "1 I7, radius 3 120° counterclockwise",
    "2 M7, radius 3 150° clockwise",
    "3 G3, radius 3 half a turn",
  ]
  expect likeness(tab) == "100% alike"
}

test "each room keeps its own turns, through Back and a reload, and Undo stays in its room" {
  tab = open_still()
  make_turn(tab, turn_at(4, 4, 2, 1))
  tab.click("III, The Library")
  expect listed(tab) == [] and tab.is_disabled("Undo")
  make_turn(tab, turn_at(9, 5, 4, 9))
  tab.click("Undo")
  tab.reload()
  expect room_name(tab) == "The Library" and listed(tab) == ["1 I5, radius 4 not turned"]
  tab.back()
  expect room_name(tab) == "The Front Parlor" and listed(tab) == ["1 D4, radius 2 30° clockwise"]
}

test "a return visit opens the first unsolved room, and starting over doesn't unmark a room" {
  tab = open_still()
  solve_first_room(tab)
  tab.click("Start over")
  tab.visit("/")
  expect room_name(tab) == "The Morning Room" and tab.texts(css(".rooms .solved")) == ["I"]
}

test "two tabs in different rooms keep each other's work" {
  (first, second) = (open_tab("/"), open_tab(library))
  first.click("New circle")
  second.click("New circle")
  second.click("Move left")
  first.click("Make smaller")
  second.reload()
  first.reload()
  expect listed(first) == ["1 H6, radius 2 not turned"]
    and listed(second) == ["1 G6, radius 3 not turned"]
}

test "a tab that was left open in a room doesn't erase the turns made there since" {
  (forgotten, other) = (open_still(), open_still())
  forgotten.hide()
  make_turn(other, turn_at(4, 4, 2, 1))
  make_turn(other, turn_at(9, 5, 4, 9))
  other.close()
  forgotten.show()
  forgotten.click("New circle")
  forgotten.reload()
  expect listed(forgotten) == [
    "1 D4, radius 2 30° clockwise",
    "2 I5, radius 4 90° counterclockwise",
    "3 H6, radius 3 not turned",
  ]
}

test "Undo brings back a solved room that another tab has started over" {
  (first, second) = (open_still(), open_still())
  solve_first_room(first)
  second.click("Start over")
  second.close()
  expect listed(first) == []
  first.click("Undo")
  first.reload()
  expect likeness(first) == "100% alike"
}

test "turns that can't be saved stay on the floor, whatever another tab saves" {
  (first, second) = (open_still(), open_still(library))
  first.click("New circle")
  first.set_storage_full(true)
  first.click("Make smaller")
  expect first.is_visible(role(:alert))
  first.set_storage_full(false)
  second.click("New circle")
  expect listed(first) == ["1 H6, radius 2 not turned"]
}

// A change is made to the turns that a tab shows, so a tab that's behind would erase some.
test "whatever three tabs do, each shows the turns and the marker that were last left in its room" {
  set_time_limit(2m)
  tabs = List.filled_by(3, _ => open_still())
  keys = [
    "n", "n", "n", "e", "s", "down", "c", "x", "ctrl+z", "ctrl+z", "ctrl+shift+z", "b", ",", ",",
    ".",
  ]
  var rng = random.new(1), left_in = Map<Text, List<Text>>()
  for _ in 0..80 {
    tab = tabs[rng.below(tabs.size)]
    match rng.below(12) {
      0 => tab.reload()
      1 => tab.click("I, The Front Parlor")
      2 => tab.click("III, The Library")
      else => {
        tab.press(keys[rng.below(keys.size)])
        left_in[room_name(tab)] = listed(tab) + [lineup(tab)]
      }
    }

    for other in tabs {
      expect listed(other) + [lineup(other)] == (left_in.get(room_name(other)) else [""])
    }
  }

  expect left_in.size == 2
}

test "a friend who opens a new room's address gets the same room" {
  tab = open_tab("/")
  tab.click("New room")
  tab.click("3 turns")
  expect tab.is_visible("The owner does it in 3 turns")
  (name, plan) = (room_name(tab), survey(tab, night_plan()))
  friend = open_tab(tab.address(), browser: "friend")
  expect room_name(friend) == name and survey(friend, night_plan()) == plan
}

// The address and the notebook are written out, as a friend or an earlier visit would have them.
test "a game saved in a commissioned room still solves the room at that address" {
  tab = open_blank_tab()
  first = `{"circle":{"column":7,"row":3,"radius":3},"steps":6}`
  second = `{"circle":{"column":3,"row":4,"radius":3},"steps":8}`
  tab.store(:local, "notebook", `{"entries":{"2-1524":{"turns":[` + "{first},{second}" + `]}}}`)
  tab.visit("/?turns=2&seed=1524")
  expect room_name(tab) == "Commission No. 1524" and likeness(tab) == "100% alike"
  tab.click("Start over")
  expect likeness(tab) == "73% alike"
}

test "a bad address and a damaged notebook lead to the first room" {
  tab = open_blank_tab()
  outside = `{"circle":{"column":1,"row":1,"radius":5},"steps":3}`
  tab.store(:local, "notebook", `{"entries":{"1-0":{"turns":[` + outside + `]}}}`)
  tab.visit("/?turns=99&seed=x")
  expect tab.address() == "/?turns=1&seed=0" and listed(tab) == []
}
