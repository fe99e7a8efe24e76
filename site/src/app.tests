import test_tabs { css, open_tab, wait }
import ./helpers {
  advice, click_times, color_at, library, likeness, listed, night_plan, open_still, room_name,
  solve_first_room, your_room,
}
import ./rules/colors { Color }

with test_tabs

const fire = Color(0xffe08a)

test "the fire burns in the parlor by day, and has been turned away after dark" {
  tab = open_tab("/")
  expect color_at(tab, your_room(), 8, 3.85) == fire

  // Half a turn about G3 puts it here, in the moonlight. The stone around it is more blue than red.
  behind_wall = color_at(tab, night_plan(), 6, 2.15)
  expect behind_wall.red > behind_wall.blue and behind_wall.red > 100
  expect tab.is_visible("The owner does it in 1 turn")
}

test "README.md's example solves the first room" {
  tab = open_still()
  expect room_name(tab) == "The Front Parlor" and likeness(tab) == "85% alike"
  solve_first_room(tab)
  expect listed(tab) == ["1 G3, radius 3 half a turn"] and likeness(tab) == "100% alike"
  for said in ["Just an innocent parlor", "Solved in 1 turn!"] {
    tab.click("Pull the candlestick")
    wait(3s)
    expect advice(tab).starts_with(said)
  }
}

test "the buttons alone can solve a room" {
  tab = open_tab("/")
  tab.click("New circle")
  expect listed(tab) == ["1 H6, radius 3 not turned"]
  click_times(tab, "Move up", 3)
  expect tab.is_disabled("Move up") and tab.is_disabled("Make larger")
  tab.click("Move left")
  click_times(tab, "Turn counterclockwise", 5)
  expect listed(tab) == ["1 G3, radius 3 150° counterclockwise"] and likeness(tab) != "100% alike"
  tab.click("Turn counterclockwise")
  expect listed(tab) == ["1 G3, radius 3 half a turn"] and likeness(tab) == "100% alike"
}

test "Undo and Redo take one change at a time, and Start over can be undone" {
  tab = open_tab("/")
  expect tab.is_disabled("Undo") and tab.is_disabled("Start over") and tab.is_disabled("Remove")
  tab.click("New circle")
  tab.click("Make smaller")
  tab.click("Turn clockwise")
  tab.click("Start over")
  expect listed(tab) == []
  click_times(tab, "Undo", 2)
  expect listed(tab) == ["1 H6, radius 2 not turned"]
  tab.click("Redo")
  expect listed(tab) == ["1 H6, radius 2 30° clockwise"]
  tab.click("Move down")
  expect listed(tab) == ["1 H7, radius 2 30° clockwise"] and tab.is_disabled("Redo")
}

test "a turn can be chosen from the list, dragged to a new place, and removed" {
  tab = open_tab("/")
  tab.click("New circle")
  tab.click("New circle")
  tab.click("Move right")
  tab.click(css(".turn", showing: "H6"))
  tab.click("Turn clockwise")
  tab.drag(css(".turn", showing: "I6"), css(".turn", showing: "H6"))
  wait(1s)
  expect listed(tab) == ["1 I6, radius 3 not turned", "2 H6, radius 3 30° clockwise"]
  tab.click("Remove")
  expect listed(tab) == ["1 I6, radius 3 not turned"] and tab.is_disabled("Turn clockwise")
}

test "the floor takes eight turntables and no more" {
  tab = open_tab("/")
  click_times(tab, "New circle", 8)
  expect listed(tab).size == 8 and tab.is_disabled("New circle")
}

test "the advice follows the cards, until the floor is full" {
  tab = open_still(library)
  for button in ["New circle", "Turn clockwise"] { tab.click(button) }
  expect likeness(tab) == "66% alike"
  for button in ["New circle", "Move left", "Turn clockwise"] { tab.click(button) }
  expect likeness(tab) == "64% alike"
  expect advice(tab)
    == "Where circles overlap, their order matters. Drag the cards below to change it."
  tab.press("escape")
  expect advice(tab) == "Choose a turntable to change it, or drag from a peg to cut another."
  click_times(tab, "New circle", 6)
  expect advice(tab) == "Now turn it, by dragging the brass handle round on the plan for visitors."
  tab.click("Turn clockwise")
  expect likeness(tab) == "63% alike"
  expect advice(tab) == "The floor can take only 8 turntables. Remove one to cut another."
}

test "the sound stays off after a reload" {
  tab = open_tab("/")
  tab.click("Turn sound off")
  tab.reload()
  expect tab.is_visible("Turn sound on")
}

test "a phone shows both plans at once, and nothing spills off the side" {
  tab = open_tab("/?turns=3&seed=4")
  tab.resize(360, 780)
  for plan in [your_room(), night_plan()] {
    expect tab.bounding_box(plan).y + tab.bounding_box(plan).height <= 780.0
  }

  click_times(tab, "New circle", 8)
  tab.click("Turn counterclockwise")
  expect not tab.overflows_horizontally(css("html"))
}

test "a phone on its side shows a whole plan" {
  tab = open_tab("/")
  tab.resize(667, 375)
  expect tab.bounding_box(your_room()).height <= 375.0
}

// The widths include those on either side of where the layout changes, which is 704.
const widths = [320, 375, 412, 568, 667, 704, 705, 844, 1024, 1920]
const heights = [320, 375, 553, 720, 1080]

test "in a window of any shape, both plans can be seen at once, at a fair size" {
  set_time_limit(2m)
  tab = open_tab("/")
  for width in widths {
    for height in heights {
      tab.resize(width, height)
      (yours, owners) = (tab.bounding_box(your_room()), tab.bounding_box(night_plan()))
      expect (yours.y - owners.y).abs() + yours.height <= F64(height)
      expect min(yours.width, owners.width) >= 0.4 * F64(min(width, height))
      expect not tab.overflows_horizontally(css("html"))
    }
  }
}

test "on a phone, the help begins at its top and its words fill its width" {
  tab = open_tab("/")
  tab.resize(360, 640)
  tab.click("How to play")
  expect tab.bounding_box(css(".help ol")).width > 250.0
  expect tab.bounding_box(css(".help h2")).y > 0.0
}

// Someone with a keyboard has a narrow window too if they zoom in, so it always lists the keys.
test "in a window of any shape, the help opens at its top, and each part has room" {
  set_time_limit(2m)
  tab = open_tab("/")
  for width in widths {
    for height in [320, 720] {
      tab.resize(width, height)
      tab.click("How to play")
      expect tab.bounding_box(css(".help h2")).y >= tab.bounding_box(css(".help")).y
      for part in [css(".help ol"), css(".help dl")] {
        expect tab.bounding_box(part).width >= 220.0
      }

      expect not tab.overflows_horizontally(css(".help"))
      tab.click("To work")
    }
  }
}

test "no run of clicks and keys makes the page panic" {
  set_time_limit(2m)
  tab = open_tab("/")
  tab.set_frame_rate(4)
  tab.run_random_steps(60)
}
