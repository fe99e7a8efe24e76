// Guest Rooms, as their addresses open them.
import test_tabs { BrowserTab, css, open_tab, wait }
import ./helpers {
  advice, click_times, drag, likeness, lineup, listed, make_turn, night_plan, open_still, room_name,
  solve_first_room, survey, your_room,
}
import ./rules/samples { turn_at }
import ./rules/turntable { Turn }

with test_tabs

const library = "/?turns=2&seed=5"
const guest_room = "/?turns=2&seed=5&cards=6733a64a"
const library_turns: List<Turn> = [turn_at(5, 3, 3, 4), turn_at(9, 3, 3, 10)]
const two_cards: List<Turn> = [turn_at(6, 7, 3, 3), turn_at(10, 6, 4, 10)]

const six_cards: List<Turn> = [
  turn_at(4, 4, 3, 3), turn_at(8, 4, 3, 6), turn_at(12, 4, 3, 9), turn_at(12, 7, 3, 2),
  turn_at(8, 7, 4, 5), turn_at(4, 7, 3, 11),
]

test "a friend solves a Guest Room, which keeps its own game and leaves room III alone" {
  tab = open_still(guest_room)
  expect room_name(tab) == "The Guest Room" and listed(tab) == [] and likeness(tab) == "63% alike"
  expect tab.has_text(css(".room-heading p"), "Send a friend this page's address")
  expect tab.count(css(".rooms [aria-current]")) == 0
  make_turn(tab, two_cards[0])
  expect likeness(tab) == "73% alike"
  tab.reload()
  expect tab.address() == guest_room and likeness(tab) == "73% alike"
  make_turn(tab, two_cards[1])
  expect likeness(tab) == "100% alike"

  tab.click("III, The Library")
  expect listed(tab) == [] and likeness(tab) == "72% alike"
  expect tab.count(css(".rooms .solved")) == 0 and tab.count(css(".rooms [aria-current]")) == 1
  tab.back()
  expect likeness(tab) == "100% alike"
  tab.click("Start over")
  for card in reverse two_cards { make_turn(tab, card) }
  expect likeness(tab) == "85% alike"
}

// The machines aren't asked to stand still here. Room III's own turns leave them whole.
test "a solved Guest Room stays unlit and still, and the candlestick swivels it there and back" {
  set_time_limit(2m)
  (code, cards) = each(("6733a64a", two_cards), ("5334933a", library_turns))
  tab = open_tab(library)
  tab.set_frame_rate(10)
  parlor = survey(tab, your_room())
  tab.visit("{library}&cards={code}")
  for card in cards { make_turn(tab, card) }
  wait(3s)
  after_dark = survey(tab, night_plan())
  expect survey(tab, your_room()) == after_dark and after_dark != parlor

  tab.click("Pull the candlestick")
  wait(4s)
  expect survey(tab, your_room()) == parlor and advice(tab).starts_with("Just an innocent parlor")
  tab.click("Pull the candlestick")
  wait(4s)
  expect survey(tab, your_room()) == after_dark
}

test "room III's machines are still lit after dark, on coming from a Guest Room with its turns" {
  lit = survey(open_still(library), night_plan())
  tab = open_still("{library}&cards=5334933a")
  expect survey(tab, night_plan()) != lit
  tab.click("III, The Library")
  expect survey(tab, night_plan()) == lit
}

test "working backward, four hints solve a Guest Room" {
  tab = open_still(guest_room)
  tab.click("Work backward")
  for (back, circle, angle, score) in [
    (turn_at(10, 6, 4, 2), "J6, radius 4", "60° clockwise", 84),
    (turn_at(6, 7, 3, 9), "F7, radius 3", "90° counterclockwise", 100),
  ] {
    (x, y) = (F64(back.circle.column), F64(back.circle.row))
    tab.click("Ring for a hint")
    expect advice(tab) == "The butler coughs. “I have chalked a circle for you, at {circle}.”"

    // F7 is on the rim of J6, so a drag from there would turn that circle if it were still chosen.
    tab.press("escape")
    drag(tab, night_plan(), (x, y), (x + F64(back.circle.radius), y))
    tab.click("Ring for a hint")
    expect advice(tab)
      == "The butler coughs. “The circle at {circle}, should be turned back {angle}.”"
    click_times(tab, "Turn clockwise", back.steps)
    expect likeness(tab) == "{score}% alike"
  }
}

test "a Guest Room of six turns on room I's plan leads on to a commission of six" {
  set_time_limit(2m)
  tab = open_still("/?turns=1&seed=0&cards=44338436c439c7328745473b")
  expect tab.is_visible("The owner does it in 6 turns") and likeness(tab) == "38% alike"
  for place, score in [44, 48, 55, 64, 86, 100] {
    make_turn(tab, six_cards[place])
    expect likeness(tab) == "{score}% alike"
  }

  tab.click("Commission another like it")
  expect room_name(tab).starts_with("Commission No.") and not tab.address().contains("cards")
  expect tab.is_visible("The owner does it in 6 turns")
}

// The last five can be read. They have a card that isn't turned, one that doesn't show, a circle
// twice, circles apart, and an order that doesn't matter.
test "an address whose cards can't be used leads to room I" {
  cards = each(
    "",
    "673",
    "673c",
    "67zz",
    "1133",
    "44338436c439c7328745473b8551",
    "6733A64A",
    "6730",
    "67338630",
    "6733a64a6735",
    "6733b733",
    "67336724",
  )
  tab = open_tab("{library}&cards={cards}")
  expect tab.address() == "/?turns=1&seed=0" and room_name(tab) == "The Front Parlor"
}

test "an address whose cards are refused leads to the first unsolved room" {
  tab = open_still()
  solve_first_room(tab)
  tab.visit("{library}&cards=6730")
  expect tab.address() == "/?turns=1&seed=3" and room_name(tab) == "The Morning Room"
}

test "tabs in one Guest Room keep in step, and leave those in others on the same plan alone" {
  (first, second) = (open_tab(guest_room), open_tab(guest_room))
  (shorter, maker) = (open_tab("{library}&cards=6733"), open_tab(library))
  first.click("New circle")
  shorter.click("New circle")
  second.click("Earlier")
  shorter.click("Move left")
  for _ in 0..2 {
    expect [first, second, shorter, maker].map(lineup) == ["| H6", "| H6", "G6 |", ""]
    for tab in [first, second, shorter, maker] { tab.reload() }
  }
}
